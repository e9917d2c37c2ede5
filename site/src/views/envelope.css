.envelope {
  --paper: #fbf6e9;
  --ink: #1d3a8a;
  display: block;
  width: 100%;
  filter: drop-shadow(0 1px 1px #0004) drop-shadow(0 10px 14px #0004);
}

.paper-1 { --paper: #ecd9ae }
.paper-2 { --paper: #e3edf2 }
.paper-3 { --paper: #fffdf7 }
.paper-4 { --paper: #f5e3dc }
.ink-1 { --ink: #26232b }
.ink-2 { --ink: #46286e }

.paper { fill: var(--paper) }
.crease { fill: none; stroke: #6b553010; stroke-width: 2 }
.airmail { fill: none; stroke: #c0392f; stroke-width: 10; stroke-dasharray: 26 17; opacity: .85 }

.address, .postmark {
  fill: none;
  stroke: var(--ink);
  stroke-width: 1.15;
  stroke-linecap: round;
  stroke-linejoin: round;
}

.postmark { --ink: #3b3a40; stroke-width: 1.45 }
.postmark > circle, .postmark > path { stroke-width: 2; opacity: .6 }
text { fill: var(--ink); stroke: none; font: italic 17px var(--font-sans) }

.stain { fill: var(--ink); stroke: none; opacity: .16 }
.blot { fill: var(--ink); stroke: none }

/* An upright stroke has almost no width, so this gives its smear room to spread. */
.bounds { stroke: none }

.ring { stroke: #d6301f; stroke-width: 1.2; stroke-dasharray: 1; animation: ring .5s .25s backwards }
@keyframes ring { from { stroke-dashoffset: 1; opacity: 0 } }

.postage { --print: #b5382c }
.postage-1 { --print: #2f6f5e }
.postage-2 { --print: #35599c }
.postage-3 { --print: #a8641c }
.margin { fill: #fff; stroke: #0002 }
.perforation { fill: none; stroke: var(--paper); stroke-width: 5; stroke-dasharray: 0 8; stroke-linecap: round }
.picture { fill: var(--print) }
.lighthouse { fill: #fff8e8 }
.beam { fill: #fff8e866 }
.postage text { fill: #fff8e8; font: bold 12px var(--font-heading) }

.filters { position: absolute; width: 0; height: 0 }
