figure {
  --land: light-dark(#f9f1dc, #2b2822);
  --line: light-dark(#cdbf9f, #4d473b);
  --lettering: light-dark(#5f5440, #c9bea6);
}

.map-frame {
  display: flex;
  flex-direction: column;
  margin: 0;
  overflow: hidden;
  border: 1px solid var(--border);
  border-radius: 12px;
  background: var(--land);
}

figcaption {
  display: flex;
  flex: 1;
  flex-wrap: wrap;
  gap: .3rem 1.1rem;
  align-content: start;
  margin: 0;
  padding: .6rem .9rem;
  border-top: 1px solid var(--border);
  background: var(--card);
  color: var(--foreground);
  font-size: .875rem;
}

.map { display: block; width: 100%; user-select: none }
.sea { fill: light-dark(#c3dfe4, #1f3a45) }
.green { fill: light-dark(#dfe9c2, #2f3b26) }
.waves { fill: none; stroke: light-dark(#8dbcc7, #3f6878); stroke-width: 2; stroke-linecap: round }
.boat { color: #5f97a5 }

.zone-line { fill: none; stroke: var(--line); stroke-width: 1.5; stroke-dasharray: 6 5 }
.zone-names { fill: var(--lettering); font-size: 13px; font-weight: 700; letter-spacing: .12em; text-transform: uppercase }

.curb, .road { fill: none; stroke-linecap: round }
.curb { stroke: var(--line); stroke-width: 19 }
.road { stroke: light-dark(#fffefa, #3a362e); stroke-width: 17 }

.street-name, .house text, .pin text { dominant-baseline: central; text-anchor: middle }
.street-name { fill: var(--lettering); font-size: 13px; font-weight: 600 }

.landmark { color: var(--lettering); opacity: .85 }
.landmark :global(svg) { stroke-width: 1.4 }
.landmark text { fill: var(--lettering); font: italic 15px var(--font-heading); text-anchor: middle }

.house { opacity: .24; transition: opacity .3s }
.house.lit { opacity: 1 }
.house rect { fill: var(--tray) }
.house text { fill: #fff; font-size: 8px; font-weight: 700 }

.move { fill: none; stroke: var(--tray); stroke-width: 2.5 }
.move path { stroke-dasharray: 7 6; stroke-linecap: round; animation: travel .8s linear 8 }
@keyframes travel { to { stroke-dashoffset: -13 } }

.pin path { fill: var(--tray); stroke: #fff; stroke-width: 2 }
.pin text { fill: #fff; font-size: 17px; font-weight: 700 }
.pin > * { animation: drop .3s ease-out }
@keyframes drop { from { translate: 0 -14px; opacity: 0 } }
