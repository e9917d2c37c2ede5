.report { display: grid; grid-template-columns: minmax(0, 2fr) minmax(0, 3fr); gap: .8rem }

.summary {
  display: flex;
  flex-direction: column;
  gap: .5rem;
}

.summary.card { padding: 1.6rem }
.summary > * { margin: 0 }
h2 { font-size: 2.4rem; line-height: 1.1 }

dl { display: grid; padding: 1rem 0 }
dl div { display: flex; align-items: baseline; justify-content: space-between; padding: .6rem 0; border-top: 1px dashed var(--border) }
dt { font-size: 1rem }
dd { margin: 0; font: 700 1.5rem var(--font-heading) }

.fan { display: flex; flex: 1; align-items: center; justify-content: center; padding-bottom: 1rem }
.fan div { width: 40%; margin-inline: -5% }
.fan div:first-child { rotate: -8deg }
.fan div:nth-child(2) { z-index: 1; translate: 0 -.5rem }
.fan div:last-child { rotate: 7deg }

.summary > footer { display: flex; flex-wrap: wrap; gap: .5rem; justify-content: space-between; margin-top: auto }
.mistake { color: var(--primary-text); font-weight: 700 }

/* Cells wrap when they must, so that the last column is never cut off. */
.report :global(td) { white-space: normal }

@media (width < 54rem) {
  .report { grid-template-columns: minmax(0, 1fr) }
}
