form { display: flex; flex: 1; flex-direction: column; gap: .75rem; max-width: none }
p { margin: 0; max-width: none }

.fields { display: grid; grid-template-columns: repeat(4, minmax(0, 1fr)); gap: .6rem }
.fields :is(input, select) { width: 100%; min-width: 0 }
.long { grid-column: span 2 }

.examples { display: flex; flex-wrap: wrap; gap: .4rem; align-items: center }
footer { margin-top: auto }

.forecast { flex: 1; color: var(--muted-foreground) }
.forecast strong { display: block; color: var(--foreground); font: 700 1.15rem var(--font-heading) }
