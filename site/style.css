/* This has what several views share. A rule for just one is in the sheet beside that view. */
@import "stet/look";

@palette { color: #b5302a; gray: warm }

:root {
  --font-heading: "Iowan Old Style", "Palatino Linotype", Palatino, Georgia, "Liberation Serif", serif;
  --font-mono: ui-monospace, Menlo, Consolas, "Liberation Mono", monospace;
  --background: light-dark(#f4eddf, #1b1917);
  --card: light-dark(#fffdf8, #262320);
}

/* Each tray has one color, wherever it's named or drawn. White text can be read on all of them. */
.tray-wren { --tray: #3d7a2c }
.tray-lark { --tray: #a56200 }
.tray-robin { --tray: #c0304f }
.tray-heron { --tray: #7049b5 }
.tray-gull { --tray: #116fa8 }
.tray-returns { --tray: #5d5852 }

.route-badge {
  display: inline-block;
  padding: .05rem .5rem;
  border-radius: 1rem;
  background: var(--tray);
  color: #fff;
  font-size: .78rem;
  font-weight: 600;
  line-height: 1.5;
}

kbd.tray-key {
  display: inline-grid;
  place-items: center;
  width: 1.2rem;
  height: 1.2rem;
  padding: 0;
  border: 0;
  border-radius: 4px;
  background: var(--tray);
  color: #fff;
  font: 700 .8rem/1 var(--font-sans);
}

h2, h3 { font-family: var(--font-heading) }

.office {
  display: flex;
  flex-direction: column;
  gap: .8rem;
  max-width: clamp(88rem, 170dvh, 112rem);
  min-height: 100dvh;
  margin: 0 auto;
  padding: 1.1rem clamp(.75rem, 2vw, 1.75rem) .9rem;
}

/* These take the focus only when the button that had it has gone. */
.office, [role=tabpanel] { outline: none }

body::before {
  content: "";
  position: absolute;
  inset: 0 0 auto;
  height: 6px;
  background: repeating-linear-gradient(-45deg, #b5302a 0 18px, #fffdf8 0 30px, #27508f 0 48px, #fffdf8 0 60px);
}

.masthead { display: flex; flex-wrap: wrap; gap: .5rem 1.25rem; align-items: center }
.masthead hgroup { flex: 1 1 22rem }
.masthead h1 { margin: 0; font-size: 1.65rem; line-height: 1.15 }
.masthead p { margin: 0; color: var(--muted-foreground); font-size: .875rem }

.card { padding: 1rem 1.1rem; border: 1px solid var(--border); border-radius: 12px }

.workspace { display: grid; grid-template-columns: minmax(0, 1fr) minmax(0, 1.08fr); gap: .8rem }
.office .stack { display: flex; flex-direction: column; gap: .8rem }

button.primary kbd { border-color: #fff6; background: none; color: inherit }

@media (width < 54rem) {
  .workspace { grid-template-columns: minmax(0, 1fr) }
}

@media (hover: none) {
  button kbd.shortcut { display: none }
}

@media (prefers-reduced-motion: reduce) {
  * { animation: none !important }
}
