.slip {
  display: flex;
  flex: 1;
  flex-direction: column;
  gap: .75rem;
}

h2 { margin: 0; font-size: 1.4rem }
.words p { margin: .2rem 0 0; color: var(--muted-foreground) }

.choices {
  display: grid;
  grid-template-columns: repeat(auto-fit, minmax(min(15rem, 100%), 1fr));
  gap: .45rem;
}

.choice {
  justify-content: start;
  gap: .65rem;
  height: auto;
  min-height: 2.9rem;
  padding: .35rem .65rem;
  text-align: start;
  white-space: normal;
}

/* A long list is set more tightly, so that it stays on the screen. */
.choices.many { grid-template-columns: repeat(auto-fit, minmax(11.5rem, 1fr)); gap: .3rem }
.many .choice { gap: .4rem; min-height: 0; padding: .2rem .35rem }
.many .label strong { font-size: .875rem }

.choice:hover { border-color: var(--primary) }

.choice > kbd {
  display: grid;
  flex: none;
  place-items: center;
  width: 1.8rem;
  height: 1.8rem;
  border: 0;
  border-radius: 6px;
  background: var(--foreground);
  color: var(--background);
  font: 700 .95rem var(--font-sans);
}

.label { display: grid; flex: 1; line-height: 1.25 }
.label strong { font-size: 1rem }
.label small { color: var(--muted-foreground); font-weight: 400 }
.routes { display: flex; flex-wrap: wrap; gap: .2rem; justify-content: end; max-width: 50% }

.tray-keys {
  display: flex;
  flex-wrap: wrap;
  gap: .3rem .6rem;
  align-items: center;
  padding-top: .5rem;
  border-top: 1px dashed var(--border);
}

.tray-keys > span { color: var(--muted-foreground); font-size: .8rem }
.tray-keys > div { display: flex; flex-wrap: wrap; gap: .25rem }
.tray-keys button { gap: .2rem; padding-inline: .2rem .3rem }

footer { display: flex; flex-wrap: wrap; gap: .5rem; margin-top: auto }
.end { margin-inline-start: auto }
