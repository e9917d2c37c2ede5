.help { width: min(36rem, 100vw - 1.5rem) }
h2 { font-size: 1.5rem }
h3 { margin-bottom: 0; font-size: 1.1rem }
ul { padding-inline-start: 1.2rem; list-style: disc }
footer { display: flex; flex-wrap: wrap; gap: .5rem; justify-content: space-between }

/* Close has the focus, and would otherwise scroll the help to its end as it opens. */
footer { position: sticky; bottom: -1.5rem; margin-bottom: -1.5rem; padding-block: .75rem 1.5rem; background: inherit }
