.workspace { align-items: start }
header { display: flex; flex-wrap: wrap; gap: .5rem; align-items: center; justify-content: space-between }

/* This is for any heading in the book, whichever view draws it. */
.card :global(h2) { margin: 0; font-size: 1.4rem }
