/* The columns take only the room that they need, so that all four fit on a phone. */
.street-table :global(table) { table-layout: auto; min-width: 0 }
.street-table :global(:is(th, td):not(:first-child)) { padding-inline: .5rem }

/* Cells wrap when they must, so that the last column is never cut off. */
.street-table :global(td) { white-space: normal }
