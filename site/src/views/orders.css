p { margin: 0 }

/* The orders need this much room for their dates, so the map gives way, and then goes below them.
   With a wider font or a scroll bar, the names and addresses wrap as well. */
.workspace.orders { grid-template-columns: minmax(37.5rem, 1fr) minmax(0, 1.08fr) }
.order-table :global(td:not(.date)) { white-space: normal }

@media (width < 62rem) {
  .workspace.orders { grid-template-columns: minmax(0, 1fr) }
}
