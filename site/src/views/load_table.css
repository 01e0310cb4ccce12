@media screen {
  /* Nothing slides inside the table, so its headings stay at the top of the window. */
  .loads { overflow: visible }

  /* Each column of figures is as wide as it needs to be, and the names wrap in what's left. */
  .loads :global(table) { table-layout: auto; min-width: 0 }
  .loads :global(td:first-child) { min-width: 7em; white-space: normal; overflow-wrap: anywhere }
  .loads :global(.numeric) { white-space: nowrap }
}
