.members { position: relative; flex: 1; min-height: 0; overflow: auto; padding: 10px 14px }
.members :global(:is(th, td)) { padding-inline: 5px; font-size: 13px }
.members .hint { margin-bottom: 10px }
.row-link { white-space: nowrap }

/* When rows are cards, each cell's label would hang in the padding that's taken away above. */
.members :global(td::before) { margin-inline: 0 8px }

/* The headings stick to whatever scrolls, which has to be the pane for them to stay in view. */
.members :global(.data-table) { overflow: visible }
.members :global(thead th) { top: -10px }
.members { scroll-padding-top: 36px }
