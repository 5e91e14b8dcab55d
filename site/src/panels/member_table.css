.members { position: relative; flex: 1; min-height: 0; overflow: auto; padding: 10px 14px }
.members :global(:is(th, td)) { padding-inline: 5px; font-size: 13px }
.members .hint { margin-bottom: 10px }
.row-link { white-space: nowrap }
