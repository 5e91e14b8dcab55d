.campaigns { display: grid; gap: 6px }

.campaign {
  display: grid;
  flex: 1;
  grid-template-columns: minmax(0, 1fr) auto;
  align-items: baseline;
  gap: 5px;
  min-width: 0;
}

h3 { margin: 0; color: var(--tone); font-size: 14px; overflow-wrap: anywhere }
.entered, .entry-count, .ledger { color: var(--muted-foreground); font-size: 12px; font-variant-numeric: tabular-nums }
.entry-count { grid-column: 1 / -1; justify-self: end; margin-top: -7px }

.waiting { --share: color-mix(in oklab, var(--tone) 45%, var(--card)) }
.finished { --share: var(--tone) }
.removed { --share: light-dark(#c4beb6, #57524d) }

.shares, .ledger { display: flex; grid-column: 1 / -1 }
.shares { height: 6px; overflow: hidden; border-radius: 3px; background: var(--secondary) }
.shares i { background: var(--share) }
.ledger span { flex: 1; padding-left: 5px; border-left: 3px solid var(--share); line-height: 1.15 }
.ledger b { display: block; color: var(--foreground) }

.hours { display: flex; gap: 1px; margin-bottom: 14px }
.hours span { position: relative; flex: 1; height: 12px; border-radius: 2px; background: light-dark(#fbe3a1, #b89a4a) }
.hours .quiet { background: light-dark(#343766, #3d4180) }
.hours small { position: absolute; top: 13px; color: var(--muted-foreground); font-size: 11px; white-space: nowrap }
