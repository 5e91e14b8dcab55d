.timeline { display: flex; flex-wrap: wrap; align-items: center; gap: 6px 12px; padding: 8px 14px 4px; border-top: 1px solid var(--border) }

button { width: 92px }
#today { display: grid; width: 98px; margin: 0; font-variant-numeric: tabular-nums; white-space: nowrap }

.track { position: relative; flex: 1 1 330px; border-radius: 4px }
.track:has(:focus-visible) { outline: 2px solid var(--ring); outline-offset: 2px }

/* The slider is invisible, and lies over the bars. */
input { position: absolute; inset: 0; width: 100%; height: 100%; margin: 0; opacity: 0; cursor: ew-resize }

.bars { display: flex; gap: 1px; height: 48px }
.bar { display: flex; flex: 1; flex-direction: column-reverse; border-radius: 2px }
.bar i { background: var(--tone) }
.today { outline: 2px solid var(--foreground) }

.weeks { display: flex; color: var(--muted-foreground); font-size: 10.5px; white-space: nowrap }
.weeks span { flex: 1; padding-left: 3px; border-left: 1px solid var(--border) }
