#pestered, #forgotten { gap: 3px; padding-block: 9px; background: color-mix(in oklab, var(--mood) 5%, var(--background)) }

.headline { display: flex; align-items: center; gap: 8px; color: var(--mood) }
.headline :global(svg) { width: 24px; height: 24px }
.headline h2 { font-size: 17px; line-height: 1.15 }
.headline b { font-size: 26px; font-variant-numeric: tabular-nums }

select {
  justify-self: start;
  width: auto;
  max-width: 100%;
  height: 26px;
  min-height: 0;
  padding-block: 0;
  border-color: color-mix(in oklab, var(--mood) 30%, var(--background));
  font-size: 12.5px;
}

dl { display: grid; grid-template-columns: repeat(3, 1fr); gap: 4px; margin: 0 }
dl div { display: block }
dt { color: var(--muted-foreground); font-size: 12px }
dd { display: flex; align-items: baseline; gap: 4px; margin: 0 }
.total { font-size: 17px; font-variant-numeric: tabular-nums }

.change { color: var(--muted-foreground); font-size: 12px; font-weight: 600 }

.headline .change {
  margin-left: auto;
  padding: 1px 8px;
  border-radius: 10px;
  background: var(--destructive-soft);
  color: var(--destructive);
  font-size: 13px;
}

.headline .fewer { background: var(--success-soft); color: var(--success) }
