svg { position: absolute; width: 1px; height: 1px; max-width: none; overflow: visible; pointer-events: none }
path { fill: none; stroke: var(--tone) }

.line { stroke-opacity: 0.4 }
.unused { stroke-dasharray: 4 3; stroke-opacity: 0.7 }

/* labels.stet makes room for these sizes, the font and the flag, so change its constants too. */
.count {
  position: absolute;
  display: flex;
  align-items: center;
  gap: 3px;
  translate: -50% -50%;
  width: max-content;
  min-height: 0;
  padding: 0 7px;
  border: 1px solid color-mix(in oklab, var(--tone) 45%, var(--card));
  border-radius: 9px;
  background: var(--card);
  color: var(--tone);
  font-size: 12px;
  font-variant-numeric: tabular-nums;
  font-weight: 700;
  line-height: 16px;
  white-space: nowrap;
}

.count :global(svg) { flex: none; width: 10px; height: 10px; fill: currentColor }
.count:hover { background: var(--tone); color: var(--card) }

.dragged { z-index: 2 }
.dragged path { stroke: var(--foreground); stroke-dasharray: 6 4; stroke-width: 2.5 }

.pulse { opacity: 0; stroke-dasharray: 0 14; stroke-linecap: round; stroke-width: 6 }

@media (prefers-reduced-motion: no-preference) {
  .pulse { animation: pulse 0.4s linear }
}

@keyframes pulse {
  from { opacity: 1; stroke-dashoffset: 28 }
  to { opacity: 1; stroke-dashoffset: 0 }
}
