#canvas {
  position: relative;
  flex: 1;
  min-height: 0;
  overflow: clip;
  background: var(--paper);
  outline-offset: -2px;
  touch-action: none;
  user-select: none;
}

.backdrop {
  position: absolute;
  inset: 0;
  background-image: radial-gradient(light-dark(#d9d4cb, #302d2a) 1px, transparent 1.3px);
  background-size: 20px 20px;
  cursor: grab;
}

.world { position: absolute; transform-origin: 0 0 }

.invitation { position: absolute; inset: 40% 20px auto; color: var(--muted-foreground); text-align: center; pointer-events: none }

.passes { padding: 3px 12px; border-top: 1px solid var(--border); text-align: center }
