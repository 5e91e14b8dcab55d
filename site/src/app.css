.app { display: flex; flex-direction: column; height: 100dvh }
main { flex: 1; min-height: 0 }

.stacked { overflow-y: auto }
.stacked .panel { height: auto; border-top: 1px solid var(--border) }
.stage { height: min(86%, 100vw + 220px); min-height: 420px }
.sheet { max-height: 80dvh; padding: 6px max(0px, 50vw - 260px) }
