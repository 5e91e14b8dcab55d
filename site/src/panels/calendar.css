.calendar { display: grid; grid-template-columns: repeat(7, minmax(0, 1fr)); gap: 2px }
.calendar small { color: var(--muted-foreground); font-size: 10px; line-height: 1.2 }
.calendar > small { text-align: center }

.day { display: flex; align-items: center; gap: 1px; height: 20px; padding: 0 2px; border-radius: 4px }
.day small { margin-right: auto }
.day :global(svg), .legend :global(svg) { flex: none; width: 11px; height: 11px }

i { display: block; width: 8px; height: 8px; border: 1.5px solid var(--tone); border-radius: 50% }
.sent { background: var(--tone) }

.shade-plain { background: var(--secondary) }
.shade-outside { box-shadow: inset 0 0 0 1px var(--secondary) }
.shade-outside small { opacity: 0.5 }
.shade-burst { background: color-mix(in oklab, var(--pestered) 24%, var(--background)) }
.shade-silence { background: color-mix(in oklab, var(--forgotten) 22%, var(--background)) }
.shade-unsubscribed { background: repeating-linear-gradient(135deg, var(--accent) 0 2px, transparent 2px 4px) }

.legend { display: flex; flex-wrap: wrap; justify-content: space-between; font-size: 11px }
.legend > span { display: flex; align-items: center; gap: 4px }
.swatch { width: 12px; height: 12px }

.strip { display: flex; width: clamp(168px, 30vw - 210px, 340px); height: 24px }
.strip span { display: flex; flex: 1; flex-direction: column; justify-content: end; gap: 1px; border-bottom: 3px solid transparent; box-shadow: none }
.strip .workout { border-bottom-color: var(--muted-foreground) }
.strip i { width: auto; height: 18px; border-width: 1px; border-radius: 1px }
