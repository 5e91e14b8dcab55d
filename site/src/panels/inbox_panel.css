nav { display: flex; align-items: center; gap: 2px; margin: -6px -8px -2px }
nav .hint { margin-inline: auto 4px }
ol, ul { display: grid; gap: 6px; margin: 0; padding: 0; list-style: none }
li { margin: 0; overflow-wrap: anywhere }
b { color: var(--tone); font-weight: 600 }

.who { display: flex; align-items: center; gap: 10px }
.who h2 { font-size: 17px }

.verdict {
  display: grid;
  grid-template-columns: auto 1fr;
  align-items: center;
  gap: 8px;
  margin: 0;
  padding: 7px 10px;
  border-radius: 8px;
  background: color-mix(in oklab, var(--mood) 9%, var(--background));
  color: var(--mood);
  font-size: 13px;
  font-weight: 600;
  line-height: 1.35;
}

.letter {
  display: grid;
  grid-template-columns: 1fr auto;
  align-items: baseline;
  gap: 1px 8px;
  padding: 6px 10px;
  border: 1px solid var(--border);
  border-left: 4px solid var(--tone);
  border-radius: 7px;
  background: var(--card);
}

.letter strong { font-size: 13.5px; font-weight: 600 }
.letter small { grid-column: 1 / -1; color: var(--muted-foreground); font-size: 12px }
.reason { grid-column: 1 / -1; margin: 3px 0 0; font-size: 12.5px; line-height: 1.35 }

.fate { color: var(--muted-foreground); font-size: 12px; font-weight: 600 }
.fate-late .fate, .fate-held .fate { color: var(--warning) }
.fate-dropped .fate { color: var(--pestered) }
.fate-dropped strong { color: var(--muted-foreground); text-decoration: line-through }
.fate-dropped, .fate-held { background: var(--muted) }
.fate-scheduled { border-style: dashed dashed dashed solid }

.entries { font-size: 12.5px; line-height: 1.35 }
