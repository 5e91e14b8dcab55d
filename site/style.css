@import "stet/look";

@palette { color: #4f46e5; gray: warm; buttons: ink }

:root {
  --font-size: 14px;
  --pestered: light-dark(#cf3521, #ff8a73);
  --forgotten: light-dark(#2563c9, #7fb2ff);
  --paper: light-dark(#f6f4f0, #141312);
}

/* Each campaign has a tone, which colors its cards, wires and messages. */
.tone-0 { --tone: light-dark(#0b7f6f, #3cd0b9) }
.tone-1 { --tone: light-dark(#a85f00, #f5b23e) }
.tone-2 { --tone: light-dark(#7444d6, #b79bff) }
.tone-3 { --tone: light-dark(#c0287a, #ff8cc6) }
.tone-4 { --tone: light-dark(#4d7c0f, #a5d65a) }
.tone-5 { --tone: light-dark(#0e7490, #5fd0f0) }
.tone-none { --tone: var(--muted-foreground) }

.mood-pestered { --mood: var(--pestered) }
.mood-both { --mood: light-dark(#a1259f, #ee94ec) }
.mood-forgotten { --mood: var(--forgotten) }
.mood-fine, .mood-not_joined { --mood: var(--muted-foreground) }

.faded { opacity: 0.28 }

/* The panels on each side of the canvas. */
.panel { position: relative; height: 100%; overflow-y: auto; background: var(--background) }
.panel section { display: grid; grid-template-columns: minmax(0, 1fr); gap: 8px; padding: 12px 14px }
.panel section + section { border-top: 1px solid var(--border) }
.panel h2 { margin: 0; font-size: 14px }
.hint { margin: 0; color: var(--muted-foreground); font-size: 12.5px; line-height: 1.4 }
.pair { display: grid; grid-template-columns: repeat(2, minmax(0, 1fr)); gap: 8px }
