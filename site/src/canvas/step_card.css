.step { position: absolute }

.face {
  display: grid;
  grid-template-columns: auto 1fr;
  align-content: center;
  align-items: center;
  gap: 3px 7px;
  width: 100%;
  height: 100%;
  padding: 0 9px;
  border: 1.5px solid color-mix(in oklab, var(--tone) 55%, var(--card));
  border-radius: 10px;
  background: var(--card);
  color: var(--tone);
  text-align: start;
  white-space: normal;
}

/* A time goes beneath the icon, and together they're no taller than a title of two lines. */
.mark { display: grid; justify-items: center }
time { font-size: 11px; font-weight: 700; line-height: 12px }

strong {
  display: -webkit-box;
  -webkit-box-orient: vertical;
  -webkit-line-clamp: 2;
  overflow: hidden;
  overflow-wrap: anywhere;
  color: var(--foreground);
  font-size: 13.5px;
  font-weight: 600;
  line-height: 1.2;
}

small {
  grid-column: 1 / -1;
  display: flex;
  gap: 7px;
  overflow: hidden;
  color: var(--muted-foreground);
  font-size: 12px;
  font-weight: 400;
  line-height: 1.25;
  white-space: nowrap;
}

.loss { color: var(--pestered); font-weight: 600 }

.is-message .face { box-shadow: 0 2px 6px #0000001a }
.is-wait .face { border-color: color-mix(in oklab, var(--tone) 30%, var(--paper)); background: var(--paper) }
.is-wait strong, .is-condition strong { font-weight: 500 }
.is-condition .face { background: color-mix(in oklab, var(--tone) 12%, var(--card)) }

.is-trigger .face { border-color: var(--tone); background: var(--tone); color: var(--card) }
.is-trigger strong { color: inherit; font-size: 15px }
.is-trigger small { color: inherit }

/* Two small lines have to fit beneath a title of two lines. */
.face:has(small + small) { row-gap: 0; padding-bottom: 3px }
.face:has(small + small) strong { line-height: 1.1 }
.face:has(small + small) small { gap: 5px; font-size: 11px; line-height: 1.15 }

/* So do two figures in the thousands, side by side. */
.long { gap: 5px; margin-inline-end: -7px; font-size: 11px; letter-spacing: -0.25px }

.loose .face { border-style: dashed }
.face:hover { border-color: var(--tone) }
.face[aria-pressed="true"] { box-shadow: 0 0 0 2px var(--paper), 0 0 0 4.5px var(--foreground) }

/* The dot is small, but the place to grab it isn't. labels.stet has both sizes too. */
.outlet { position: absolute; bottom: -9px; z-index: 1; width: 36px; height: 22px; translate: -50%; cursor: crosshair }

.outlet::after {
  content: "";
  position: absolute;
  inset: 6px 12px 4px;
  border: 2px solid var(--tone);
  border-radius: 50%;
  background: var(--card);
  transition: scale 0.1s;
}

.outlet:hover::after { scale: 1.4 }
.accepts .face { box-shadow: 0 0 0 4px color-mix(in oklab, var(--tone) 30%, transparent) }
