p {
  margin: 0;
  padding: 6px 12px;
  border-radius: 10px;
  font-size: 0.8rem;
  line-height: 1.25;
  text-align: center;
}

strong { display: block; font: italic 600 1.15em var(--font-heading) }
.tip { background: rgb(34 46 38 / 0.88); color: var(--paper) }

/* The tip has a room of its own off the map. After noon the spacer holds that open, and a tip is laid
   over it. With no tip, the spacer shows its first line, which is the day's outlook. */
.tip-room { position: relative }
.spacer { visibility: hidden }
.spacer + .tip { position: absolute; inset: 0; align-content: center }
.spacer:only-child strong { visibility: visible; position: relative; top: 0.8em; color: var(--muted-foreground) }

/* A map that's this wide has room for it in the northeast corner, which has no fields or turning
   points. It moves nothing there, so it needs no spacer. Only style.css's wide layout has a stage. */
@container stage (width >= 720px) {
  .tip-room { position: absolute; inset: 0.6cqw 0.6cqw auto auto; max-width: 43cqw; pointer-events: none }
  .tip-room .tip { position: static; padding: 0.5cqw 1cqw; font-size: min(1.5cqw, 1rem) }
  .spacer { display: none }
}
