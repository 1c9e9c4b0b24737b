.help { width: min(66rem, 100vw - 1rem); max-width: none }
h2 { outline: none }
.rules { display: grid; grid-template-columns: repeat(auto-fit, minmax(16rem, 1fr)); gap: 14px 28px }
.rules h3 { margin: 0; font-size: 1.1rem }
.rules p { margin: 0 }

.notes { position: relative }

.notes p {
  margin: 0;
  padding: 6px 12px;
  border-radius: 10px;
  font-size: 0.8rem;
  line-height: 1.25;
  text-align: center;
}

.notes strong { display: block; font: italic 600 1.15em var(--font-heading) }
.tip { background: rgb(34 46 38 / 0.88); color: var(--paper) }

/* After noon the briefing's room has a tip, or else just the outlook. */
.briefed { visibility: hidden }
.briefed:only-child strong { visibility: visible; position: relative; top: 0.8em; color: var(--muted-foreground) }
.briefed + .tip { position: absolute; inset: 0; align-content: center }

/* On a map that's large enough, it fits in the northeast corner, which has no fields or turning points. */
@container stage (min-width: 720px) {
  .notes { position: absolute; inset: 0.6cqw 0.6cqw auto auto; max-width: 43cqw; pointer-events: none }
  .notes .tip { position: static; padding: 0.5cqw 1cqw; font-size: min(1.5cqw, 1rem) }
  .briefed { display: none }
}
