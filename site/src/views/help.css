.help { width: min(66rem, 100vw - 1rem); max-width: none }
h2 { outline: none }
.rules { display: grid; grid-template-columns: repeat(auto-fit, minmax(16rem, 1fr)); gap: 14px 28px }
.rules h3 { margin: 0; font-size: 1.1rem }
.rules p { margin: 0 }

.tip {
  margin: 6px 0 0;
  padding: 8px 18px;
  border-radius: 10px;
  background: rgb(34 46 38 / 0.88);
  color: var(--paper);
  font-size: 0.85rem;
  text-align: center;
  pointer-events: none;
}

.tip strong { display: block; font: italic 600 1.15em var(--font-heading) }

/* On a map that's large enough, it fits in the northeast corner, which has no fields or turning points. */
@container stage (min-width: 720px) {
  .tip {
    position: absolute;
    inset: 0.6cqw 0.6cqw auto auto;
    max-width: 43cqw;
    margin: 0;
    padding: 0.5cqw 1cqw;
    font-size: min(1.5cqw, 1rem);
    line-height: 1.25;
  }
}
