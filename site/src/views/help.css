.help { width: min(46rem, 100vw - 1rem); max-width: none }
h2 { outline: none }
.rules { display: grid; grid-template-columns: repeat(auto-fit, minmax(16rem, 1fr)); gap: 14px 28px }
.rules h3 { margin: 0; font-size: 1.1rem }
.rules p { margin: 0 }

.tip {
  position: absolute;
  inset: auto 0 14px;
  width: fit-content;
  max-width: 76%;
  margin: 0 auto;
  padding: 8px 18px;
  border-radius: 10px;
  background: rgb(34 46 38 / 0.88);
  color: var(--paper);
  text-align: center;
  pointer-events: none;
}

.tip strong { display: block; font: italic 600 1.15rem var(--font-heading) }

@media (max-width: 900px) {
  .tip { position: static; width: auto; max-width: none; margin-top: 6px; font-size: 0.85rem }
}
