.help { width: min(66rem, 100vw - 1rem); max-width: none }
h2 { outline: none }
.rules { display: grid; grid-template-columns: repeat(auto-fit, minmax(16rem, 1fr)); gap: 14px 28px }
.rules h3 { margin: 0; font-size: 1.1rem }
.rules p { margin: 0 }
