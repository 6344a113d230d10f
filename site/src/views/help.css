.help { width: min(42rem, 100% - 2rem); max-width: none; }
h2 { outline: none; }
h3 { margin: 1rem 0 0; font-size: 0.95rem; }
p { margin: 0.3rem 0 0; }
footer { display: flex; justify-content: end; margin-top: 1rem; }
