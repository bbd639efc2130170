.help { display: grid; gap: 0.75rem; }
h2, p, ol, li { margin: 0; }
h2 { outline: none; }
ol { display: grid; gap: 0.5rem; padding-left: 1.25rem; }
button { justify-self: end; }
