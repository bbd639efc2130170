.help { display: grid; gap: 0.75rem; }
h2, h3, p, ol, ul, li { margin: 0; }
h2 { outline: none; }
ol, ul { display: grid; gap: 0.5rem; padding-left: 1.25rem; }
button { justify-self: end; }
