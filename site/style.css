@import "stet/look";

@palette { color: #1f6f6b; gray: warm }

:root {
  --font-heading: "Iowan Old Style", "Palatino Linotype", Palatino, Georgia, "Liberation Serif", serif;
  --radius: 10px;

  --paper: light-dark(#f6f0e3, #100e0c);
  --wood: #f6ead0;
  --outline: light-dark(#5c4a33, #14110d);
  --brass: #f0b93a;
  --lit: #ffd83d;
  --stretched: #2589f0;
  --squeezed: #f04a2a;
}

.gauge-first { --gauge: light-dark(#0b7d62, #4fd1ae); }
.gauge-second { --gauge: light-dark(#8343c9, #c59bff); }

.marked-suspect { --scrap: #ffc48a; }
.marked-sound { --scrap: #dff3dc; }

html, body { background: var(--paper); }

.panel {
  margin: 0;
  padding: 0.75rem 1rem;
  border: 1px solid var(--border);
  border-radius: 14px;
  background: var(--card);
  box-shadow: 0 1px 3px #3b2a1014;
}

.panel h2 { margin: 0; font-size: 1.1rem; }
.panel p { margin: 0; }
