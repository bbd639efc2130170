svg { display: block; width: 100%; max-width: 26rem; margin: auto; }
text { text-anchor: middle; pointer-events: none; }

.paper { fill: light-dark(#fdfaf1, #1d1e23); stroke: var(--border); }
.axis path { stroke: var(--border); }
.axis path.zero { stroke: var(--muted-foreground); }
.axis text { fill: var(--gauge); font-size: 11px; }
.axis .title { font-size: 12px; font-weight: 700; }

.square { fill: #e89b1c; fill-opacity: 0.4; stroke: #b87408; }
.square.alone { fill: #3fbf9c; fill-opacity: 0.45; stroke: var(--primary); }
.square.cleared { fill: var(--muted-foreground); fill-opacity: 0.08; stroke: var(--input); stroke-opacity: 0.4; }
.square.lit { fill: var(--lit); fill-opacity: 0.6; stroke-width: 2; stroke: var(--foreground); stroke-opacity: 1; }

.name {
  fill: var(--foreground);
  stroke: light-dark(#fdfaf1cc, #1d1e2399);
  stroke-width: 3;
  stroke-linejoin: round;
  paint-order: stroke;
  font-size: 11px;
  font-weight: 600;
}

.leader { fill: var(--foreground); pointer-events: none; }
.leader path { stroke: var(--foreground); stroke-width: 0.6; }

.sight { fill: none; stroke: var(--foreground); pointer-events: none; }
.sight path { stroke-dasharray: 3 3; }
.sight rect { stroke-width: 2.5; }

@media (prefers-reduced-motion: no-preference) {
  .square, .name { transition: translate 0.3s ease-out, fill 0.4s, fill-opacity 0.4s; }
  .sight { animation: appear 0.6s; }
}

@keyframes appear {
  from { opacity: 0; }
}
