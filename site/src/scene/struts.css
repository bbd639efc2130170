.glow { fill: var(--lit); fill-opacity: 0; }
.lit .glow { fill-opacity: 0.75; }
.wood { fill: var(--wood); stroke: var(--outline); stroke-width: 1.5; }
.missed .wood { fill: var(--lit); }
.tint { fill: var(--wood); transition: opacity 0.25s, fill 0.25s; }
.stretched .tint { fill: var(--stretched); }
.squeezed .tint { fill: var(--squeezed); }

.arrows {
  fill: none;
  stroke: #231c14;
  stroke-width: 1.8;
  stroke-linecap: round;
  stroke-linejoin: round;
}

.splint rect { fill: #cfd8de99; stroke: light-dark(#2f3d47, #dfe8ee); stroke-width: 3; }
.splint circle { fill: #2f3d47; }

.tag { scale: var(--piece-scale); pointer-events: none; }
.tag circle { fill: var(--lit); stroke: var(--outline); stroke-width: 1.5; }
.tag text { fill: #231c14; font-size: 17px; font-weight: 700; text-anchor: middle; }
.tag.guilty circle { fill: #b3170c; stroke: white; stroke-width: 2; }
.tag.guilty text { fill: white; }

.penciled { scale: var(--piece-scale); rotate: -6deg; pointer-events: none; }
.penciled rect { fill: var(--scrap); stroke: #231c14; stroke-width: 1.5; }
.penciled text { fill: #231c14; font-size: 17px; font-weight: 700; text-anchor: middle; }

@media (prefers-reduced-motion: no-preference) {
  .tag { animation: pop 0.5s cubic-bezier(0.3, 1.8, 0.5, 1); }
}

@keyframes pop {
  from { scale: 0; }
}
