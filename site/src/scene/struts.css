.glow { fill: var(--lit); fill-opacity: 0; }
.strut:global(.lit) .glow { fill-opacity: 0.75; }
.wood { fill: var(--wood); stroke: var(--outline); stroke-width: 1.5; }
.tint { fill: var(--wood); transition: opacity 0.25s, fill 0.25s; }
.stretched .tint { fill: var(--stretched); }
.squeezed .tint { fill: var(--squeezed); }

.arrows {
  fill: none;
  stroke: #231c14;
  stroke-width: 1.8;
  stroke-linecap: round;
  stroke-linejoin: round;
}
