.sky-top { stop-color: light-dark(#d5e9ee, #141e30); }
.sky-bottom { stop-color: light-dark(#fdf3dc, #33394e); }
.sun { fill: light-dark(#fde3a0, #e8e4cf); }
.cloud { fill: light-dark(#ffffffcc, #ffffff1f); }
.far-hills { fill: light-dark(#e0e8d0, #2b3748); }
.near-hills { fill: light-dark(#cbdcba, #243340); }
.far-water { fill: light-dark(#a9d3d2, #244a5a); }
.tree { fill: light-dark(#7ba47a, #35594d); }
.trunk { stroke: light-dark(#8a6d4b, #4c4032); stroke-width: 4; }
.grass { fill: light-dark(#86ad6f, #486f52); }
.stone { fill: light-dark(#d3c6ae, #565661); }
.mortar { stroke: light-dark(#bdae93, #45454f); stroke-width: 1.5; fill: none; }
.masonry { stroke: light-dark(#a8987b, #383842); stroke-width: 1.5; }

.water {
  fill: light-dark(#72b7bde0, #1c5a6ee0);
  pointer-events: none;
}

@media (prefers-reduced-motion: no-preference) {
  .water { animation: flow 7s linear infinite; }
}

@keyframes flow {
  to { transform: translateX(80px); }
}
