.pin, .stack-of-coins, .gauge { scale: var(--piece-scale); outline: none; }
.reach { fill: transparent; }
.head { fill: light-dark(#8b8890, #7b7984); stroke: var(--outline); stroke-width: 1.5; }
.bearing { fill: light-dark(#6c6a70, #9a99a3); stroke: var(--outline); stroke-linejoin: round; }
.ripple { fill: none; stroke: var(--brass); stroke-width: 2; pointer-events: none; }
.pin text { fill: white; font-size: 15px; font-weight: 700; text-anchor: middle; }

.pin[role="button"] { cursor: pointer; }
.pin[role="button"] .head { fill: #3b342d; stroke: var(--brass); stroke-width: 2.5; }
.pin[role="button"]:hover .reach { fill: #f0b93a66; }
:focus-visible > .reach { stroke: var(--foreground); stroke-width: 2.5; }

/* A finger drags these, and anywhere else it scrolls the page. A group is inline by default, and then
   its touch-action is ignored. */
.stack-of-coins, .gauge { display: block; touch-action: pinch-zoom; }

.stack-of-coins { cursor: grab; }
.thread { stroke: var(--foreground); stroke-width: 2; stroke-linecap: round; }
.coin { fill: var(--brass); stroke: #7d5610; stroke-width: 1.2; }
.stack-of-coins:hover .coin { fill: #ffd469; }
.count-disk { fill: var(--card); stroke: #7d5610; stroke-width: 1.2; }
.count { fill: var(--foreground); font-size: 16px; font-weight: 700; text-anchor: middle; }

.gauge { cursor: grab; }
.plunger { stroke: var(--gauge); stroke-width: 5; stroke-linecap: round; }
.case { fill: var(--gauge); stroke: var(--outline); stroke-width: 1.2; }
.face { fill: var(--card); }
.gauge text { fill: var(--gauge); font-size: 17px; font-weight: 700; text-anchor: middle; }
.gauge:hover .reach { fill: color-mix(in srgb, var(--gauge) 25%, transparent); }

@media (prefers-reduced-motion: no-preference) {
  .coin { animation: drop 0.18s ease-out; }
  .ripple { animation: ripple 2s ease-out infinite; }
}

@keyframes ripple {
  to { scale: 1.9; opacity: 0; }
}

@keyframes drop {
  from { translate: 0 16px; opacity: 0; }
}
