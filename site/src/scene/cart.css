.cart { stroke: var(--outline); stroke-width: 1.5; stroke-linejoin: round; pointer-events: none; }
.ingots { fill: #aab4bd; }
.body { fill: #a9652f; }
.planks { stroke-opacity: 0.5; }
.wheel circle { fill: #e9d3a4; stroke-width: 3; }
