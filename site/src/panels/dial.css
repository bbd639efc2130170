svg { flex: none; width: var(--dial-size); }
.rim { fill: light-dark(#fffdf6, #1d1e23); stroke: var(--gauge); stroke-width: 6; }
.tick { stroke: var(--muted-foreground); stroke-width: 0.9; }
text { fill: var(--muted-foreground); font-size: 10.5px; text-anchor: middle; }
.pointer { fill: var(--card); stroke: var(--foreground); stroke-width: 1.3; stroke-linejoin: round; }
.needle { fill: var(--gauge); }
.needle.unread { opacity: 0; }
.hub { fill: var(--foreground); }

@media (prefers-reduced-motion: no-preference) {
  .pointer { transition: rotate 0.3s ease-out; }
  .needle:not(.unread) { transition: rotate 0.8s cubic-bezier(0.3, 1.45, 0.5, 1); }
}
