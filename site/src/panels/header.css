header {
  display: flex;
  flex-wrap: wrap;
  align-items: center;
  gap: 0.5rem 1rem;
}

h1 { margin: 0 auto 0 0; font-size: 1.75rem; }
nav { display: flex; gap: 0.25rem; }

.choice {
  display: grid;
  justify-items: center;
  width: 5.25rem;
  padding: 0.15rem 0.25rem 0.2rem;
  border-radius: var(--radius);
  color: var(--muted-foreground);
  font-size: 0.75rem;
  line-height: 1.2;
}

.choice:hover { background: var(--card); }

.choice[aria-current] {
  background: var(--card);
  box-shadow: 0 0 0 1.5px var(--primary);
  color: var(--primary-text);
  font-weight: 600;
}

.stars { color: color-mix(in srgb, var(--foreground) 35%, transparent); line-height: 1; }
.won { color: light-dark(#d1920a, var(--brass)); }
.stars { display: flex; align-items: center; }
.medal { display: flex; margin-block: -2px; color: light-dark(#8d6414, var(--brass)); }
.medal :global(svg) { width: 0.95rem; height: 0.95rem; fill: var(--brass); }
.choice svg { width: 3rem; }
.choice path { fill: none; stroke: currentColor; stroke-width: 0.5; stroke-linecap: round; }

@media (max-width: 60rem) {
  nav { order: 1; width: 100%; }
  .choice { flex: 1; width: 0; }
}

@media (max-width: 40rem) {
  h1 { font-size: 1.35rem; }
  .choice { padding-inline: 0; font-size: 0.65rem; }
}
