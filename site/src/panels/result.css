.result {
  display: flex;
  flex-wrap: wrap;
  align-items: center;
  justify-content: space-around;
  gap: 1rem;
  min-height: 9.5rem;
}

.waiting { color: var(--muted-foreground); font-size: 1.1rem; }
.story { display: grid; gap: 0.5rem; max-width: 24rem; }
.lesson { font-size: 0.85rem; line-height: 1.3; }
.result .story h2 { font-family: var(--font-heading); font-size: 1.6rem; }

.honors { display: flex; flex-wrap: wrap; justify-content: center; gap: 0.5rem; }
ul { display: flex; gap: 0.5rem; margin: 0; padding: 0; }

li, .medal {
  display: grid;
  justify-items: center;
  align-content: start;
  gap: 0.25rem;
  width: 6rem;
  margin: 0;
  color: var(--muted-foreground);
  font-size: 0.8rem;
  text-align: center;
}

li :global(svg), .medal :global(svg) { width: 3rem; height: 3rem; stroke-width: 1; }
.reason { font-style: italic; }
.earned, .won { color: var(--foreground); }
.earned :global(svg), .won :global(svg) { fill: var(--brass); stroke: #8d6414; }

@media (max-width: 40rem) {
  .honors:has(.medal) :is(li, .medal) { width: 4.75rem; }
}

@media (prefers-reduced-motion: no-preference) {
  .earned :global(svg) { animation: award 0.5s backwards cubic-bezier(0.3, 1.8, 0.5, 1); }
  .won :global(svg) { animation: award 0.5s 0.6s backwards cubic-bezier(0.3, 1.8, 0.5, 1); }
  .earned:nth-child(2) :global(svg) { animation-delay: 0.2s; }
  .earned:nth-child(3) :global(svg) { animation-delay: 0.4s; }
}

@keyframes award {
  from { scale: 0; rotate: -60deg; }
}
