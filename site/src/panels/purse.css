.strip {
  display: flex;
  flex-wrap: wrap;
  align-items: center;
  gap: 0.35rem 0.75rem;
  padding: 0.4rem 1rem;
}

.purse { display: flex; gap: 0.2rem; }

.slot {
  width: 1.3rem;
  height: 1.3rem;
  border: 1.5px dashed var(--input);
  border-radius: 50%;
}

.slot.full {
  border: 1.5px solid #8d6414;
  background: var(--brass);
  box-shadow: inset 0 0 0 2px #ffdf8a;
}

.legend { color: var(--muted-foreground); font-size: 0.8rem; line-height: 1.25; }
ul { display: flex; gap: 0.75rem; margin: 0; padding: 0; }
li { display: flex; align-items: center; gap: 0.3rem; margin: 0; }

.swatch {
  width: 1.8rem;
  height: 0.8rem;
  border: 1px solid var(--outline);
  border-radius: 0.4rem;
  background: var(--wood);
  color: #231c14;
  line-height: 0.55rem;
  text-align: center;
}

.stretched { background: var(--stretched); }
.squeezed { background: var(--squeezed); }

/* These match the picture, which keeps its colors when the page's are forced. */
.slot.full, .swatch { forced-color-adjust: none; }

@media (max-width: 40rem) {
  .strip { column-gap: 0.4rem; padding-inline: 0.6rem; }
  button { padding-inline: 0.5rem; font-size: 0.85rem; }

  /* Two rows of coins leave room for both buttons and the colors on one line. */
  .purse { display: grid; grid-template-columns: repeat(3, auto); gap: 0.1rem; }
  .slot { width: 0.95rem; height: 0.95rem; }
}
