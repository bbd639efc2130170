.instruments {
  --dial-size: 8.25rem;
  display: flex;
  flex-wrap: wrap;
  align-items: center;
  justify-content: space-around;
  gap: 0.75rem 1rem;
  padding-block: 0.6rem;
}

.instrument { display: flex; align-items: center; gap: 0.75rem; }
.figures { display: grid; gap: 0.4rem; }

label {
  display: flex;
  align-items: center;
  gap: 0.4rem;
  color: var(--gauge);
  font-weight: 700;
  white-space: nowrap;
}

select { width: 3.4rem; }

/* With forced colors the browser draws its own arrow, which needs the room that was kept for ours. */
@media (forced-colors: active) {
  select { padding-inline-end: 0; }
}

dl {
  display: grid;
  grid-template-columns: 1fr auto;
  align-items: baseline;
  gap: 0 0.5rem;
  margin: 0;
}

dt { margin: 0; color: var(--muted-foreground); font-weight: 400; }
dd { margin: 0; font-variant-numeric: tabular-nums; text-align: right; }
.extra { color: var(--gauge); font-size: 1.25rem; font-weight: 700; }

.reader { display: grid; gap: 0.25rem; width: 11.5rem; text-align: center; }
.reader button { min-height: 2.75rem; margin-top: 1rem; }
.reader p { font-size: 0.8rem; }
.obstacle { min-height: 1lh; color: var(--muted-foreground); }

/* Beside the forecast on a small screen, everything shrinks to stay on one row. */
@media (60rem < width < 79rem) {
  .instruments { --dial-size: clamp(4.5rem, 18vw - 6.25rem, 8rem); gap: 0.25rem; padding-inline: 0.25rem; }
  .instrument { gap: 0.4rem; }
  .reader { width: 10.25rem; }
}

/* The button and the dials share a panel, unless the page is in one column. */
@media (width > 60rem) {
  .dials { display: contents; }
  .reader { padding: 0; border: none; box-shadow: none; }
}

@media (max-width: 60rem) {
  .instruments { display: contents; }
  .dials { order: 2; display: flex; flex-wrap: wrap; justify-content: space-around; gap: 0.75rem 1rem; }

  .reader {
    grid-template-columns: 1fr 1fr;
    align-items: center;
    gap: 0 0.6rem;
    width: auto;
    padding: 0.35rem 0.6rem;
    line-height: 1.3;
    text-align: start;
  }

  .reader button { grid-row: span 2; margin: 0; }
}

@media (max-width: 40rem) {
  .instrument { flex-direction: column; gap: 0.4rem; }
}
