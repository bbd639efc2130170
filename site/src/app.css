.page {
  display: grid;
  grid-template-columns: minmax(0, 1fr);
  gap: 0.75rem;
  max-width: 88rem;
  margin: auto;
  padding: 0.6rem clamp(0.5rem, 2vw, 1.5rem) 2rem;
}

main {
  display: grid;
  grid-template-columns: minmax(0, 1fr) clamp(19rem, 30%, 26rem);
  align-items: start;
  gap: 0.75rem;
}

.column { display: grid; grid-template-columns: minmax(0, 1fr); gap: 0.75rem; }
.model { padding: 0; overflow: hidden; }

/* In one column, only the button that reads the gauges comes between the bridge and the forecast, so
   that all three can be seen during a drag. panels/instruments.css puts the dials second. */
@media (max-width: 60rem) {
  main { grid-template-columns: minmax(0, 1fr); }
  .column { display: contents; }
  .forecast, .theories { order: 1; }
  .repair { order: 3; }
  .notebook { order: 4; }
}
