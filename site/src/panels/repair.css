section { display: grid; gap: 0.5rem; }
header { display: flex; align-items: baseline; justify-content: space-between; }
.spares, .finding, .tools { font-size: 0.8rem; }

.chips { display: grid; grid-template-columns: repeat(auto-fill, minmax(2.5rem, 1fr)); gap: 0.25rem; }

.strut-chip {
  position: relative;
  min-height: 1.75rem;
  padding: 0;
  border: 1px solid var(--input);
  border-radius: 6px;
  font-size: 0.8rem;
  font-weight: 600;
  text-align: center;
}

.strut-chip:hover { box-shadow: 0 0 0 2px var(--lit); }
.narrowed.suspected { background: var(--lit); color: #231c14; }
.guilty { border-color: #b3170c; background: #b3170c; color: white; }

.cleared {
  border-color: transparent;
  color: var(--muted-foreground);
  font-weight: 400;
  text-decoration: line-through;
}

.strut-chip.replaced {
  border-color: var(--card);
  background: var(--foreground);
  box-shadow: 0 0 0 2px var(--foreground);
  color: var(--card);
}

.scrap {
  position: absolute;
  inset: -0.3rem -0.15rem auto auto;
  z-index: 1;
  width: 0.9rem;
  border: 1px solid #231c14;
  border-radius: 2px;
  background: var(--scrap);
  color: #231c14;
  font-size: 0.7rem;
  line-height: 1.1;
}

@media (pointer: coarse) {
  .strut-chip { min-height: 2.5rem; }
}
