section { display: grid; gap: 0.4rem; }
header { display: flex; align-items: baseline; justify-content: space-between; }
.muted { font-size: 0.8rem; }

ul { display: flex; flex-wrap: wrap; gap: 0.25rem; margin: 0; padding: 0; list-style: none; }
.theory { margin: 0; padding: 0.1rem 0.5rem; border: 1px solid #b87408; border-radius: 6px; background: #e89b1c40; font-size: 0.85rem; }
.missed { border-color: var(--border); background: none; color: var(--muted-foreground); }

form { display: flex; flex-flow: row wrap; gap: 0.4rem; }
select { flex: 1; width: auto; min-width: 5rem; }
