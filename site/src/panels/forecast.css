section { display: grid; gap: 0.25rem; }
header { display: flex; align-items: center; gap: 0.25rem; }
.muted { font-size: 0.8rem; line-height: 1.35; }
.cost { flex: 1; text-align: end; }
.rating { font-weight: 600; text-align: center; }
