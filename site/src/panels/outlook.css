section { display: grid; gap: 0.25rem; }
header { display: flex; align-items: center; justify-content: space-between; }
.muted { font-size: 0.8rem; line-height: 1.35; }
.verdict { font-weight: 600; text-align: center; }
