.segments { display: flex; padding: 2px; border-radius: var(--radius); background: var(--muted); }

label {
  position: relative;
  display: flex;
  flex: auto;
  align-items: center;
  justify-content: center;
  min-height: 1.5rem;
  padding: 0 0.55rem;
  border-radius: calc(var(--radius) - 2px);
  font-size: 0.8rem;
  font-weight: 500;
  white-space: nowrap;
}

/* The button covers its label unseen, so that a screen reader finds it under a finger. */
input { position: absolute; inset: 0; width: 100%; height: 100%; margin: 0; opacity: 0; }

label:has(:checked) { background: var(--primary); color: var(--primary-foreground); }
label:has(:disabled) { opacity: 0.55; }
label:has(:focus-visible) { outline: 2px solid var(--foreground); outline-offset: 1px; }

@media (pointer: coarse) {
  label { min-height: 1.9rem; }
}

@media (max-width: 40rem) {
  label { padding: 0 0.35rem; font-size: 0.75rem; }
}

@media (forced-colors: active) {
  label:has(:checked) { border: 2px solid Highlight; }
}
