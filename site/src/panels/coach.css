.coach {
  align-content: center;
  min-height: 3.25rem;
  padding: 0.35rem 1rem;
  font-size: 0.9rem;
  line-height: 1.35;
}

strong { color: var(--primary-text); }

/* There's room for the longest advice, so that the picture doesn't jump while it's being touched. */
@media (max-width: 40rem) {
  .coach { min-height: 4.25rem; padding-inline: 0.75rem; font-size: 0.85rem; }
}
