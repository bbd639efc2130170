.ways { display: flex; align-items: center; gap: 0.5rem; padding: 0.5rem 1rem 0; }
p { font-size: 0.75rem; line-height: 1.15; }

/* It's beside the advice, where there's room for both. */
@media (width > 78rem) {
  .ways { float: right; flex-direction: row-reverse; height: 3.25rem; padding: 0 1rem 0 0.5rem; }
  p { width: 8.25rem; text-align: end; }
}

@media (max-width: 40rem) {
  .ways { padding-inline: 0.6rem; }
}
