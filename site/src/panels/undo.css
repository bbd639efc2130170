/* Quick taps go further back, and don't zoom the page. */
button { margin-right: auto; touch-action: manipulation; }

@media (max-width: 40rem) {
  button { padding-inline: 0.5rem; font-size: 0.85rem; }
}
