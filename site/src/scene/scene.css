svg {
  --piece-scale: 1;
  display: block;
  width: 100%;
  touch-action: pan-y pinch-zoom;
  user-select: none;
  -webkit-tap-highlight-color: transparent;
}

svg.dragging, svg.dragging :global(*) { cursor: grabbing; }

/* On a phone the picture shrinks, so the things that a finger has to hit are drawn larger. */
@media (max-width: 40rem) {
  svg { --piece-scale: 1.55; }
}
