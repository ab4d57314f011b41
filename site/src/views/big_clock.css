.big-clock {
  --fade: 1.5s;
  --plate-shadow: none;
  position: fixed;
  inset: 0;
  display: grid;
  place-items: center;
  background: color-mix(in srgb, var(--plate) 55%, #0a0806);
  color: var(--lit-letter);
}

/* A rectangular clock runs out to the edges of the screen. */
.shape-square, .shape-wide, .shape-tall { background: var(--plate) }

.hung { position: absolute; inset: 3vmin }
.buttons { position: absolute; inset: 1rem 1rem auto; z-index: 1; justify-content: end; transition: opacity 0.6s }
.resting { cursor: none }
.resting .buttons:not(:has(:focus-visible)) { opacity: 0 }
