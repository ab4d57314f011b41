.face { display: block; width: 100%; height: 100%; overflow: visible }

.plate {
  fill: var(--plate);
  filter: var(--plate-shadow, drop-shadow(0 14px 18px #2a170555));
  transition: fill 0.4s;
}

.cell {
  fill: var(--dark-letter);
  transition: fill var(--fade, 0.25s);
  animation: sprout 0.4s backwards;
}

.cell.lit { fill: var(--lit-letter); filter: drop-shadow(0 0 9px var(--glow)) }
.cell.named { fill: color-mix(in srgb, var(--lit-letter) 35%, var(--dark-letter)) }
.band { fill: var(--lit-letter); fill-opacity: 0.05; stroke: var(--lit-letter); stroke-opacity: 0.4; stroke-width: 2 }
.face:has(.band) .cell:not(.lit) { fill: color-mix(in srgb, var(--lit-letter) 20%, var(--dark-letter)) }
.ring { fill: none; stroke: var(--lit-letter); stroke-width: 3; stroke-dasharray: 2 9; stroke-linecap: round }

@keyframes sprout {
  from { opacity: 0; translate: 0 22px }
}

@media (prefers-reduced-motion: reduce) {
  .cell { animation: none }
}
