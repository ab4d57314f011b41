.fixed-names { flex-wrap: wrap; height: auto; opacity: 0.6 }
.fixed-names input { flex: 1; width: 0 }

.tiles { display: grid; grid-auto-flow: column; grid-auto-columns: minmax(0, 1fr); gap: 0.4rem }

.tiles button {
  display: grid;
  justify-content: stretch;
  justify-items: center;
  gap: 0.4rem;
  padding: 0.7rem 0.25rem 0.5rem;
  border: 1px solid var(--border);
  border-radius: var(--radius);
  font-size: 0.8rem;
}

.tiles button:enabled:hover { background: var(--muted) }
.tiles button[aria-pressed="true"] { border-color: var(--primary); box-shadow: 0 0 0 1px var(--primary) }
.tiles svg { width: 2.4rem; height: 2.4rem; fill: var(--muted-foreground) }
.tiles [aria-pressed="true"] svg { fill: var(--primary) }

.tiles button svg.swatch {
  border: 1px solid var(--border);
  border-radius: 50%;
  background: var(--plate);
  fill: var(--lit-letter);
}
