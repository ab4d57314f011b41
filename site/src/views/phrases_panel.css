ul { margin: 0 -0.5rem; padding: 0; list-style: none; outline: none }
#spans { --when-width: 8.75rem }
#hourly { --when-width: 2.75rem }

li {
  display: flex;
  align-items: center;
  gap: 0.6rem;
  min-height: 2.3rem;
  margin: 0;
  padding: 0 0.25rem 0 0.5rem;
  border-radius: 8px;
  transition: background-color 0.2s;
}

li:hover { background: var(--muted) }
li.speaking { background: color-mix(in srgb, var(--primary) 13%, transparent) }
li:has(> .refusal) { flex-wrap: wrap; row-gap: 0 }
li > .refusal { flex-basis: 100%; margin: 0 0 0.4rem; font-size: 0.875rem }
li > .icon { color: var(--muted-foreground) }

.when {
  flex: none;
  justify-content: center;
  min-width: var(--when-width);
  padding: 0.2rem 0.4rem;
  border: 1px solid var(--border);
  border-radius: 1rem;
  font-size: 0.78rem;
  font-variant-numeric: tabular-nums;
  text-align: center;
}

.when:hover { border-color: var(--primary) }
.speaking .when { border-color: transparent; background: var(--primary); color: var(--primary-foreground) }

.saying {
  display: flex;
  flex: 1;
  align-items: center;
  justify-content: space-between;
  gap: 0.5rem;
  min-width: 0;
  padding-block: 0.3rem;
  font: 1.1rem/1.25 var(--font-heading);
  text-align: start;
  overflow-wrap: anywhere;
}

.saying em { color: var(--primary-text); font-style: normal }
.saying :global(svg) { flex: none; width: 0.85rem; color: var(--muted-foreground) }

.examples { margin-top: 1rem }
.example { display: grid; padding-block: 0.25rem; text-align: start }
.example q { font: italic 0.95rem var(--font-heading) }
