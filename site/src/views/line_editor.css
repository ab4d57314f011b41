.times { display: grid; grid-template-columns: 1fr 1fr; gap: 1rem }
.blanks { --gap: 0.4rem; margin-top: -0.5rem }
.blanks b { color: var(--primary-text); font-weight: 500 }

.sample {
  margin: 0;
  padding: 1.1rem 1rem;
  border-radius: var(--radius);
  background: var(--plate);
  color: var(--lit-letter);
  letter-spacing: 0.25em;
  text-align: center;
  text-shadow: 0 0 10px var(--glow);
  overflow-wrap: anywhere;
}

.sample span { letter-spacing: normal; text-shadow: none; opacity: 0.7 }
