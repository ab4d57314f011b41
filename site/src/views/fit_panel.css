dl { display: block; margin: 0 0 0.75rem }
dt { color: inherit }
dd { margin: 0; font-weight: 600; font-variant-numeric: tabular-nums }

.bar {
  display: flex;
  justify-content: space-between;
  padding-block: 0.8rem;
  background:
    linear-gradient(var(--primary) 0 0) bottom left no-repeat,
    linear-gradient(var(--muted) 0 0) bottom left no-repeat;
}

.words { --gap: 0.35rem }
.words button { letter-spacing: 0.06em }
.words small { color: inherit; letter-spacing: 0; opacity: 0.75 }
