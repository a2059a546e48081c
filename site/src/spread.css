.spread {
  display: grid;
  grid-template-columns: fit-content(35%) minmax(4rem, 1fr) fit-content(30%);
  align-items: center;
  gap: 0.625rem 1rem;
}
.axis { grid-column: 2; display: flex; justify-content: space-between; color: var(--muted-foreground) }
a { grid-column: 1; color: inherit; font-weight: 550; text-decoration: none }
a:hover { text-decoration: underline }

.track { position: relative; height: 1.25rem; border-radius: 3px; background: var(--muted) }
.bar { position: absolute; inset-block: 0; min-width: 3px; border-radius: 3px; background: var(--good) }
.bar.bad { background: var(--bad) }
.outcome { color: var(--good); font-weight: 500 }
.outcome.bad { color: var(--bad) }

/* On a phone a name has the row to itself, with its bar and then its dates below. */
@media (width < 40rem) {
  .spread { grid-template-columns: minmax(0, 1fr); gap: 0.25rem }
  .axis { grid-column: 1 }
  .outcome:not(:last-child) { margin-bottom: 0.75rem }
}
