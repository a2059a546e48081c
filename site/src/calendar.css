.calendar { display: flex; flex-wrap: wrap; align-items: start; gap: 1.5rem }
.month { display: grid; grid-template-columns: repeat(7, 2rem); gap: 2px; text-align: center }
.month h3 { grid-column: 1 / -1; margin-bottom: 0.25rem; font-size: 0.875rem; text-align: start }
.weekday { color: var(--muted-foreground); font-size: 0.75rem }

.day {
  display: grid;
  place-items: center;
  height: 2rem;
  border-radius: 4px;
  background: var(--muted);
  color: var(--muted-foreground);
  font-size: 0.75rem;
  font-variant-numeric: tabular-nums;
}
.day.bad { background: var(--bad); color: var(--on-bad); font-weight: 600 }
.day.today { outline: 2px solid var(--foreground); outline-offset: -1px }
