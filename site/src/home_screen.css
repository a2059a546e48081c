.reports { display: grid; grid-template-columns: repeat(auto-fill, minmax(min(100%, 24rem), 1fr)); gap: 1rem }
.card { --gap: 0.75rem; align-content: start; justify-content: stretch }
.heading, .ends { display: flex; align-items: center; justify-content: space-between; gap: 0.5rem }
.heading { flex-wrap: wrap }
.heading h2 { margin: 0; font-size: 1rem }
.ends { margin-top: 0.25rem; color: var(--muted-foreground) }

.bad-days { margin: 0; color: var(--good); font-size: 1.375rem; font-weight: 600; line-height: 1.25 }
.affected .bad-days { color: var(--bad) }

.strip { display: flex; gap: 2px; height: 1.5rem }
.strip span { flex: 1; border-radius: 2px; background: var(--border) }
.strip .bad { background: var(--bad) }
