form { max-width: 56rem }
.field-pair { max-width: 28rem }

/* What a row says lines up with its name. Its days go below before they squeeze that, and on a phone they always do. */
.rows > li { --indent: 1.75rem; flex-wrap: wrap; align-items: baseline; gap: 0.125rem 1rem; overflow-wrap: anywhere }
.rows label { flex: 1 1 14rem; display: grid; grid-template-columns: var(--indent) minmax(0, 1fr); gap: 0; font-weight: 550 }
.days, .rows small { padding-inline-start: var(--indent) }
.rows small { flex-basis: 100% }
@media (width < 40rem) {
  .rows label { flex-basis: 100% }
}
