.table-form { max-width: 46rem }
.input-row { display: flex; flex-wrap: wrap; align-items: start; gap: 0.5rem }
.input-row > div { flex: 1 1 12rem; min-width: 0 }
.input-row > div:has(input) { flex: 0 1 8rem }
.input-row select, .input-row input { width: 100% }
.input-row .input { padding-inline-end: 0.625rem }
