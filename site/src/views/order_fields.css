.section { display: grid; gap: 0.75rem; padding: 0.9rem; border-radius: 0.75rem; background: var(--desk); }
h3 { margin: 0; font-size: 1rem; }
input { min-width: 0; }

.line { display: flex; flex-wrap: wrap; align-items: end; gap: 0.5rem; }
.line + .line { padding-top: 0.75rem; border-top: 1px solid var(--border); }
.line label { flex: 1 1 6.5rem; min-width: 0; }
.line .name { flex: 5 1 11rem; }
.line .quantity { flex: 0 1 4rem; }
.line .category { flex-basis: 8.5rem; }
.marks { display: flex; gap: 1rem; margin-bottom: 0.35rem; }
.marks label { flex: none; }
.line button { margin-inline-start: auto; }
