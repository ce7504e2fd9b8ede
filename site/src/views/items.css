.group {
  background: var(--card);
  border: 1px solid var(--border);
  border-radius: 0.9rem;
  overflow: clip;
}

h3 {
  display: flex;
  align-items: center;
  gap: 0.5rem;
  margin: 0;
  padding: 0.5rem 1rem;
  background: var(--selected);
  color: var(--primary-text);
  font: 600 0.875rem var(--font-sans);
  overflow-wrap: anywhere;
}

h3 span { margin-inline-start: auto; font-weight: 400; white-space: nowrap; }
ul { margin: 0; padding: 0; list-style: none; }
.item { margin: 0; }
.item + .item { border-top: 1px solid var(--border); }

.heading {
  display: flex;
  align-items: center;
  gap: 0.8rem;
  width: auto;
  padding: 0.7rem 1rem;
  cursor: pointer;
}

.heading input { flex: none; margin: 0; }
.name { display: grid; flex: 1; overflow-wrap: anywhere; }
.name small { color: var(--muted-foreground); }
.price { font-variant-numeric: tabular-nums; }
.details { display: grid; gap: 0.8rem; padding: 0.1rem 1rem 1rem; container-type: inline-size; }
.gone .heading { color: var(--muted-foreground); cursor: default; }
.gone .price { text-decoration: line-through; }
