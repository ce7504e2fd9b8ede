.policy { display: grid; grid-template-columns: minmax(0, 1fr); gap: 1rem; }
.effect { flex: 1 1 20rem; margin: 0; }
h2 { display: flex; align-items: center; gap: 0.5rem; }
h2 :global(svg) { color: var(--primary-text); }
small { color: var(--muted-foreground); }

.promises { border-color: transparent; background: var(--selected); }
.promises ul { display: grid; gap: 0.6rem; padding-inline-start: 1.1rem; }
.promises li { margin: 0; }

@media (width >= 60rem) {
  .policy { grid-template-columns: repeat(3, minmax(0, 1fr)); }
  .categories, .promises { grid-column: span 3; }
}

@media (width >= 75rem) {
  .categories { grid-column: span 2; }
  .promises { grid-column: auto; }
}
