p { margin: 0; }
.verdict { display: flex; align-items: center; gap: 0.4rem; color: var(--primary-text); font-weight: 600; }
.verdict.refused { color: var(--destructive); }
.options { display: grid; grid-template-columns: repeat(4, minmax(0, 1fr)); gap: 0.5rem; }

.option {
  position: relative;
  display: grid;
  grid-template-columns: minmax(0, 1fr);
  align-content: start;
  gap: 0.25rem;
  width: auto;
  padding: 0.6rem 0.7rem;
  border: 1px solid var(--input);
  border-radius: 0.6rem;
  cursor: pointer;
}

.option input { position: absolute; top: 0.75rem; right: 0.6rem; margin: 0; }
.option strong { display: flex; align-items: center; gap: 0.35rem; font-size: 0.925rem; }
.option small { grid-column: 1; margin: 0; font-size: 0.8125rem; line-height: 1.3; }
.option:has(:checked) { border-color: var(--primary-text); background: var(--selected); }
.option input:disabled { opacity: 0; }

.option:has(:disabled) {
  border: 1px dashed var(--border);
  background: var(--muted);
  color: var(--muted-foreground);
  opacity: 1;
  cursor: not-allowed;
}

/* The bar burns down as the deadline nears. */
.fuse { height: 4px; overflow: hidden; border-radius: 2px; background: color-mix(in srgb, currentColor 12%, transparent); }
.fuse span { display: block; min-width: 4px; height: 100%; background: var(--primary-text); }
.fuse.urgent span { background: var(--destructive); }

@container (width < 40rem) {
  .options { grid-template-columns: repeat(2, minmax(0, 1fr)); }
}

@container (width < 20rem) {
  .option strong :global(svg) { display: none; }
}
