.picture {
  display: inline-grid;
  place-items: center;
  flex: none;
  width: var(--picture-size, 2.75rem);
  height: var(--picture-size, 2.75rem);
  border-radius: 28%;
}

.picture :global(svg) { width: 54%; height: 54%; stroke-width: 1.7; }
.picture-clothing { background: var(--tint-1); color: var(--ink-1); }
.picture-home { background: var(--tint-2); color: var(--ink-2); }
.picture-electronics { background: var(--tint-5); color: var(--ink-5); }
.picture-beauty { background: var(--tint-6); color: var(--ink-6); }
.picture-food { background: var(--tint-3); color: var(--ink-3); }
.picture-custom { background: var(--tint-4); color: var(--ink-4); }
