/* The mask tears the bottom edge, like a till receipt's. */
.paper {
  display: grid;
  gap: 1rem;
  padding: 1.25rem 1.4rem 2rem;
  border-top: 5px solid var(--primary);
  border-radius: 0.5rem 0.5rem 0 0;
  background: var(--popover);
  mask: conic-gradient(from -45deg at bottom, transparent, black 1deg 89deg, transparent 90deg) 50% / 14px 100%;
}

p { margin: 0; }

.nothing {
  display: grid;
  justify-items: center;
  gap: 0.25rem;
  padding-block: 1rem;
  color: var(--muted-foreground);
  text-align: center;
}

.nothing strong { color: var(--foreground); }
.nothing :global(svg) { width: 2.5rem; height: 2.5rem; stroke-width: 1.2; }
.tip { display: flex; gap: 0.5rem; padding: 0.6rem 0.75rem; border-radius: 0.6rem; background: var(--desk); font-size: 0.9rem; }
.tip :global(svg) { flex: none; margin-top: 0.15rem; color: var(--warning); }
button.primary { min-height: 2.75rem; font-size: 1rem; }

.running-total {
  position: sticky;
  bottom: 0.75rem;
  justify-content: space-between;
  height: auto;
  box-shadow: 0 4px 18px rgb(0 0 0 / 25%);
}

.parts { display: grid; padding-block: 0.35rem; line-height: 1.25; text-align: start; }
.parts small { color: inherit; }

@media (width >= 60rem) {
  .running-total { display: none; }
}
