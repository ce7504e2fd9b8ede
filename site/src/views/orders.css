.orders {
  display: grid;
  grid-template-columns: repeat(auto-fill, minmax(11rem, 1fr));
  gap: 0.75rem;
}

.order {
  display: grid;
  align-content: start;
  justify-content: stretch;
  gap: 0;
  padding: 0.75rem 0.9rem;
  border: 1px solid color-mix(in srgb, currentColor 14%, transparent);
  border-radius: 0.9rem;
  text-align: start;
  overflow-wrap: anywhere;
}

.order:hover { background: var(--card); }
.order small { color: var(--muted-foreground); }

.order[aria-pressed="true"] {
  background: var(--card);
  border-color: var(--primary-text);
  box-shadow: inset 0 0 0 1px var(--primary-text);
}

.own {
  place-content: center;
  justify-items: center;
  gap: 0.3rem;
  border: 1px dashed var(--input);
  color: var(--primary-text);
  font-weight: 600;
  text-align: center;
}

.order-buttons { --gap: 0.25rem; }
.pictures { --picture-size: 1.9rem; display: flex; gap: 0.25rem; margin-bottom: 0.5rem; }

@media (width < 44rem) {
  .orders { grid-template-columns: repeat(2, minmax(0, 1fr)); gap: 0.5rem; }
  .order { padding: 0.55rem 0.65rem; }
  .order small { font-size: 0.8rem; }
  .own:nth-child(odd) { display: flex; grid-column: 1 / -1; }
  .pictures { display: none; }
}
