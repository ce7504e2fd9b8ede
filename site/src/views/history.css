.part-refunded { --fill: var(--ink-1); }
.part-next { --fill: var(--primary-text); }
.part-postage { --fill: var(--destructive); }
.part-kept { --fill: light-dark(#d9cdb4, #6b6457); }

.bar { display: flex; gap: 2px; height: 1.1rem; overflow: hidden; border-radius: 0.4rem; }
.bar span { flex-grow: 1; background: var(--fill); }

.legend { display: flex; flex-wrap: wrap; gap: 0.5rem 2rem; }
.legend div { display: grid; gap: 0; }
.legend dt { display: flex; align-items: center; gap: 0.4rem; font-size: 0.875rem; }
.legend dt::before { content: ""; width: 0.65rem; height: 0.65rem; border-radius: 3px; background: var(--fill); }
.legend dd { margin: 0; font-size: 1.1rem; font-weight: 600; }

.returns { padding: 0; list-style: none; }
.returns li { display: flex; align-items: center; gap: 0.5rem; margin: 0; padding-block: 0.6rem; border-top: 1px solid var(--border); }
.contents { display: grid; flex: 1; overflow-wrap: anywhere; }
.contents small { color: var(--muted-foreground); }

.slip { display: grid; gap: 1rem; }
.slip hgroup { margin: 0; padding-bottom: 1rem; border-bottom: 1px dashed var(--input); text-align: center; overflow-wrap: anywhere; }

@media (prefers-reduced-motion: no-preference) {
  .bar span { transition: width 0.3s; }
}

@media print {
  .slip-buttons { display: none; }
}
