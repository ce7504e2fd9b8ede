.receipt { display: grid; gap: 1rem; }
p, dl, dd, ul, li { margin: 0; }
.headline { display: grid; color: var(--muted-foreground); text-align: center; }
.headline strong { color: var(--foreground); font: 700 3rem/1.1 var(--font-heading); font-variant-numeric: lining-nums; }
.giver { margin-top: 0.35rem; text-align: center; }

.shares { display: grid; grid-template-columns: 1fr 1fr; gap: 0.5rem; }
.shares div { display: grid; gap: 0; padding: 0.55rem 0.75rem; border-radius: 0.6rem; }
.shares dt { display: flex; align-items: center; gap: 0.35rem; color: inherit; font-size: 0.85rem; }
.shares dd { font-size: 1.2rem; font-weight: 600; }
.to-card { background: var(--selected); color: var(--primary-text); }
.to-credit { background: var(--warning-soft); color: var(--warning); }

.working { display: grid; gap: 0.6rem; padding: 0; list-style: none; }
.working li { display: grid; grid-template-columns: minmax(0, 1fr) auto; column-gap: 1rem; overflow-wrap: anywhere; }
.working small { color: var(--muted-foreground); font-size: 0.85rem; line-height: 1.35; }
.amount { font-weight: 600; font-variant-numeric: tabular-nums; }
.loss .amount { color: var(--destructive); }

.split-notes {
  padding-top: 0.8rem;
  border-top: 1px dashed var(--input);
  color: var(--muted-foreground);
  font-size: 0.85rem;
}

.split-notes:empty { display: none; }
