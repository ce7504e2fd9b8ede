.order-form { width: min(52rem, 100vw - 1rem); max-width: none; padding-bottom: 0; scroll-padding-bottom: 8.5rem; }
form { max-width: none; }
.fields { display: grid; grid-template-columns: repeat(auto-fill, minmax(12rem, 1fr)); gap: 0.75rem; }
.taxed-shipping { align-self: end; margin-bottom: 0.35rem; }

footer {
  position: sticky;
  bottom: 0;
  display: flex;
  flex-wrap: wrap;
  align-items: center;
  margin-bottom: 0;
  padding-block: 0.9rem;
  background: var(--popover);
}

footer .alert { flex-basis: 100%; margin: 0; }
output:empty { display: none; }
output { flex: 1 1 18rem; font-weight: 600; }
output small { display: block; color: var(--muted-foreground); font-weight: 400; }
