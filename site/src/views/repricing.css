small { display: block; color: var(--muted-foreground); }
.repricing :global(td:first-child) { white-space: normal; overflow-wrap: anywhere; }
.repricing :global(tbody tr:last-of-type) { font-weight: 700; }
