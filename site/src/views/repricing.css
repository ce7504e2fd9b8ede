small { display: block; color: var(--muted-foreground); }
.repricing :global(td:first-child) { white-space: normal; overflow-wrap: anywhere; }
.total { font-weight: 700; }
