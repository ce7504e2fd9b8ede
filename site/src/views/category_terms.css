.allows-refund { background-color: var(--selected); }
.allows-credit { background-color: var(--warning-soft); }
.allows-exchange { background-color: var(--tint-1); }
.allows-nothing { background-color: var(--destructive-soft); }
