.number { display: flex; align-items: center; justify-content: space-between; }
.number .input { flex: none; width: 7.5rem; }
.number input { min-width: 0; text-align: end; }

/* A refusal's line is always there, so that one that comes during a click moves nothing. */
.refusal { display: flex; align-items: center; justify-content: end; min-height: 1.4rem; margin: 0 -1.1rem -0.6rem 0; color: var(--destructive); font-size: 0.8rem; }
.refusal button { display: grid; place-items: center; flex: none; width: 1.2rem; height: 1.4rem; min-height: 0; }
.refusal-notice { position: sticky; bottom: 0.75rem; }
.refusal-notice p { display: flex; align-items: center; justify-content: space-between; gap: 1rem; margin: 0; }

/* The page scrolls to a new notice, which would take it away from the field. */
.sr-only { position: fixed; top: 50%; }
