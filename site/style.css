@import "stet/look";

@palette { color: #1d6b55; gray: warm }

:root {
  --font-size: 15px;
  --font-heading: "Iowan Old Style", "Palatino Linotype", Georgia, "Liberation Serif", serif;
  --desk: light-dark(#f7f2e8, #161513);
}

html, body { background: var(--desk); }
.page { max-width: 74rem; margin-inline: auto; padding: 1.5rem 1.5rem 4rem; }
.page > main { padding: 0; }
.page > main > .alert { margin-bottom: 1rem; }
.page > footer { margin-top: 2.5rem; color: var(--muted-foreground); font-size: 0.875rem; text-align: center; }

:is(.page, dialog) > .unsaved {
  position: sticky;
  top: 0.5rem;
  z-index: 10;
  margin-bottom: 1rem;
  box-shadow: 0 4px 18px rgb(0 0 0 / 25%);
}

.page:has(> .unsaved) { --pinned-top: 4.5rem; }

.masthead { display: flex; flex-wrap: wrap; align-items: center; gap: 1rem; margin-bottom: 1.5rem; }
.masthead hgroup { flex: 1 1 14rem; }
.masthead h1 { font-size: clamp(1.7rem, 4vw, 2.3rem); line-height: 1.05; }

.logo {
  display: grid;
  place-items: center;
  width: 3.4rem;
  height: 3.4rem;
  border-radius: 28%;
  background: var(--primary);
  color: var(--primary-foreground);
  rotate: -5deg;
}

.logo svg { width: 58%; height: 58%; stroke-width: 1.5; }

.guide {
  display: grid;
  grid-template-columns: minmax(0, 1fr) 25rem;
  grid-template-rows: auto auto 1fr;
  align-items: start;
  gap: 1.75rem 2rem;
  counter-reset: step;
}

.whole-width { grid-column: 1 / -1; }
.step { display: grid; grid-template-columns: minmax(0, 1fr); gap: 0.75rem; counter-increment: step; }
.step > h2 { display: flex; align-items: center; gap: 0.6rem; margin: 0; font-size: 1.15rem; }

.step > h2::before {
  content: counter(step);
  display: grid;
  place-items: center;
  width: 1.5rem;
  height: 1.5rem;
  border-radius: 50%;
  background: var(--foreground);
  color: var(--desk);
  font: 600 0.8rem var(--font-sans);
}

#refund, #history { scroll-margin-top: 1rem; outline: none; }
.accounts { display: grid; grid-template-columns: minmax(0, 1fr); gap: 0.75rem; }

.panel {
  --row-background: var(--card);
  display: grid;
  grid-template-columns: minmax(0, 1fr);
  align-content: start;
  gap: 0.75rem;
  padding: 1rem 1.25rem;
  border: 1px solid var(--border);
  border-radius: 0.9rem;
  background: var(--card);
}

.panel > * { margin-block: 0; }
.panel :is(tr, th) { background: var(--card); }
.panel > h2 { font-size: 1.05rem; }

@media screen and (width >= 60rem) {
  #refund {
    position: sticky;
    top: var(--pinned-top, 1rem);
    grid-area: 2 / 2 / span 2;
    max-height: calc(100dvh - var(--pinned-top, 1rem) - 1rem);
    overflow-y: auto;
    scrollbar-width: thin;
  }
}

@media (width < 60rem) {
  .page { padding: 1rem 1rem 2rem; }
  .guide { grid-template-columns: minmax(0, 1fr); }
}

/* Stet's look prints a dialog over the page, which would still run on below a slip. */
@media print {
  body:has(.slip) :not(:has(.slip), .slip, .slip *) { display: none !important; }
}
