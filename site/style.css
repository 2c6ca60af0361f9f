@import "stet/look";

@palette { color: #14635c; gray: warm }

:root {
  --font-size: 1.125rem;
  --font-heading: "Iowan Old Style", Charter, Georgia, "DejaVu Serif", serif;
  --font-typed: ui-monospace, Menlo, Consolas, "DejaVu Sans Mono", monospace;
  --radius: 0.75rem;
  --paper: light-dark(#f8f4ec, #161513);
  --sheet: light-dark(#fffefb, #211f1c);
  --rule: light-dark(#ddd4c3, #423e37);
}

body { background: var(--paper); line-height: 1.5 }
h1, h2, h3, p, ul, ol, dl, dd, figure { margin: 0 }
h2 { font-size: clamp(1.6rem, 4vw, 2.25rem); line-height: 1.15; letter-spacing: -0.02em }
h2:focus { outline: none }
h3 { font-family: var(--font-heading); font-size: 1.3rem }
:focus-visible { outline: 3px solid var(--ring); outline-offset: 2px }

button {
  min-width: 3rem;
  min-height: 3.75rem;
  height: auto;
  padding: 0.5rem 1.5rem;
  gap: 0.6rem;
  font-size: 1.125rem;
  font-weight: 600;
  white-space: normal;
  user-select: none;
  touch-action: manipulation;
}

.step { display: grid; grid-template-columns: minmax(0, 1fr); gap: 1.5rem }
.lead { max-width: 46rem; margin-top: 0.5rem; color: var(--muted-foreground); font-size: 1.125rem }
.actions { display: flex; flex-wrap: wrap; gap: 1rem }
.caption { color: var(--muted-foreground); font-size: 1rem; font-weight: 600 }
.alert { font-size: 1.0625rem }

.sheet {
  display: grid;
  grid-template-columns: minmax(0, 1fr);
  align-content: start;
  gap: 1rem;
  padding: clamp(1rem, 3vw, 1.5rem);
  border: 1px solid var(--rule);
  border-radius: 1rem;
  background: var(--sheet);
}

@media (prefers-reduced-motion: reduce) {
  *, ::after { animation: none !important; transition: none !important }
}
