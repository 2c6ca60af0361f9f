@import "stet/look";

@palette { color: #14635c; gray: warm }

:root {
  --font-size: 1.125rem;
  --font-heading: "Iowan Old Style", Charter, Georgia, "DejaVu Serif", serif;
  --font-typed: ui-monospace, Menlo, Consolas, "DejaVu Sans Mono", monospace;
  --radius: 0.75rem;
  --paper: light-dark(#f8f4ec, #161513);
  --sheet: light-dark(#fffefb, #211f1c);
  --rule: light-dark(#ddd4c3, #423e37);
}

html, body { background: var(--paper); line-height: 1.5 }
h1, h2, h3, p, ul, ol, dl, dd, figure { margin: 0 }
h2, h3 { font-family: var(--font-heading) }
h2 { font-size: clamp(1.6rem, 4vw, 2.1rem); line-height: 1.15; letter-spacing: -0.02em }
h2:focus { outline: none }
h3 { font-size: 1.3rem }
:focus-visible { outline: 3px solid var(--ring); outline-offset: 2px }

button, [role="tab"] {
  min-width: 3rem;
  min-height: 3.75rem;
  height: auto;
  padding: 0.5rem 1.5rem;
  gap: 0.6rem;
  font-size: 1.125rem;
  font-weight: 600;
  white-space: normal;
  user-select: none;
  touch-action: manipulation;
}

button:where(:not(.primary, .danger)) { border: 1px solid var(--input) }

[role="tablist"] {
  display: flex;
  flex-wrap: wrap;
  gap: 0.375rem;
  overflow: visible;
  border: 0;
  box-shadow: none;
}

[role="tab"] {
  margin: 0;
  padding-inline: 1.1rem;
  border: 0;
  border-radius: var(--radius);
  box-shadow: none;
}

[role="tab"][aria-selected="true"] { background: var(--foreground); color: var(--paper) }
[role="tabpanel"] { padding: 0 }

.step { display: grid; grid-template-columns: minmax(0, 1fr); gap: 1.5rem }

.step > header {
  display: flex;
  flex-wrap: wrap;
  align-items: center;
  justify-content: space-between;
  gap: 1rem 2rem;
}

.lead { max-width: 46rem; margin-top: 0.5rem; color: var(--muted-foreground); font-size: 1.125rem }

.halves {
  display: grid;
  grid-template-columns: repeat(auto-fit, minmax(min(100%, 30rem), 1fr));
  gap: 1.5rem;
}

.actions { display: flex; flex-wrap: wrap; gap: 1rem }
.caption { color: var(--muted-foreground); font-size: 1rem; font-weight: 600 }
.alert { font-size: 1.0625rem }

.sheet {
  display: grid;
  grid-template-columns: minmax(0, 1fr);
  align-content: start;
  gap: 1rem;
  padding: clamp(1rem, 3vw, 1.5rem);
  border: 1px solid var(--rule);
  border-radius: 1rem;
  background: var(--sheet);
}

/* Each label has an ink and a tint, which its keys, buttons and drawings share. */
.label-meant { --ink: light-dark(#3d3931, #e6e0d4); --tint: light-dark(#f3eee3, #302d28) }
.label-bounce { --ink: light-dark(#8f3f00, #ffb877); --tint: light-dark(#ffe0bd, #4a2a0e) }
.label-brush { --ink: light-dark(#1b4f9c, #9fc5ff); --tint: light-dark(#d8e7ff, #1a3052) }
.label-held, .label-double { --ink: light-dark(#6b2f9e, #d9b2ff); --tint: light-dark(#ecdcfc, #3a2352) }
.label-slip { --ink: light-dark(#a11a45, #ffa6c0); --tint: light-dark(#ffdbe5, #4f1c2c) }

.keycap {
  display: inline-flex;
  flex-direction: column;
  align-items: center;
  justify-content: center;
  gap: 0;
  width: 3.25rem;
  min-height: 3.5rem;
  padding: 0;
  border: 1px solid color-mix(in srgb, var(--ink) 35%, transparent);
  border-bottom-width: 4px;
  border-radius: 0.55rem;
  background: var(--tint);
  color: var(--ink);
  font: 1.5rem/1.15 var(--font-typed);
}

.keycap small, .keycap sup {
  color: inherit;
  font: 600 0.75rem/1 var(--font-sans);
  letter-spacing: -0.02em;
}

.keycap[aria-current="true"] {
  background: var(--ink);
  color: var(--sheet);
  outline: 3px solid var(--ink);
  outline-offset: 1px;
}

@media (max-width: 32rem) {
  [role="tablist"] { width: 100%; gap: 0 }
  [role="tab"] { flex: auto; padding-inline: 0.4rem; font-size: 1rem }
}

@media print {
  .actions, [role="tab"][aria-selected="false"], .sheet:has(#practice) { display: none }
}

@media (prefers-reduced-motion: reduce) {
  *, ::after { animation: none !important; transition: none !important }
}
