h3 { font-size: 1.5rem }

.settings {
  display: grid;
  grid-template-columns: repeat(auto-fit, minmax(min(100%, 12rem), 1fr));
  gap: 1rem;
}

.settings > div {
  display: block;
  padding: 1rem 1.1rem;
  border-radius: 0.75rem;
  background: var(--tint);
}

dt { color: var(--ink); font-size: 1.125rem; font-weight: 600 }
dd { font-size: 1rem }
.figure { color: var(--ink); font: 700 2.25rem/1.35 var(--font-heading) }

.lost { display: grid; grid-template-columns: minmax(0, 1fr); gap: 0.25rem }
h4 { margin: 0; font-size: 1.125rem; break-after: avoid }
