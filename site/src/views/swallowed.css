.swallowed {
  display: grid;
  gap: 0.5rem;
  padding: 0.9rem 1.1rem;
  border-radius: 0.75rem;
  background: var(--destructive-soft);
}

.spared { background: var(--success-soft) }

ul {
  display: grid;
  grid-template-columns: repeat(auto-fill, minmax(min(100%, 15rem), 1fr));
  gap: 0.5rem 1rem;
  padding: 0;
  list-style: none;
  font-size: 1rem;
}

.in-word { display: block; font: 1.3rem var(--font-typed); overflow-wrap: anywhere }

mark {
  padding: 0 0.1em;
  border-radius: 0.2em;
  background: var(--destructive);
  color: var(--sheet);
  print-color-adjust: exact;
}
