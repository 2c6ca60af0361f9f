.grid { display: grid; grid-template-columns: minmax(0, 1fr); gap: 0.5rem }
.caption, .legend { display: flex; flex-wrap: wrap; justify-content: space-between; gap: 0.5rem }
.legend { justify-content: end; font-size: 0.95rem }
.legend span { padding: 0.1rem 0.6rem; border-radius: 0.4rem }

.grid > :global(div) { border: 0; background: none; box-shadow: none }
.grid :global(table) { width: 100%; table-layout: fixed }
.grid :global(tr) { border: 0; background: none }

.grid :global(th), .grid :global(td) {
  height: auto;
  padding: 3px;
  border: 0;
  background: none;
  box-shadow: none;
  color: var(--muted-foreground);
  font-size: 0.95rem;
  font-weight: 600;
  text-align: center;
  white-space: normal;
}

.cell {
  width: 100%;
  min-width: 0;
  min-height: 3.25rem;
  gap: 0.1rem;
  padding: 0;
  border: 0;
  border-radius: 0.5rem;
}

.cell[aria-current="true"] { box-shadow: inset 0 0 0 2px var(--sheet), 0 0 0 3px var(--foreground) }
.best::before { content: "★" }

.shade-good { background: light-dark(#14635c, #7fd6c7); color: var(--sheet) }
.shade-better { background: light-dark(#c3e6de, #1d4742); color: var(--foreground) }
.shade-same { background: light-dark(#ebe6db, #35322d); color: var(--foreground) }
.shade-worse { background: light-dark(#fae3da, #3f2823); color: light-dark(#7d3320, #f0b9a8) }

/* On a phone the grid takes the sheet's margins too, so that it needn't be dragged sideways. */
@media (max-width: 32rem) {
  .grid > :global(div) { width: auto; max-width: none; margin-inline: -1rem; padding-inline: 2px }
  .grid :global(th), .grid :global(td) { padding: 1px; font-size: 0.8rem; line-height: 1.2 }
  .grid :global(th:first-child) { width: 2.25rem }
}
