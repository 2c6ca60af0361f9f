.workbench {
  display: grid;
  grid-template-columns: minmax(0, 1fr);
  align-items: start;
  gap: 1.25rem;
}

.tally {
  display: flex;
  flex-wrap: wrap;
  gap: 0.5rem;
  padding: 0;
  list-style: none;
  font-size: 1rem;
}

.tally li {
  padding: 0.2rem 0.7rem;
  border-radius: 1rem;
  background: var(--tint);
  color: var(--ink);
}

.words, .word { display: flex; flex-wrap: wrap; gap: 0.625rem 0.25rem }

@media (min-width: 60rem) {
  .workbench { grid-template-columns: minmax(0, 1fr) 26rem }
}
