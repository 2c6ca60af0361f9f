.page {
  max-width: 76rem;
  margin: 0 auto;
  padding: 1rem clamp(0.75rem, 3vw, 2rem) 2rem;
  outline: none;
}

.masthead {
  display: flex;
  flex-wrap: wrap;
  align-items: center;
  justify-content: space-between;
  gap: 1rem;
  margin-bottom: 1.75rem;
  padding-bottom: 1rem;
  border-bottom: 1px solid var(--rule);
}

.example {
  display: flex;
  flex-wrap: wrap;
  align-items: center;
  justify-content: space-between;
  gap: 0.5rem 1rem;
  margin: -0.75rem 0 1.25rem;
  padding: 0.5rem 0.5rem 0.5rem 1.25rem;
  border-radius: 1rem;
  background: var(--selected);
}

h1 { display: flex; align-items: center; gap: 0.7rem; font-size: 1.5rem }
h1 img { width: 2.25rem }
footer { margin-top: 2rem; font-size: 1rem }

@media (max-width: 32rem) {
  .example { padding: 1rem }
}
