.page { max-width: 76rem; margin: 0 auto; padding: 1rem clamp(0.75rem, 3vw, 2rem) 2rem; outline: none }

.masthead {
  display: flex;
  flex-wrap: wrap;
  align-items: center;
  justify-content: space-between;
  gap: 1rem;
  margin-bottom: 1.75rem;
  padding-bottom: 1rem;
  border-bottom: 1px solid var(--rule);
}

h1 { display: flex; align-items: center; gap: 0.7rem; font-size: 1.5rem }
h1 img { width: 2.25rem }
footer { margin-top: 2rem; font-size: 1rem }
