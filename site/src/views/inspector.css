.inspector { gap: 0.75rem; padding: 1rem; scroll-margin: 0.5rem }

/* Two lines are always kept, so that the buttons don't move from one press to the next. */
.evidence { min-height: 2lh; color: var(--muted-foreground); font-size: 1rem }
.buttons { display: grid; grid-template-columns: 1fr 1fr; gap: 0.625rem }
.moves { padding-top: 0.75rem; border-top: 1px solid var(--rule) }
.move { padding: 0.5rem; gap: 0.25rem; font-size: 1.0625rem }

.choice {
  flex-direction: column;
  gap: 0;
  min-height: 4.25rem;
  padding: 0.25rem;
  border: 2px solid var(--ink);
  background: var(--tint);
  color: var(--ink);
  line-height: 1.3;
}

.choice[aria-pressed="true"] { background: var(--ink); color: var(--sheet) }
.choice small { color: inherit; font-size: 0.9rem; font-weight: 400 }

@media (min-width: 60rem) {
  .inspector { order: 1 }
}

@media (min-width: 60rem) and (min-height: 40rem) {
  .inspector { position: sticky; top: 0.5rem }
}
