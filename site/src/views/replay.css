header { display: grid; grid-template-columns: minmax(0, 1fr) auto; align-items: start; gap: 1rem }
header p { font-size: 1rem }
.score { color: var(--muted-foreground) }

.tape {
  margin-top: 0.25rem;
  padding: 0.75rem 1rem;
  border-radius: 0.75rem;
  background: var(--paper);
  font: 1.2rem/1.7 var(--font-typed);
  white-space: pre-wrap;
  overflow-wrap: anywhere;
}

.waiting { opacity: 0.2 }
.unplayed { visibility: hidden }

.fates {
  display: grid;
  grid-template-columns: repeat(auto-fit, minmax(13rem, 1fr));
  gap: 0.25rem 1rem;
  margin-top: 0.5rem;
  padding: 0;
  list-style: none;
  font-size: 1rem;
}

.swatch { margin-right: 0.5rem; padding: 0 0.2rem; font-family: var(--font-typed) }
.swatch::before { content: "a" / "" }
.fate-swallowed { background: var(--destructive); color: var(--sheet) }
.fate-left_in { background: light-dark(#ffe08a, #594410); text-decoration: underline 2px }

/* A line across the middle made a c into an e, so the strike is a faint slash behind the letter. */
.fate-removed {
  --slash: light-dark(#5fb3a5, #3f8c81);
  padding-inline: 0.12em;
  background:
    linear-gradient(to top left, transparent 46%, var(--slash) 48% 52%, transparent 54%),
    light-dark(#d5efe9, #1d4742);
  color: var(--foreground);
  font-weight: 700;
  print-color-adjust: exact;
}
