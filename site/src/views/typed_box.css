.typed-box {
  min-height: 6.75rem;
  padding: 0.9rem 1.1rem;
  border: 2px solid var(--input);
  border-radius: 0.75rem;
  background: var(--background);
  font: 1.5rem/1.55 var(--font-typed);
  white-space: pre-wrap;
  overflow-wrap: anywhere;
  cursor: text;
}

.typed-box:focus { border-color: var(--ring); outline: 2px solid var(--ring); outline-offset: 0 }
.typed-box:focus .typed-text { border-right: 3px solid var(--primary-text) }
.hint { margin-left: 0.5rem; color: var(--muted-foreground); font: 1.25rem var(--font-sans) }
