.presets {
  display: grid;
  grid-template-columns: repeat(auto-fit, minmax(8.5rem, 1fr));
  gap: 0.75rem;
}

.presets :global(button) { padding: 0.25rem 0.75rem; line-height: 1.2 }
