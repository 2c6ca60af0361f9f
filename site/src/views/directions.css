.directions { display: grid; gap: 0.5rem; padding-left: 1.5rem }
b { color: var(--primary-text) }
