.favoring :global(button) { max-width: 100%; min-height: 4.5rem; gap: 1.25rem; text-align: start }
.favoring :global([aria-checked="true"]) { border-color: var(--primary); background: var(--selected) }

/* Its width is fixed, so that the switch doesn't move under the pointer. */
.state { display: flex; flex: none; align-items: center; gap: 0.5rem; width: 5.25rem }
.state :global(svg) { width: 2.75rem; height: 2.75rem }
