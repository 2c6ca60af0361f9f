.fixes { max-width: 40rem }
.fixes :global(table) { width: 100% }

.fixes :global(th), .fixes :global(td) {
  padding: 0.4rem 0.6rem;
  font-size: 1.0625rem;
  white-space: normal;
}

.fixes :global(tr:has(.objection)) { --row-background: var(--destructive-soft) }
.objection { display: block; font-size: 0.95rem }
