.emblem { display: flex; gap: 0.3rem }
.emblem .label-brush { transform: translateY(0.7rem) rotate(-8deg) }
.emblem .label-bounce { transform: translateY(-0.8rem) rotate(9deg) }

.passage { font: clamp(1.4rem, 3.2vw, 2rem)/1.45 var(--font-heading); font-variant-ligatures: none }
.copied { color: var(--muted-foreground) }

mark {
  padding: 0;
  border-radius: 0.15em 0.15em 0 0;
  background: var(--selected);
  box-shadow: 0 4px 0 var(--primary-text);
  color: inherit;
  white-space: pre-wrap;
}

@media (any-pointer: fine), (pointer: none) {
  .touch-only { display: none }
}
