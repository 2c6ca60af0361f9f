.timeline {
  display: block;
  width: 100%;
  max-height: 7rem;
  border-radius: 0.5rem;
  background: var(--paper);
}

line { stroke: var(--rule) }
rect { fill: var(--ink); opacity: 0.45 }
circle { fill: var(--sheet) }
text { fill: var(--ink); font: 18px var(--font-typed); text-anchor: middle }
.inspected rect { opacity: 1 }
.inspected text { font-weight: 700 }
