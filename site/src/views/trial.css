.trial { border: 2px dashed var(--rule); background: none }
