.recordings { margin-top: 1.5rem }
ol { padding: 0; list-style: none; outline: none }

li {
  display: grid;
  grid-template-columns: minmax(0, 1fr) auto;
  align-items: center;
  gap: 1rem;
  padding-block: 0.75rem;
  border-top: 1px solid var(--rule);
}

b { margin-right: 0.5rem }
.start { overflow: hidden; font-family: var(--font-typed); text-overflow: ellipsis; white-space: pre }

@media print {
  .recordings { display: none }
}
