.sheet { padding: 1rem 0.75rem }

.passage {
  flex: 1;
  min-width: 0;
  display: grid;
  grid-template-columns: minmax(0, 1fr) 1.75rem;
  align-items: start;
}

.add { margin: 0.5rem 0 0 2rem; color: var(--muted-foreground) }

@media (hover: hover) {
  .passage:not(:hover, :focus-within) .remove { opacity: 0 }
}
