.sheet { container-type: inline-size; padding: 1rem 0.5rem; --margin-width: minmax(15rem, 31cqw) }

header {
  display: grid;
  grid-template-columns: 1fr var(--margin-width) 1.75rem;
  column-gap: 0.75rem;
  align-items: end;
  padding: 0 0 0.5rem 2.25rem;
}

/* The sortable list's rows are cards, and here they should read as one page. */
.sheet :global(ul) { gap: 0 }

.sheet :global(li) {
  align-items: start;
  gap: 0;
  padding: 0.5rem 0;
  border: 0;
  background: var(--paper);
}

.sheet :global(li > button) {
  width: 28px;
  min-width: 0;
  margin: 0.25rem 0 0;
  height: 32px;
  padding: 7px 8px;
  color: var(--input);
}

.passage {
  flex: 1;
  min-width: 0;
  display: grid;
  grid-template:
    "text margin remove" auto
    "notes margin ." 1fr
    / minmax(0, 1fr) var(--margin-width) 1.75rem;
  column-gap: 0.75rem;
  align-items: start;
}

.remove { grid-area: remove; margin-top: 0.25rem }
.add { margin: 0.5rem 0 0 1.5rem; color: var(--muted-foreground) }

@media (hover: hover) {
  .passage:not(:hover, :focus-within) .remove { opacity: 0 }
}

@container (width < 40rem) {
  header { grid-template-columns: 1fr 1.75rem; gap: 0.5rem 0 }
  .scale { grid-area: 2 / 1 }

  .passage {
    grid-template: "text remove" "margin ." "notes ." / minmax(0, 1fr) 1.75rem;
    gap: 0.25rem 0;
  }

  .passage :global(.margin) { padding: 0 0 0 0.5rem }
}

@media print {
  .sheet :global(li) { break-inside: avoid }
  .sheet :global(li > button) { visibility: hidden }
}
