.toolbar {
  display: flex;
  flex-wrap: wrap;
  align-items: center;
  gap: 0.25rem 1rem;
  padding: 0.75rem 0;
}

h1 {
  display: flex;
  align-items: center;
  gap: 0.5rem;
  margin: 0;
  font: 600 1.25rem var(--font-prose);
}

h1 em { font-weight: 400 }
h1 em, h1 :global(svg) { color: var(--primary-text) }

.tools { display: flex; gap: 0.125rem; margin-inline-start: auto }

p { margin: 0; font-size: 0.8125rem; color: var(--muted-foreground) }

@media (width < 76rem) {
  p { display: none }
}
