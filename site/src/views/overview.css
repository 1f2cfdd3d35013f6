.overview { grid-column: 1 / -1 }

header { display: flex; flex-wrap: wrap; align-items: center; gap: 0.5rem 2rem }

input {
  flex: 1 1 17rem;
  min-width: 0;
  height: auto;
  margin-inline-start: -0.5rem;
  padding: 0.125rem 0.5rem;
  font: 600 1.75rem var(--font-prose);
  background: none;
  box-shadow: none;
}

input:not(:hover, :focus) { border-color: transparent }

dl { display: flex; flex-wrap: wrap; gap: 0.5rem 2rem; margin: 0 }
dl div { display: block }
dt { font-size: 0.75rem; color: var(--muted-foreground) }
dd { margin: 0; font: 600 1.25rem var(--font-prose); color: var(--tone, inherit) }

@media (width < 30rem) {
  dl div:first-child { width: 100% }
}

.invitation {
  margin: 0;
  padding: 2.25rem 1rem;
  border: 1px dashed var(--border);
  border-radius: 0.5rem;
  color: var(--muted-foreground);
  text-align: center;
}

q { font: italic 1.0625rem var(--font-prose); color: var(--foreground) }
