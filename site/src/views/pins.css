.doubt {
  display: grid;
  gap: 0.5rem;
  margin-inline: -0.5rem;
  padding: 0.125rem 0.5rem;
  border-radius: 0.5rem;
}

.asked { padding-block: 0.5rem; background: light-dark(#fcf3dc, #322a1a) }

.doubt > button { display: flex; align-items: center; gap: 0.375rem; padding: 0; text-align: start }
.doubt > button :global(svg) { flex: none; color: var(--vague-color) }
.doubt > button small { margin-inline-start: auto; text-align: end }

q { font: 1.0625rem var(--font-prose) }
small { font-size: 0.75rem; color: var(--muted-foreground) }
.question { margin: 0; font-size: 0.8125rem }

.months { display: grid; grid-template-columns: repeat(6, 1fr); gap: 0.25rem }
.months small { grid-column: 1 / -1 }
.months button { padding-inline: 0; border: 1px solid var(--border) }
.months button:not(:hover) { background: var(--paper) }
