.choices { display: grid; grid-template-columns: minmax(0, 1fr); gap: 0.375rem }
.choices :global(label) { grid-template-columns: 8.75rem minmax(0, 1fr); align-items: center; font-size: 0.8125rem }
.choices :global(:is(input, select)) { min-width: 0 }

.requirement {
  display: grid;
  gap: 0.25rem;
  padding-top: 0.625rem;
  border-top: 1px solid var(--border);
  break-inside: avoid;
}

.result { display: flex; align-items: center; gap: 0.3rem; font-size: 0.75rem; color: var(--tone) }

h3 { margin: 0; font: 1.0625rem / 1.3 var(--font-prose); letter-spacing: 0 }
