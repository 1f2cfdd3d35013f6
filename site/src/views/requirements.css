/* Where there's room, it runs across the page above the statement. */
@media screen and (width >= 64rem) {
  section { grid-area: 2 / 1 / 3 / -1 }
}

header { display: flex; flex-wrap: wrap; align-items: center; gap: 0.5rem 1.25rem }
header h2 { flex: 1 1 auto }

header :global(label) {
  display: flex;
  flex: 0 1 auto;
  align-items: center;
  gap: 0.5rem;
  min-width: 0;
  font-size: 0.8125rem;
  white-space: nowrap;
}

header :global(input) { flex: 1; width: 10rem; min-width: 0 }
header select { flex: 1; width: 15rem; min-width: 0 }
header :global(.refusal) { order: 1; width: 100%; justify-content: end }

@media (width < 48rem) {
  header :global(label) { width: 100% }
  header :global(.refusal) { order: 0; justify-content: start }
}

.cards {
  display: grid;
  grid-template-columns: repeat(auto-fit, minmax(min(19rem, 100%), 1fr));
  gap: 0.625rem 1.5rem;
}

.cards:empty { display: none }

.requirement {
  display: grid;
  align-content: start;
  gap: 0.25rem;
  padding-top: 0.625rem;
  border-top: 1px solid var(--border);
  break-inside: avoid;
}

h3 { margin: 0; font: 1.0625rem / 1.3 var(--font-prose); letter-spacing: 0; text-wrap: wrap }
