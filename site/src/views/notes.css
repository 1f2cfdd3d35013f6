.notes { grid-area: notes; display: grid; gap: 0.25rem; padding-inline: 0.5rem }
.notes .hint { color: var(--vague-color) }

.gap {
  display: flex;
  align-items: center;
  justify-content: space-between;
  gap: 0.5rem;
  margin-top: 0.625rem;
  padding: 0.375rem 0.375rem 0.375rem 0.75rem;
  border: 1px dashed var(--gap-color);
  border-radius: 0.5rem;
  background: color-mix(in srgb, var(--gap-color) 6%, transparent);
}

.gap p { margin: 0; font-size: 0.8125rem }
.gap strong { color: var(--gap-color) }
