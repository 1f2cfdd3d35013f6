.margin {
  grid-area: margin;
  display: grid;
  gap: 0.625rem;
  align-content: start;
  padding-top: 0.5rem;
}

.margin:empty { padding: 0 }

p {
  display: flex;
  flex-wrap: wrap;
  justify-content: space-between;
  column-gap: 0.5rem;
  margin: 0;
  font-size: 0.75rem;
  line-height: 1.35;
  color: var(--muted-foreground);
}

strong { color: var(--foreground) }

.track {
  position: relative;
  height: 8px;
  margin: 3px 0;
  background: linear-gradient(var(--border), var(--border)) center / 100% 2px no-repeat;
}

.track .hole { inset-block: 3px; background: var(--gap-color) }
