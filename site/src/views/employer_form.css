form { display: grid; grid-template-columns: minmax(0, 1fr); gap: 0.75rem }
h2, h3 { margin: 0 }
h3 { font-size: 0.875rem }

.fields {
  display: grid;
  grid-template-columns: minmax(0, 1fr);
  gap: 0.625rem;
  padding: 0.5rem 0.75rem 0.75rem;
  border: 1px solid var(--border);
  border-radius: 0.5rem;
}

.fields header { display: flex; align-items: center; justify-content: space-between }
.numbers { display: grid; grid-template-columns: repeat(2, minmax(0, 1fr)); gap: 0.75rem; align-items: end }
.wards { display: grid; grid-template-columns: minmax(0, 1fr); gap: 0.25rem }
.options { --gap: 0.375rem 1rem }
