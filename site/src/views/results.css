.result { display: flex; align-items: center; gap: 0.3rem; font-size: 0.75rem; color: var(--tone) }
