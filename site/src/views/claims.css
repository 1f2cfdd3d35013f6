.claim {
  display: grid;
  gap: 0.25rem;
  padding-top: 0.625rem;
  border-top: 1px solid var(--border);
  break-inside: avoid;
}

header {
  display: flex;
  flex-wrap: wrap;
  justify-content: space-between;
  gap: 0 0.5rem;
  font-size: 0.75rem;
}

.verdict { display: flex; align-items: center; gap: 0.3rem; color: var(--tone) }
.subject { color: var(--muted-foreground) }

.meter {
  position: relative;
  height: 8px;
  margin: 0.25rem 0;
  border-radius: 2px;
  background: var(--muted);
}

.meter div { position: absolute; inset: 0 auto 0 0; border-radius: 2px }
.lowest { background: var(--tone) }

.highest {
  background: repeating-linear-gradient(120deg, var(--tone) 0 1.5px, transparent 1.5px 4px);
}

.meter .needed { inset-block: -4px; border-radius: 0; box-shadow: 2px 0 var(--foreground) }

@media (prefers-reduced-motion: no-preference) {
  .meter div { transition: width 0.3s }
}
