.band { position: absolute; top: 0; bottom: 0; min-width: 2px; border-radius: 2px }

.bar { position: absolute; inset: 0; --color: oklch(0.52 0.1 var(--hue)) }
.bar.part-time { inset-block: 18% }

.is-study, .is-leave, .is-personal, .is-other_work, .is-unnamed_work {
  --color: var(--not-practice);
}

.core { background: var(--color); box-shadow: -1px 0 var(--paper) }

.reach {
  background: repeating-linear-gradient(120deg, var(--color) 0 1.5px, transparent 1.5px 4px);
}

.years {
  position: relative;
  height: 1.125rem;
  font-size: 0.6875rem;
  color: var(--muted-foreground);
}

.years span {
  position: absolute;
  padding-inline-start: 0.2rem;
  border-inline-start: 1px solid var(--border);
  line-height: 1.125rem;
}
