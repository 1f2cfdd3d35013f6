.ribbon {
  position: relative;
  height: calc(var(--lanes) * 30px + 10px);
  border-bottom: 1px solid var(--border);
}

.segment {
  position: absolute;
  inset: calc(var(--lane) * 30px + 6px) 0 auto;
  height: 28px;
  pointer-events: none;
}

.handle { container-type: inline-size }

button {
  display: block;
  width: 100%;
  min-width: 0;
  height: 100%;
  min-height: 0;
  padding: 0;
  overflow: hidden;
  background: none;
  color: inherit;
  font-size: 0.6875rem;
  font-weight: 600;
  text-align: center;
  pointer-events: auto;
}

button span {
  display: block;
  padding-inline: clamp(0px, 15cqw - 8px, 6px);
  overflow: hidden;
  color: white;
  text-overflow: ellipsis;
  white-space: nowrap;
}

@container (width < 2.75rem) {
  button span { display: none }
}

.doubled { background: color-mix(in srgb, var(--foreground) 13%, transparent) }
.doubtful { background: light-dark(#fbe6b4, #4d3c16) }

.unexplained {
  border: 1px dashed var(--gap-color);
  background: color-mix(in srgb, var(--gap-color) 13%, transparent);
  color: var(--gap-color);
}

.legend {
  display: flex;
  flex-wrap: wrap;
  gap: 0.125rem 1.25rem;
  margin: 0;
  padding: 0;
  font-size: 0.75rem;
}

.legend li {
  display: flex;
  align-items: center;
  gap: 0.375rem;
  margin: 0;
  color: var(--muted-foreground);
}

.legend i { width: 1rem; height: 0.625rem; border-radius: 2px }
.sure { background: linear-gradient(90deg, oklch(0.52 0.1 195) 50%, oklch(0.52 0.1 305) 0) }
.rest { background: var(--not-practice) }

.possible {
  background: repeating-linear-gradient(120deg, currentColor 0 1.5px, transparent 1.5px 4px);
}
