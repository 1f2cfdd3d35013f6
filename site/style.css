@import "stet/look";

@palette { color: #0f6b66; gray: warm }

:root {
  --font-prose: Charter, "Iowan Old Style", "Sitka Text", Cambria, Georgia, "Liberation Serif", serif;
  --desk: light-dark(#f5f2ea, #151413);
  --paper: light-dark(#fffefb, #1f1e1c);
  --background: var(--paper);
  --gap-color: light-dark(#c8372d, #ff8577);
  --vague-color: light-dark(#96590a, #f0b654);
  --good-color: light-dark(#23733f, #74cf92);
  --not-practice: light-dark(#7d766a, #78726a);
}

html, body { background: var(--desk) }

.page { max-width: 88rem; margin: 0 auto; padding: 0 clamp(0.5rem, 2vw, 1.5rem) 3rem }

.panel { background: var(--paper); border: 1px solid var(--border); border-radius: 0.75rem }

.panel h2 { margin: 0; font: 600 1.0625rem var(--font-prose); letter-spacing: 0 }

.panel h2 small {
  margin-inline-start: 0.625rem;
  font: 0.8125rem var(--font-sans);
  color: var(--muted-foreground);
}

.note {
  display: flex;
  gap: 0.5rem;
  margin: 0;
  font-size: 0.8125rem;
  color: var(--muted-foreground);
}

.refusal { color: var(--gap-color) }
.refusal:empty { display: none }

.note > svg { flex: none; margin-top: 0.15em }

.padded { display: grid; grid-template-columns: minmax(0, 1fr); gap: 0.625rem; padding: 1rem }

dialog.roomy { width: min(36rem, 100vw - 1rem); max-width: none }

button.quote {
  padding: 0;
  font: 1.0625rem / 1.3 var(--font-prose);
  text-align: start;
  overflow-wrap: anywhere;
}

.is-supported { --tone: var(--good-color) }
.is-undecided { --tone: var(--vague-color) }
.is-unsupported { --tone: var(--gap-color) }
.is-unchecked { --tone: var(--muted-foreground) }

@media screen {
  .print-only { display: none }
}

@media print {
  :root { --desk: white; --paper: white; print-color-adjust: exact }
  .page { padding: 0 }
  .padded { break-inside: avoid }
  .screen-only { display: none !important }
}
