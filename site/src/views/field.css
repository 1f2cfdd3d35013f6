.field { position: relative; min-width: 0 }

/* The two have to wrap at exactly the same places. */
.backdrop, textarea {
  margin: 0;
  padding: 0.25rem 0.5rem;
  border: 0;
  font: 1.125rem / 1.7 var(--font-prose);
  letter-spacing: normal;
  font-kerning: none;
  font-variant-ligatures: none;
  white-space: pre-wrap;
  overflow-wrap: anywhere;
}

.backdrop { color: transparent; user-select: none }

textarea {
  position: absolute;
  inset: 0;
  width: 100%;
  height: 100%;
  min-height: 0;
  max-height: none;
  overflow: hidden;
  resize: none;
  background: none;
  box-shadow: none;
}

textarea:focus { outline: 1px solid var(--input); outline-offset: 2px }

mark { padding: 0; border-radius: 0; color: inherit; background: none }
.date { border-bottom: 2px solid color-mix(in srgb, var(--primary-text) 55%, transparent) }
.vague { border-bottom: 2px dashed var(--vague-color) }
.asked { background: light-dark(#ffe58f, #5c4a12) }
.detail { border-radius: 3px; background: light-dark(#e8eef7, #2b3442) }
.assertion { border-radius: 3px; background: oklch(from var(--tone) 0.8 0.16 h / 0.28) }
.assertion.is-unchecked { background: color-mix(in srgb, var(--tone) 18%, transparent) }

@media (width < 30rem) {
  .backdrop, textarea { font-size: 1rem; line-height: 1.6 }
}

/* A textarea can't run over onto the next sheet, so the copy is printed in its place. */
@media print {
  textarea { display: none }
  .backdrop { color: inherit; font-size: 1rem; line-height: 1.5 }
}
