.help { display: grid; gap: 0.75rem; outline: none; scroll-margin: 2rem }
h2, h3, li { margin: 0 }
ul { display: grid; gap: 0.375rem; margin: 0; padding-inline-start: 1.125rem; list-style: disc }
.examples { font: italic 1rem / 1.35 var(--font-prose) }
button { justify-self: end }
