@import "stet/look";

@palette { color: #0f6b66; gray: warm }

:root {
  --font-prose: Charter, "Iowan Old Style", "Sitka Text", Cambria, Georgia, "Liberation Serif", serif;
  --desk: light-dark(#f5f2ea, #151413);
  --paper: light-dark(#fffefb, #1f1e1c);
}

body { background: var(--desk) }

.page { max-width: 88rem; margin: 0 auto; padding: 0 clamp(0.5rem, 2vw, 1.5rem) 3rem }

.panel { background: var(--paper); border: 1px solid var(--border); border-radius: 0.75rem }
