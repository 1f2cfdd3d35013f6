h2 { margin: 0 }
.stack > * { min-width: 0; max-width: 100% }
.stack :global(td:first-child) { white-space: normal }
.link { text-align: start; white-space: normal; overflow-wrap: anywhere }
.ready { white-space: normal }
