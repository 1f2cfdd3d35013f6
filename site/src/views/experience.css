.experience :global(table) { font-size: 0.8125rem }
.experience :global(td) { height: auto; padding-block: 0.375rem }
.experience :global(td:first-child) { white-space: normal }
