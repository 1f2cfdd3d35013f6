.experience { --background: var(--paper); --card: var(--paper) }
.experience :global(table) { font-size: 0.8125rem }
.experience :global(td), .experience :global(th) { height: auto; padding: 0.375rem 0.25rem }
.experience :global(td:first-child) { white-space: normal }
