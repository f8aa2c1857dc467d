.book { --paper: light-dark(#fffdf7, #1d1a16); min-width: 0; overflow: hidden; border: 1px solid var(--border); border-inline-start: 5px solid var(--primary); border-radius: var(--radius); background: var(--paper) }
.book .ledger { margin-inline: 0; padding-inline: 0; border: 0; border-block: 1px solid var(--border); border-radius: 0 }
.book :global(:is(th, td)) { padding-inline: .5rem }
.book :global(td) { height: auto; padding-block: .45rem }
.book :global(tr) { --row-background: var(--paper) }
.book :global(tr:has([aria-current])) { --row-background: light-dark(#fcedc4, #3b321e) }
/* A mark sits above the link that covers its row, so that its tooltip can show. */
.book :global([data-tip]) { position: relative; z-index: 1 }
.row-link { scroll-margin-block: 6rem }
.carried { display: flex; justify-content: space-between; max-width: none; margin: 0; padding: .6rem .75rem; font-variant-numeric: tabular-nums }
.carried span { font-family: var(--font-heading); font-size: 1rem; font-style: italic }
.inked del { color: var(--muted-foreground); text-decoration-color: var(--destructive) }
.inked ins { display: block; color: var(--destructive); font-weight: 600; text-decoration: none }
.book :global(.wrap) { min-width: 6rem }
/* A correction to a name or a cask mark can be far longer than what it replaces. */
.inked.name ins { white-space: normal; overflow-wrap: anywhere }
