.slip {
  --rule: light-dark(#cdb98d, #62553a);
  padding: 1rem 1.125rem;
  border: 1px solid var(--rule);
  border-top-style: dashed;
  background: light-dark(#fcf3d9, #2f291c);
  box-shadow: 0 2px 6px #0002;
}

h3 { display: flex; justify-content: space-between; margin: 0; padding-bottom: .5rem; border-bottom: 3px double var(--rule); font-size: 1rem; letter-spacing: .08em; font-variant-caps: small-caps }
h3 span { color: var(--primary-text) }
dl { display: grid; grid-template-columns: auto 1fr; gap: 0; margin: 0 }
dt, dd { margin: 0; padding-block: .45rem .15rem; border-bottom: 1px dotted var(--rule) }
dt { padding-inline-end: .75rem; color: var(--muted-foreground); font-size: .8125rem; font-weight: normal }
dd { font-family: ui-monospace, "Liberation Mono", monospace; text-align: end; overflow-wrap: anywhere }

.ledger-says { max-width: none; padding: .5rem .75rem; border: 1px solid var(--border); border-inline-start: 5px solid var(--primary); border-radius: var(--radius); background: var(--card); overflow-wrap: anywhere }
.ledger-says small { display: block; color: var(--muted-foreground) }
.ledger-says ins { display: block; color: var(--destructive); text-decoration: none }
