.version { --gap: .5rem; padding: .75rem; border-radius: var(--radius); border-top: 3px solid var(--tone); background: color-mix(in srgb, var(--tone) 6%, transparent) }
.right { --tone: var(--success) }
.wrong { --tone: var(--destructive) }
.suggestions { --gap: .375rem }
.suggestions small { flex-basis: 100% }
