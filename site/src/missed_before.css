.missed-before h2 { display: inline; font-size: 1rem }
.reminders { display: grid; grid-template-columns: repeat(auto-fit, minmax(min(14rem, 100%), 1fr)); gap: 1rem }
.reminder { --gap: .375rem; padding-inline-start: .75rem; border-inline-start: 3px solid var(--border); overflow-wrap: anywhere }
.reminder :global(p) { margin: 0 }
.reminder a { align-self: start }
