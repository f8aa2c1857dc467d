.finding { --gap: .375rem; padding: .875rem 1rem; border-inline-start: 4px solid var(--destructive); overflow-wrap: anywhere }
.finding.caught { border-inline-start-color: var(--success-mark) }
.finding.false_alarm { border-inline-start-color: var(--warning-mark) }
.lesson { color: var(--muted-foreground); font: italic 1rem/1.35 var(--font-heading) }
.finding p { margin: 0 }
.findings { display: grid; grid-template-columns: repeat(auto-fill, minmax(min(20rem, 100%), 1fr)); gap: 1rem }
