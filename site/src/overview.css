.chart { display: grid; gap: .75rem; max-width: none; padding: 0; list-style: none }
.chart li { display: grid; grid-template-columns: var(--label-width, 10rem) 1fr 11rem; gap: .25rem 1rem; align-items: center; max-width: none; margin: 0 }
.chart li > span { font-variant-numeric: tabular-nums; text-align: end }
.chart:has(.badge) { --label-width: 12rem }
.bar { display: flex; height: 1.25rem; overflow: hidden; border-radius: 3px }
.bar, i { background: light-dark(#d3e2cf, #35493a); print-color-adjust: exact }
i.overlooked { background: light-dark(#9a3c1c, #d9693d) }
i.miscorrected { background: light-dark(#e0a040, #e8c06a) }
.legend { color: var(--muted-foreground); font-size: .8125rem }
.legend i { display: inline-block; width: .7rem; height: .7rem; margin-inline-end: .35rem; border-radius: 2px }

@media (width <= 40rem) {
  .chart li { grid-template-columns: 1fr auto }
  .bar { grid-area: 2 / 1 / auto / span 2 }
}
