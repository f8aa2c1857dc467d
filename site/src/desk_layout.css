/* Each width at which a ledger's layout changes is here, once, from the narrowest up. ledger_table.stet says which columns are `not-on-phone` and `not-on-tablet`. */

/* On a phone the slip is on top, and `ledger-says` repeats the picked line under it in full. */
.desk { display: grid; grid-template-columns: minmax(0, 1fr); gap: 1.25rem; align-items: start }
aside { --gap: .75rem; order: -1; outline: none }
.desk :global(:is(.not-on-phone, .not-on-tablet)) { display: none }

/* An upright tablet. */
@media (width > 40rem) { .desk :global(.not-on-phone) { display: table-cell } }

/* There's room for every column. */
@media (width > 50rem) { .desk :global(.not-on-tablet) { display: table-cell } }

/* The slip stays beside the ledger, which leaves that a tablet's room again. Change `slip_is_beside` in desk_layout.stet along with this width. */
@media (width > 64rem) {
  .desk { grid-template-columns: minmax(0, 1fr) 19rem }
  aside { order: 0; position: sticky; top: 4rem; max-height: calc(100dvh - 4.5rem); overflow-y: auto; margin: -.25rem; padding: .25rem }
  .desk :global(.not-on-tablet) { display: none }
  /* This can now go above the ledger without moving the slip. */
  .desk :global(.missed-before) { order: -1 }
}

/* Every column fits beside the slip, so the line needn't be repeated. */
@media (width > 70rem) {
  .desk :global(.not-on-tablet) { display: table-cell }
  .desk :global(.ledger-says) { display: none }
}
