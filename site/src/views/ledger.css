/* At 48rem or less the rows are cards. Just above that, the columns have to close up to fit. */
@media (48rem < width < 62rem) {
  .ledger :global(tr > *) { padding-inline: 0.3rem }
  .ledger :global(thead button) { height: auto; white-space: normal; text-align: inherit }
}

/* The table's ground differs from its panel's, so its edges show. */
@media (width > 48rem) {
  .ledger :global(tr > :first-child) { padding-inline-start: 0.75rem }
  .ledger :global(tr > :last-child) { padding-inline-end: 0.75rem }
}
