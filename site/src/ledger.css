/* All seven columns fit a phone, with their headings on two lines. */
@media (max-width: 52rem) {
  .ledger :global(:is(th, td)) { height: auto; padding: 0.3rem 0.15rem; font-size: 0.85rem }
  .ledger :global(th) { font-size: 0.65rem; white-space: normal; vertical-align: bottom }
}
