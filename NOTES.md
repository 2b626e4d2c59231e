# Notes

## Open questions
- The spec names no store, language or currency. The program reads English receipts. One that shows
  no currency sign is spoken in dollars, unless `--currency` says otherwise.
- The spec doesn't say how much evidence makes a discount certain. An indented discount is taken to
  belong to the item above, unless something on the receipt disagrees. One that's level with the
  items on both sides, with nothing else to go by, is uncertain.

## Rules that must always hold
1. Every amount on my receipt is used once, or I'm told that it's unexplained.
2. The costs and adjustments that I hear add up to the total to the cent, or I'm told by how much
   they miss it.
3. No price is changed to make things fit. An item costs its printed price, with its own printed
   discounts and deposits.
4. A discount that's uncertain is spoken as uncertain, and isn't hidden in an item's cost.
5. I'm never told that everything adds up when it doesn't.
6. I hear one sentence for each purchase, in the receipt's order, and the problems come last.
