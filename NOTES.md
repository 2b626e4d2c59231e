# Notes

## Rules that must always hold
1. Every amount on my receipt, pence included, is used once, or I'm told that it's unexplained.
2. The costs and adjustments that I hear add up to the total to the cent, or I'm told by how much
   they miss it.
3. No price is changed to make things fit. An item costs its printed price, with its own printed
   discounts and deposits, less what was voided. A void undoes one purchase at most, and only for
   exactly what was charged.
4. A discount that's uncertain is spoken as uncertain, and isn't hidden in an item's cost.
5. I'm never told that everything adds up when it doesn't. That includes when a discount's
   percentage doesn't fit, when a tax, fee or tip is too large for its percentage, when the printed
   count doesn't fit, and when the total adds a discount that's indented under a purchase.
6. I hear one sentence for each purchase, voided purchase and return, in the receipt's order. The
   first sentence agrees with those that follow, and the problems come last. Repeats are one
   purchase, in the place of the first, and joining them never changes the number of items, or
   whether I'm told that everything adds up.
7. When a name comes first, and its price follows with only its code, its flag or its weight or
   count between, I hear that price under that name.
8. I hear the same with a label or another spelling, as these notes and README.md give them, as with
   the plain one. A tax reads the same whether its amount is on its line or alone on the next, a
   unit price the same in pence as in pounds, and a total the same above the items as below them. A
   payment by phone is heard and checked just as a debit card's is.

## Other rules
These are the rules that neither SPEC.md nor README.md gives.

### Text and amounts
- Receipts are read as English. Text that isn't UTF-8 is refused. So is an amount with more than
  twelve digits before its decimal mark, or amounts that together exceed ten trillion.
- An amount is a number with two decimal places or a currency sign, or a unit price. A weight, a
  size, a percentage or a date isn't one.
- Thousands may be marked by commas, points or apostrophes. A space marks them too, all through a
  receipt whose total, subtotal or cash is printed like "1 299,00", with a decimal comma.
- "€1,200", "€1.200", "1.200 €" and "1,200$" are 1200, unless they're a unit price. They're one
  after an "@", a quantity and its "x", or a label such as "PRICE/L" or "UNIT PRICE", before a slash
  or "per", or in a column that multiplies out. "€0.650" is never thousands.
- A total with one to three digits, one space, and then an amount with three digits before its
  decimal point, as in "TOTAL 1 299.00", is that amount. Its line is also read out as an unexplained
  figure. So is that of "TOTAL €1 200", which is taken for 1 euro, or of "TOTAL 1 200€".
- On a receipt in pounds, one or two digits followed directly by a small p are an amount too, and
  "75p" is read just as £0.75 would be. "1080p", "75P" and "2pt" aren't. Pence alone don't show that
  a receipt is in pounds.
- A unit price in pence may have three digits and one decimal place, if a slash or "per" and a unit
  follow, as in "145.9p/L" and "120p per 100g". Otherwise "120p" is part of a name, even in
  "120p each" or "2 @ 120p". One space may come before its p, as in "145.9 p/L". "145.9ppl" is
  "145.9p/L", in small letters or capitals. With just one or two digits, as in "4ppl", it's only
  that if its line has liters.
- An amount in another currency than the receipt's is unexplained. A sign shows its currency, and so
  does USD, GBP or EUR at most one space away. A code between two figures goes with the nearer, or
  else the first.
- A figure with a currency sign that can't be read as an amount, such as "$1.23456", "¥500" or
  "5 €", is unexplained, and its line is read out.

### Names, codes and flags
- Item codes and tax flags aren't spoken, and abbreviations in names aren't expanded, except units.
  After a fraction below one, a unit is singular, as in "Milk 1/2 gallon".
- Blank lines don't stop a line from being a flag, and a name may have several flags. One capital in
  angle brackets after a name, as in "2X4 STUD <A>", is a flag.
- Below a name that's waiting for its price, "Price", "Item price" or "Your price" and an amount
  read as the amount alone would. The amount may be on the next line, and a code, a count or a size
  may come before the label. The USD of "USD 20.00" isn't a name.
- Between a name and its price, a line that begins "Size:", "Color:" or "Colour:" joins the name
  after a comma, without its colon, as in "Shirt, size M". The price may be on that line.
- A code's label isn't a name. With no name waiting, "ITEM 554433 20.00" is an unnamed item, as
  "554433 20.00" is, and like that, it may take a name that's printed below it. The other labels are
  SKU, UPC, EAN, PLU and CODE. "ITEM NO." or "ITEM NUMBER" before a number reads as "ITEM" does,
  wherever it stands.

### Weights and unit prices
- The units are ea, each, pc, pcs, oz, lb, lbs, g, kg, kgs, ml, L, ltr and gal, in small letters or
  capitals. "Litre", "litres", "liter" and "liters" are the same unit as L, but unlike a lone L
  after an amount, they're never taken for a tax flag. A weight may be in POUNDS, though
  "5.00 POUNDS" is an amount unless a unit price follows. The other units may be spelled out with a
  price per weight, as in "10 GALLONS @ 3.499 PER GALLON".
- A weight may be a fraction, as in "1 1/2 lb". "1 lb 8 oz" is spoken as 24 ounces. It may follow
  its unit price after an "x", as in "1.50/lb x 2.00 lb". "NET" or "(NET)" may follow a weight, and
  a currency's code may come before a unit price.
- On a receipt in dollars, a capital G is a gallon, in the quantity and the unit price, when the
  price per G or per GAL has three decimal places. Beside another unit, as in "0.5 KG @ 0.020/G",
  it's a gram, and so it is in an item's name.
- A weight or a count between a name and its price is that purchase's, even if it multiplies out
  wrong. With no unit price or unit of weight, it's only spoken if it's like "QTY 3" or
  "Quantity: 3", and isn't 1.
- For any other, multiplication outranks layout. A tie goes by blank lines and headings, then by
  which way the receipt's other lines went, and then by indentation.
- "QTY 3" is the count for a unit price that follows it, on its line or the next. If they're on two
  lines, they're quoted together, as a tax's are.
- A number of one or two digits at either end of a name, as in "3 TEA @ 1.00", may be a count even
  if it isn't known for one. The unit price is then unexplained unless the price is that of so many,
  or of one.

### Discounts and deposits
- An indented discount belongs to the item above, unless something on the receipt disagrees. One
  that's level with the items on both sides, with nothing else to go by, is uncertain.
- A discount that gives an item's code or name goes with that item, wherever it's printed. But one
  that's beside a longer name with all those words, as "MILK COUPON" may be beside "OAT MILK", goes
  with that.
- A discount that's more than its item costs, or whose percentage doesn't fit, is uncertain. So is
  one after the last item, unless it's indented or something else ties it to an item. Being the only
  purchase does, except for a line such as "SHIRT -20.00", which may be a return.
- A discount below the subtotal that names no item is for the whole order, and so is a refund that
  isn't a return.
- A percentage is a number with a % sign. One in a product's name, as in "RETURN 2% MILK", isn't a
  discount's. The percentage of a discount for the whole order fits if the amount is less than a
  cent from that share of the printed subtotal, or of what the lines above the discount come to.
  That of a saving beside a regular price is tested against the regular price, or what other savings
  left of it.
- If the sums only work without a line that says "savings", it's already in the price. If they only
  work without a coupon or any other discount, that's uncertain, since the store may have missed it,
  unless it's below the items and equals a sum of the discounts above.
- When the subtotal already allows for discounts above it, one between it and the total is only
  their sum if its line says "total", "saved", "savings", "coupons" or "discounts". Otherwise it's
  uncertain. "YOU SAVE 0.40" there is unexplained if the total leaves it out and it isn't their sum.
- A line that's indented under a purchase, and reads as a discount, a coupon, a saving or a regular
  price, is never a purchase. It's indented if it starts to the right of any purchase above it, back
  to the first under a heading. "REGULAR FRIES" isn't a regular price, but "MILK WAS" is.
- An indented deposit is part of the cost of the item above. Any other indented line with a price of
  its own, such as an extra topping, is a purchase.

### Sums
- An amount that only restates others, such as a second total or "TO PAY", is checked and isn't
  spoken again. If it doesn't equal them, it's unexplained. A balance allows for every payment above
  it.
- A total above all the items restates the one below them, if there is one. Otherwise it's read
  right before the payments, or last, with line numbers as printed. Any sums and payments that are
  printed with it go along. A balance below the payments isn't another total.
- With the total at the top, a line such as "GIFT CARD" that ends the bill is a payment if it
  follows a subtotal, a tax or a fee and has no minus, or if the total is then paid exactly.
- If two ways of counting would each make the sums work, neither is chosen, and the gap is reported.
  If one of them only leaves out voids or returns, no discount is made uncertain.
- A named item in the price column isn't left out to make the sums work, unless its name reads like
  a total, a discount or a regular price.

### Taxes, fees and tips
- A tax line and an amount that's alone on the next line are one line, if the tax line has no
  amount, or its only one comes right after "on", or right before "@" and a percentage. They're
  quoted together, under the first one's line number. Later lines keep their own numbers. The amount
  may have a flag on either side, and may come after blank lines or flags, but not a rule.
- A tax only restates another if their names and percentages don't disagree. "TAX" may be
  "STATE TAX" again, but "CITY TAX" isn't. "TOTAL TAX" is unexplained unless it's the sum of the
  others.
- The amount that was taxed, as in "TAX 8% ON 12.00", is unexplained unless it gives the tax, and is
  no more than everything else that was charged, or on a refund, taken off.
- A tax, fee or tip that's too large for its percentage, as README.md defines that, is spoken and
  counted, and is also a thing to check, with the share rounded to the nearest cent. An included tax
  with no percentage is unexplained if it's more than everything charged. Neither rule applies when
  the total is below zero, or the line shows the amount that was taxed.
- Everything charged means the prices, deposits, added taxes, fees and tips, even below the total.
  It leaves out what was voided, and a saving that's already in a price.
- A line that's spoken as a purchase is checked as a fee if it says "fee", "surcharge" or
  "gratuity", ends in a word such as "tip" or "charge", or is as bare as "SERVICE 10%". Below the
  subtotal, so is any line with a percentage that's added, even "MILK 2%".

### Payments
- A payment only restates another if both could be by the same means. "DEBIT" could be Visa, but
  cash or a Mastercard couldn't. One that's declined, voided, reversed or refunded is unexplained,
  except for a refund on a receipt whose total is below zero. Unless the total is below zero, a
  payment with a minus that would restate one without is unexplained, even if the bill isn't yet
  paid in full.
- Cash back and change of the same amount count once, if the payments then equal the total. Only the
  first is spoken.

### Counts
- A number from 1 to 99 before a name is its count if "X", "×" or "QTY" follows. A bare number is
  one if there are several purchases, all begin with such a number, and those don't just run 1, 2,
  3, alone or with the other priced lines. Voided purchases take part in that test, and returns only
  if nothing was bought. The numbers of "2% MILK", "7UP", "2X4 STUD" and "2 LB SUGAR" aren't counts.
- A count leaves the name, and is spoken unless it's 1. With a unit price, even 1 is spoken and
  multiplied, as "2 @ 8.50" is. It isn't multiplied by a price per weight, and a second amount with
  no "@" or "each" is only its unit price if it multiplies out.
- A purchase's own weight or "3 @" outranks its count, and "QTY 3" outranks a number before the
  name. A number above 1 then stays in the name, unless it's the same count.
- The first sentence counts the purchases, items, voids and returns. It leaves out the items if they
  equal the purchases, and voids or returns if there are none. A purchase is as many items as its
  count, or else one. A fee or a deposit is none. Voided purchases and returns are neither purchases
  nor items, and each void that undid something counts once.
- The printed count is the first line below the last item with no amount, one whole number, ITEM or
  ITEMS, and no other words but TOTAL, NUMBER, NO, OF, SOLD, COUNT, IN and TRANSACTION. A line whose
  only word is ITEM, with its number after it, is passed over. A count that doesn't fit is the last
  thing to check.
- The fees and deposits that the printed count may include are all that stand above the subtotal,
  even in an item's cost. Among the items, each may be counted once or by its own count.

### Repeats
- Repeats are joined wherever they stand, by their spoken names, and are worded as a count with a
  unit price. A count of 1 isn't spoken, so "1 LAGER" is joined. So are fees and deposits that are
  spoken as purchases, and the repeats that a void leaves.
- The joined purchase has the costs and deposits of them all, and each of their discounts in the
  receipt's order. An uncertain discount that may belong to several of them counts once, and names
  each one's line.
- The regular price of joined repeats is the sum of those that were printed. If only some have one,
  it's "regularly 99 cents for 1 of them".

### Voids and returns
- A priced line among the items is a void if it says VOID, VOIDED, CANCEL, CANCELED or CANCELLED, or
  is right below such a line with no price or name. ITEM, ENTRY and LAST aren't names. A blank line
  or a rule parts the two. A void or a return that has a subtotal below it is among the items.
- A void undoes the nearest earlier purchase, not yet voided, that costs that much with its
  discounts and deposits, and has the void's name, if any. Failing that, a void of a printed unit
  price takes one off a count. Failing both, a longer name with all the void's words will do.
- A count that took several voids to undo is heard at all that they took off, and with how many they
  were, as in "Voided, Soup: 2 dollars, not charged, in 2 voids."
- Any other void is unexplained if it has no minus. With one, it's uncertain, and comes off the
  total.
- What was voided counts toward no sum, saving or tax below the void, even if the total forgot it.
  Its multiplication is still checked. A unit price that's printed again with the void isn't spoken.
- A discount below a void is uncertain if its item cost just that much without it, and the void
  would otherwise match nothing.
- A named line among the items, with a minus, is a return if it says RETURN, RETURNED or REFUND, or
  is right below a line with only that word. So is one with no word for a discount, when nothing was
  bought. A register's own words, as in "DEPOSIT REFUND", aren't a name, but a gift card is one.
- A return comes off the total, and off a subtotal of full prices. It takes and multiplies a weight
  or a count as a purchase does, but takes no discount.
