# Receipts in Speaking Order

This command is for a blind shopper who has the text of a store receipt. Speech software reads such
a text as disconnected numbers, so the command turns it into one sentence for each purchase, with
its weight, its discounts and its final cost. It also checks the arithmetic. It ends by saying
"Everything adds up", or else by listing whatever is uncertain, unexplained or wrong.

This page tells you how to run it, gives examples, lists its limits, and says what's proved and
what's only tested.

## How to run it
Build the program once, from the project's top folder. This writes the file tmp/main.

    stet build

Then give it a file that holds a receipt's text.

    tmp/main examples/groceries.txt

The receipt is:

           CORNER GROCERY
    CHEERIOS               4.99
      COUPON               1.00-
      2.14 lb @ 0.58/lb
    BANANAS                1.24
    OAT MILK               3.49
      YOU SAVED 0.50
    BREAD                  2.50
    STORE COUPON           0.75-
    EGGS                   3.20
    SUBTOTAL              13.67
    TAX                    0.40
    TOTAL                 14.17

And this is what's said:

    5 purchases.
    Cheerios: 3 dollars 99 cents, after a coupon of 1 dollar.
    Bananas: 1 dollar 24 cents, for 2.14 pounds at 58 cents per pound.
    Oat milk: 3 dollars 49 cents, with a saving of 50 cents already in the price.
    Bread: 2 dollars 50 cents, or 1 dollar 75 cents if an uncertain discount applies.
    Eggs: 3 dollars 20 cents, or 2 dollars 45 cents if an uncertain discount applies.
    Subtotal: 13 dollars 67 cents.
    Tax: 40 cents.
    Total: 14 dollars 17 cents.
    2 things to check.
    The total is 10 cents more than the lines above add up to.
    Uncertain: a coupon of 75 cents on line 9 may belong to Bread or Eggs. It's taken off the total.

With no file, it reads standard input. A receipt that shows no currency is spoken in dollars, unless
you add `--currency pounds` or `--currency euros`. On a receipt in pounds, "75p" is an amount and
"145.9p/L" is a unit price.

The command exits with 0 once it has spoken, even if the receipt doesn't add up. It exits with 2 if
the input can't be read, and with 3 if the output can't be written.

## More examples

### Counts and voids
The first sentence tells you what should be in your bag. If the receipt prints its own count of the
items, that's checked.

    tmp/main examples/diner.txt

The receipt is:

    2 X BURGER            17.00
    STEAK                 14.20
    VOID STEAK           -14.20
    SOUP  3 @ 1.00         3.00
    VOID SOUP             -1.00
    TOTAL                 19.00
    ITEMS SOLD 4

And this is what's said:

    2 purchases, 4 items, 2 voids.
    Burger: 17 dollars, for 2.
    Voided, Steak: 14 dollars 20 cents, not charged.
    Soup: 2 dollars, for 2 at 1 dollar each, after 1 was voided.
    Total: 19 dollars.
    Everything adds up.

### Repeats and returns
Lines with the same name and the same printed price are repeats. They're joined into one purchase,
in the place of the first. A line that has a weight, a count or a unit price keeps its own sentence.
So does one with no name, a return, and what was voided.

    tmp/main examples/market.txt

The receipt is:

    YOGURT                 0.79
    MILK                   3.49
    YOGURT                 0.79
    RETURN EGGS           -3.00
    TOTAL                  2.07

And this is what's said:

    2 purchases, 3 items, 1 return.
    Yogurt: 1 dollar 58 cents, for 2 at 79 cents each.
    Milk: 3 dollars 49 cents.
    Returned, Eggs: 3 dollars back.
    Total: 2 dollars 7 cents.
    Everything adds up.

### An emailed receipt
A label such as "Item price:" isn't spoken, and a size or a color joins the name. A payment by phone
is heard and checked as a debit card's is.

    tmp/main examples/email.txt

The receipt is:

    SHIRT
    Size: L
    Color: blue
    Item price: $15.00
    Total: $15.00
    APPLE PAY $15.00

And this is what's said:

    1 purchase.
    Shirt, size L, color blue: 15 dollars.
    Total: 15 dollars.
    Payment, Apple pay: 15 dollars.
    Everything adds up.

## Limits
The limits that can hide a mistake come first, then those that raise a false alarm, and then those
that change what you hear. A known fault is a bug that hasn't been fixed yet. The rule in NOTES.md
that it breaks still stands.

### When a wrong receipt can end in "Everything adds up"

#### Known faults that hide a mistake
- A payment that was refunded can pass as paid. "VISA REFUNDED 3.00" below "VISA 3.00" is said to
  repeat the payment, and "AMOUNT REVERSED 3.00" there isn't mentioned.
- What's left on a gift card is heard as a payment if it's printed as "BAL". So "GIFT CARD 4.00" and
  "GIFT CARD BAL 6.00" pass as paying a total of 10.00, and a right receipt with such a line gives a
  false alarm.
- A discount that names its item and has the wrong percentage can pass as the whole order's. With a
  shirt for 20.00 and socks for 10.00, "SOCKS 10% OFF -3.00" is heard as 3 dollars off the order.
- The percentage of a saving that's already in the price is tested against the reduced price. Below
  "SHIRT 15.00", a wrong "YOU SAVED 25% 3.75" passes, and a right "YOU SAVED 25% 5.00" is reported.
- A tax that's charged twice can pass. A total may add "TOTAL TAX 0.80" as well as the
  "STATE TAX 6% 0.60" and "CITY TAX 2% 0.20" that it sums up, or add a tax that's printed as
  "VAT INCLUDED".
- The count in "3X @ 1.00" is dropped, so "SOUP 6.00" above that line passes.
- A package's size is multiplied by a price for each. So a wrong "3 X COKE 2L @ 2.00 4.00" passes,
  and a right "COKE 2L @ 2.00 EA 2.00" is said to come to 4 dollars.

#### Payments
- The same card printed twice is spoken as a repeat, as on a card slip, so a double charge passes.
  So does one on a phone and a card, or on two phones, as when "GOOGLE PAY 3.00" follows
  "APPLE PAY 3.00".
- Only four phone payments are known: APPLE PAY, GOOGLE PAY, SAMSUNG PAY and WALMART PAY. Another,
  such as "AMAZON PAY", is taken to restate the total, and isn't spoken if it equals what's due.
- A payment that says "VISA NOT APPROVED" counts as paid.

#### Discounts
- A unit price may be the one after a coupon, so an overcharge that equals the item's coupon passes.
- A discount or a regular price that's level with the purchases is heard as one of them if the total
  adds it, since "COUPON BOOK 5.00" may be a product. So is an indented "SALE PRICE 15.00".
- The percentage on a line that only sums up savings, such as "YOU SAVED 28% 3.04", isn't checked,
  since stores round it. Its amount is.

#### Prices and counts
- A multiplication isn't checked across scales, as in "1 kg @ 4.00/lb", or on a discount's line, as
  in "COUPON 2 @ 0.50". Nor is a unit price with no count, as in "@ 2.00 EA". All are read out.
- The printed count passes if it fits any one way of counting, so it can miss an item. It isn't
  checked when there's a return, or if its number is on another line.
- Only dollars, pounds and euros are told apart. Other currencies, as in "₹5.00" or "5.00 CAD", are
  spoken as the receipt's.

#### Taxes, fees and tips
- A tax, fee or tip that's smaller than its percentage gives passes, since not everything is taxed,
  unless its line shows the amount that was taxed. One with two percentages isn't checked. If the
  total works without a tax, that's said to be already included, up to the size of all the charges.

### Known faults that garble a purchase
- A purchase vanishes if its price is on a line of its own with the flag G or L. "MILK" with
  "3.00 G" below it isn't mentioned, the next purchase may be said to weigh 3 grams, and the total
  is reported as wrong.
- A purchase also vanishes if a weight such as "2.00 POUNDS" has its unit price on the next line,
  and a labeled price such as "Price: 3.00" follows. Its amounts are then unexplained.
- A price of one with its multiplication below is counted twice, if the next amount equals the
  product. "SOUP 1.00", then "3 @ 1.00 3.00", and then "TOTAL 3.00" are heard as two purchases, and
  the total is called 1 dollar short.
- A flag after a name that ends in a number or a percent sign is spoken, and keeps repeats apart.
  "MILK 2% F 3.00" and "MILK 2% N 3.00" are two purchases, and "EGGS 12 G 2.00" is heard as
  "Eggs 12 grams".

### When a right receipt can raise a false alarm
- A product that's indented under another and reads like a discount, such as "PROMO MUG", gives a
  false alarm.
- A count below a coupon may give a false alarm.
- A pack's size in LTR is taken for a unit price, so "COLA 12 x 0.33LTR 4.99" gives a false alarm.
- A unit price in euros with three digits after its mark has no thousands, so "2 @ €1,200" gives a
  false alarm. With no sign, as in "1.200 EUR", such a figure isn't an amount.
- A tip that's added after the card was charged is unexplained, and so is a total that includes it.

### When a name can be misheard
- A line that holds only one capital letter, or only NF, FC, FT, TF, KF or PC, is a tax flag when
  it's between a name and its price, and isn't spoken. Each but PC may share its line with a code or
  the price. Any other two letters, such as OJ or TV, are a name, and so is a flag with no name
  waiting for a price above it. So an item called "FT" loses its name to any text right above it,
  such as a heading, or a flag printed after the price before.
- Text, a weight, a price and more text could be an item and the next heading, or a heading and an
  item whose name is below its price. The first text gets the price, unless the receipt shows
  otherwise: a blank line or a rule parts it from the weight, or the other weights have their names
  below.
- Any other text between a name and its price, such as "Sold by Acme" or "Style: Slim", takes the
  name's place. A size or a color that's printed below the price isn't spoken, and one has to be on
  the same line as its label. "Size: 10.50" is taken for a price.
- A coupon that shortens its item's name, as "CHRIOS COUPON" does, goes by the layout alone. So it
  may be given to another item.
- Two products that are printed with one name and price are joined, even if their codes differ.

### When a count can be misheard
- A bare number, as in "2 BURGER", stays in the name if it's the only purchase, if any other has no
  number, even a fee, or if the numbers run 1, 2, 3. And if every name begins with a number, as
  "12 GRAIN BREAD" does, those are taken for counts. "QTY 3" below the price isn't a count.
- "8 X 10 FRAME" is heard as eight of "10 frame". A count after a name, as in "COLA X2", stays in
  the name, and is one item.
- Fees and deposits are known by their words, so "TRI TIP" and "DEP HAIR GEL" are no items.

### When an amount or a total can be misread
- A price with a space in it is misread. "EGGS 3 .00" is heard as "Eggs 3" for 0 dollars, which only
  the total shows to be wrong.
- A space between thousands is only read with a decimal comma. "TOTAL 1 299.00" is taken for 299,
  and "TOTAL €1 200" for 1, and their lines are read out. A price or a subtotal like them isn't.
- With no unit beside it, "PRICE €1.650" is taken for 1650 euros, and not for a unit price.
- A total above the items is only known by a register's usual words, such as "ORDER TOTAL" or
  "AMOUNT DUE", or by a first word of "TOTAL", and only if nothing that could be an item comes
  before it.

### When a void or a return can be misread
- A voided coupon or deposit isn't undone by itself. It's a void that matches no purchase, and the
  coupon or the total may be reported as well. So is a void that leaves out its purchase's coupon,
  or allows for one that's uncertain.
- A void only takes one off a count that has a printed unit price, and only one at a time. So
  "VOID COLA 2.50" under "3 X COLA 7.50" is a thing to check. So is one void for several repeats.
- Any priced line among the items that says VOID or CANCEL is a void, even "NOISE CANCEL EARBUDS".
  "CORRECTION" isn't one, and below the last subtotal, nothing is a void or a return.
- A return with no minus is spoken as a purchase, and the total is then reported as wrong.
- A line with only "RETURN" makes a return of just the next. With no such word, a return is taken
  for a discount if anything was bought, even a restocking fee.
- "BOTTLE RETURN -0.50" names no product, so it isn't a return, and comes off the order.
- A return takes no discount or deposit, so one that's printed below it may go to the purchase
  above. A unit price with a minus below a return, as in "2 @ -4.00", is unexplained.

## What's proved
These hold for every receipt, as the program has read it. The reading is only tested: finding the
amounts, names, weights, counts and percentages, and judging what each line is. So a line that's
misread can get past these checks, as the known faults show. src/rules.stet has the definitions.

You hear "Everything adds up" last if all of these are so, and only then. They go by the purchases
before repeats are joined, so joining can't change whether you hear it.
- There's a total, and the item costs and adjustments, less voids and returns, equal it to the cent.
- The subtotal equals the lines above it, or their full prices if it comes before the discounts.
- If any line is taken for a payment, the payments less the change equal the total, with any tip
  paid after it. Their signs are ignored. A payment, change or cash back that seems to be printed
  twice counts once.
- Each purchase's weight or count, times its unit price, is less than a cent from its printed price,
  its price before savings, or its final cost. That includes converting ounces and pounds, grams and
  kilograms, and milliliters and liters. Other mixtures of units aren't checked, and nor is a unit
  price with no weight or count. A return's minus is ignored.
- An amount that isn't spoken because it restates others, such as a second total, equals them. A
  balance may equal what's still owed, or the whole total, even after it's paid.
- An amount that's shown as taxed gives its tax, and is no more than the rest of the charges. A
  deposit's unit price gives the deposit.
- Any other tax, fee or tip with one percentage is at most that share of all the other charges, plus
  a cent for each purchase. Those charges are before discounts, and include other taxes, fees and
  tips, so one that's too large can still pass. This isn't checked if the total is below zero.
- If the receipt prints a count of its items, and there's no return, that equals the items or the
  purchases, with or without the fees and deposits.
- No amount is unexplained, no discount, void or weight is uncertain, and no figure was found
  unreadable or in doubt.

Also:
- Once an amount is found, it's never dropped or changed, and it has one use or is unexplained.
- The exact difference is worked out for a wrong total, subtotal or payment, and there's none for a
  right one.
- A purchase that fails the multiplication above gets a sentence, and if all pass, none does.
- A discount that's judged uncertain is in no item's cost, and gets a sentence that begins
  "Uncertain".
- A void that's matched to a purchase changes that one and no other. It takes just its own amount
  off the cost so far, never below zero. The purchase counts as voided only when nothing is left,
  and always then.
- Purchases with the same printed price and the same name, capitals aside, are joined, and no others
  are. One stays apart if it's unnamed, voided or returned, or has a weight, a unit price or a count
  other than 1. Joining loses no purchase, and uses none twice. Their sentence is only tested.

Two rules are checked on every call instead: no amount gets a second use, and a matched void equals
the cost so far or the unit price of an earlier purchase that isn't yet voided. It isn't proved that
the program can't stop with an internal error, or that each problem's sentence reaches the output.

## What's only tested
All of the reading is only tested, mostly on generated receipts. It's a matter of judgment, and an
unusual receipt can mislead it. The tests cover these jobs:
- Finding the amounts. Tests plant amounts in many spellings and expect just those, and change each
  amount of a jumbled receipt and expect to hear the change.
- Deciding what each line is, and which purchase has each name, weight, count and discount. That
  includes whether a discount is uncertain or already in a price, and whether its percentage fits.
- Hearing the same with another spelling, such as pence, marked thousands, a label, a flag, a tax on
  two lines, a total at the top or a payment by phone.
- Telling which taxes, fees, tips, payments and savings count, and which only restate others.
- Finding the counts, voids and returns, and the purchase that each void undoes. A plain model of a
  register rings them up, and every sentence is compared with it.
- Keeping the number of items and their cost when repeats are joined, and making the first sentence
  agree with the rest.
- Wording and ordering the sentences, and the figures in them. Tests add them up as a listener
  would, and compare them with generated shopping trips, both right and wrongly charged.

Two things are only tried on a few examples: the deposits, regular prices and uncertain discounts of
repeats, and what a void takes out of the savings, the taxed amount and a subtotal of full prices.

The test receipts were written by hand in the styles of real stores. None is a real scan.

## Working on the program
NOTES.md has the rules that the program must keep, and AGENTS.md has a map of the code. These two
commands check the proofs and run the tests.

    stet prove --thorough
    stet test --thorough --scripts
