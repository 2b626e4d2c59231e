# Receipts in Speaking Order

A command that turns the text of a store receipt into one sentence for each purchase, for a screen
reader or other speech software. Anything uncertain, unexplained or wrong comes last.

    stet build
    tmp/main examples/groceries.txt

That receipt is:

           CORNER GROCERY
    CHEERIOS               4.99
      COUPON               1.00-
      2.14 lb @ 0.58/lb
    BANANAS                1.24
    OAT MILK               3.49
      YOU SAVED 0.50
    BREAD                  2.50
    STORE COUPON           0.75-
    EGGS                   3.20
    SUBTOTAL              13.67
    TAX                    0.40
    TOTAL                 14.17

And this is what's said:

    5 purchases.
    Cheerios: 3 dollars 99 cents, after a coupon of 1 dollar.
    Bananas: 1 dollar 24 cents, for 2.14 pounds at 58 cents per pound.
    Oat milk: 3 dollars 49 cents, with a saving of 50 cents already in the price.
    Bread: 2 dollars 50 cents, or 1 dollar 75 cents if an uncertain discount applies.
    Eggs: 3 dollars 20 cents, or 2 dollars 45 cents if an uncertain discount applies.
    Subtotal: 13 dollars 67 cents.
    Tax: 40 cents.
    Total: 14 dollars 17 cents.
    2 things to check.
    The total is 10 cents more than the lines above add up to.
    Uncertain: a coupon of 75 cents on line 9 may belong to Bread or Eggs. It's taken off the total.

With no file, it reads standard input. For a receipt with no currency signs, add `--currency pounds`
or `--currency euros`. On a receipt in pounds, "75p" is an amount and "145.9p/L" is a unit price.
It exits with 0 once it has spoken, even if the receipt doesn't add up, with 2 if the input can't be
read, and with 3 if the output can't be written.

## Limits
- A line that holds only one capital letter, or only NF, FC, FT, TF, KF or PC, is a tax flag when
  it's between a name and its price, and isn't spoken. Any other two letters, such as OJ or TV, are
  a name, and so is a flag with no name waiting for a price above it. So an item called "PC" loses
  its name to any text right above it, such as a heading, or a flag printed after the price before.
- Text, a weight, a price and more text could be an item and the next heading, or a heading and an
  item whose name is below its price. The first text gets the price, unless the receipt shows
  otherwise: a blank line or a rule parts it from the weight, or the other weights have their names
  below.
- The percentage on a line that only sums up savings, such as "YOU SAVED 28%  3.04", isn't checked,
  since stores round it. Its amount is.

## What's proved
These hold for every receipt, about the accounts that the sentences are made from.
- Each amount that was found is filed exactly once, with its value unchanged. One that's given no
  use is reported as unexplained.
- The item costs and adjustments equal the total to the cent, or the exact difference is reported.
- A discount that's judged uncertain is in no item's cost, and is reported.
- If any of those is reported, the list of things to check isn't empty.
- The test of a multiplication accepts just the prices that are less than a cent from the product.

That no amount is given a second use is checked on every call.

## What's only tested
- Finding the amounts in the text, passing them from stage to stage, and converting units.
  Generated receipts must read the same with "50p" as with "£0.50", with "145.9p/L" as with
  "£1.459/L", and with "litres" as with "L".
- That a name which comes first keeps the price below its code, flag, weight or count, and that a
  discount's percentage is reported if it doesn't fit. Both are tried on generated receipts.
- That a tax reads the same with its amount on the next line, which is tried on generated receipts.
- Deciding which item a line belongs to, whether a discount is already in a price, and whether
  that's uncertain. These are judgments, and an unusual receipt can mislead them.
- Checking the subtotal and the payments.
- The wording. Generated tests add up the spoken sentences as a listener would, and compare
  generated shopping trips with what's said about their receipts.

The test receipts were written by hand in the styles of real stores. None is a real scan.
