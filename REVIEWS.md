# Reviews
Each review tells what was so at its commit. Since then, bugs 1 and 4 of the first have been fixed,
and bugs 1, 3 and 4 of the second.

## 2027-01-07, at 1b5b102
I read all the code, and ran about 160 handwritten receipts through the built program. They had
repeats beside voids, coupons, deposits, flags and counts, the styles of several stores, split and
failed payments, products named like a register's words, and the same receipt twice. I also tried
its own output as input, bad bytes, a full disk, 200,000 repeats (1.4 s) and 150,000 random
receipts. None panicked or was slow.

### Bugs, worst first
1. **A payment by phone is never spoken or counted, so a double or declined one passes.**

       MILK 3.00
       TOTAL 3.00
       CASH 3.00
       APPLE PAY 3.00

   Right: the payments are 3 dollars more than the total, as is said for "VISA 3.00" there, or else
   line 4 is unexplained (NOTES.md, rules 1 and 5). Got: "Payment, Cash: 3 dollars. Everything adds
   up.", with nothing about line 4. "GOOGLE PAY" does the same.
   - With only "APPLE PAY DECLINED 3.00" below the total, it says "Everything adds up." NOTES.md
     says that a declined payment is unexplained, as "VISA DECLINED 3.00" is.
   - A total of 5.00 that's rightly paid by "CASH 2.00" and "APPLE PAY 3.00" gets "the payments are
     3 dollars less than the total", and the 3.00 that was paid isn't mentioned.

2. **A refunded or reversed payment passes as paid.**

       MILK 3.00
       TOTAL 3.00
       VISA 3.00
       VISA REFUNDED 3.00

   Right: line 4 is unexplained, since NOTES.md says so of a payment that's "declined, voided,
   reversed or refunded". Got: "Line 4 repeats the payment of 3 dollars. Everything adds up." With
   "AMOUNT REFUNDED 3.00" or "AMOUNT REVERSED 3.00" as line 4, that line isn't mentioned at all.

3. **A discount that names its item, with the wrong percentage, can pass as the whole order's.**

       SHIRT   20.00
       SOCKS   10.00
         SOCKS 10% OFF  -3.00
       TOTAL   27.00

   Right: it's uncertain, as it is with -2.50. NOTES.md says that a discount which gives an item's
   name or code goes with that item, and 10% of the socks is 1.00 (rule 8). Got: "Socks: 10 dollars.
   Socks 10% off: 3 dollars off the order.", and "Everything adds up." Giving the socks' code in
   place of their name does the same.

4. **Different products are heard as repeats when their prices have the same label.**

       LAMP
       Item price: $20.00
       RUG
       Item price: $20.00
       Total: $40.00

   Right: a sentence for the lamp and one for the rug (SPEC.md), or at least two purchases. Got:
   "1 purchase, 2 items. Item price: 40 dollars, for 2 at 20 dollars each.", and "Everything adds
   up." Neither name is spoken, and it sounds like a double scan. So it is with "Price", or with
   "Size: M" between each name and its price. "ITEM 554433  20.00" and "ITEM 554434  20.00" are
   joined too, as "Item", though a purchase with no name should keep its own sentence (TICKET.md).

5. **A flag after a name that ends in a number or "%" is spoken, and keeps repeats apart.**

       MILK 2%      F   3.00
       MILK 2%      N   3.00
       TOTAL            6.00

   Right: "Milk 2%: 6 dollars, for 2 at 3 dollars each.", as for "BREAD" with the same flags. Flags
   aren't spoken (NOTES.md) and make no difference (TICKET.md). Got: "Milk 2% F: 3 dollars. Milk 2%
   N: 3 dollars." And "EGGS 12      G   2.00" is heard as "Eggs 12 grams".

### For the owner to decide
I saw each of these. They follow the rules as written, or no rule covers them. A slash parts lines.

These end in "Everything adds up":
- A tip raises the limit on the tax. "STEAK 100.00 / SUBTOTAL 100.00 / TAX 10% 12.00 / TIP 20.00 /
  TOTAL 132.00" passes, though without the tip the tax is reported.
- A total of 100.00 with "VISA 1234 100.00 / VISA 9876 100.00" is heard as one payment and its
  repeat, though the cards differ. So is the same card charged twice.
- A total of 3.00 with "VISA 3.00 / BALANCE DUE 3.00" passes, and the balance isn't spoken. So does
  "VISA 3.00" with "DECLINED" on the next line.
- A total of 3.00 with "CASH 20 / CHANGE 12.00" passes, 5 dollars short, since 20 isn't an amount.
- An overcharge that equals the item's coupon passes: "SOUP 3.00 / 2 @ 1.00 / COUPON -1.00".
- "APPLES 9.00 / 1 kg @ 2.00/lb" passes, at about twice the right price. "3 X YOGURT  0.79  0.79"
  passes too, as 79 cents for 3.
- Two milks scanned, a bag fee and "ITEMS SOLD 3" passes, and with a return any count does.
- "MILK 3.00 CAD / TEA ₹5.00 / TOTAL 8.00" is added up, all as dollars.
- A size in a column of its own is dropped as a flag. "BATTERY  AA   4.99 / BATTERY  D    4.99" is
  "Battery", for 2, which sounds like a double scan.
- "SOUP 3 @ 1.00  3.00 / COUPON -2.00 / VOID SOUP -1.00" voids all three, though two may be left.

These raise an alarm on a right receipt:
- One coupon for several repeats. "YOGURT 1.00 / YOGURT 1.00 / YOGURT COUPON -1.50" says that the
  yogurt is 2 dollars, and then that the coupon is "more than the item costs".
- Suggested tips, such as "SUGGESTED TIP 18% 2.16", are added as charges if a second total with the
  real tip follows them. The total is then said to be too small.
- "NOISE CANCEL EARBUDS 30.00" isn't a purchase, and the total is said to be 30 dollars too much.

## 2027-01-07, second review, at 1025a96
The code is the same as above, so those five bugs still stand. I read it all again, and ran over 400
handwritten receipts through the built program, mostly where the first review didn't look: totals
that add a line which they shouldn't, other spellings of weights, counts and thousands, flags beside
a price on its own line, savings with percentages, and balances and change. I also tried a receipt
cut short at every byte, a link, a folder, control characters, and twelve awkward shapes of 10,000
repetitions or more. None panicked or was slow. A slash with a space on each side parts lines.

### Bugs, worst first
1. **A discount that the store added, and didn't take off, is heard as a purchase and passes.**

       SHIRT                  20.00
         STAFF DISCOUNT 10%    2.00
       TOTAL                  22.00

   Right: the total is 4 dollars too much, as is said for "DISCOUNT 10%" there (rules 4 and 5). The
   line is indented, says discount, and is 10% of the shirt. Got: "2 purchases. Shirt: 20 dollars.
   Staff discount 10%: 2 dollars.", and "Everything adds up." "MILK COUPON 0.50" under milk does the
   same, and so does "MILK 3.00 / REG PRICE 4.00 / TOTAL 7.00", with the second line indented.

2. **A tax that's charged twice passes.**

       SOAP 10.00
       STATE TAX 6% 0.60
       CITY TAX 2% 0.20
       TOTAL TAX 0.80
       TOTAL 11.60

   Right: the total is 80 cents too much, since "TOTAL TAX" only sums up the others. Got: all three
   taxes, and "Everything adds up." It also passes with "TOTAL TAX 0.95 / TOTAL 11.75", though
   NOTES.md says that it's "unexplained unless it's the sum of the others". So does "SOAP £12.00 /
   VAT INCLUDED 20% £2.00 / TOTAL £14.00", which adds a tax that it calls included.

3. **Whole euros with a thousands mark are heard a thousand times too small.**

       SOFA   €1,200
       TOTAL  €1,200
       VISA   €1,200

   Right: 1200 euros, as "$1,200" is 1200 dollars. NOTES.md says that thousands may be marked by
   commas or points. Got: "Sofa: 1 euro 20 cents.", the same for the total and the payment, and
   "Everything adds up." So it is with "€1.200" and "1.250 €". "€1 200" is "1 euro", and passes too.

4. **A weight in a slightly different form takes the place of the name, and an overcharge passes.**

       APPLES
       1.50/lb x 2.00 lb
       9.00
       TOTAL 9.00

   Right: the price is heard under Apples (rule 7), and either it's reported that the weight comes
   to 3 dollars, as for "2.00 lb @ 1.50/lb", or the line is unexplained (rule 5). Got: "X 2.00
   pounds: 9 dollars, at 1 dollar 50 cents per pound.", and "Everything adds up." Apples are never
   mentioned. So it is with "2.00 lb (NET) @ 1.50/lb", "2.00 lb @ USD 1.50/lb" and "2.5 POUNDS @
   3.00/LB".

5. **The count in "3X @ 1.00" is dropped, so an overcharge passes.**

       SOUP   6.00
         3X @ 1.00
       TOTAL  6.00

   Right: 3 at 1 dollar comes to 3 dollars, as is said for "3 @ 1.00", or else the line is
   unexplained, as "3 X @ 1.00" is. Got: "Soup: 6 dollars, at 1 dollar each.", and "Everything adds
   up." With a right price of 3.00 and "ITEMS SOLD 3", it says that the lines come to 1 item.

6. **A purchase vanishes if its price is on its own line with the flag G or L.**

       MILK
       3.00 G
       BREAD
       2.00 F
       TOTAL
       5.00

   Right: milk for 3 dollars and bread for 2, as with "3.00 T", "$3.00 G" or "MILK 3.00 G" (rules 1
   and 7). Got: "1 purchase. Bread: 2 dollars, for 3 grams.", and the total is "3 dollars more than
   the lines above add up to". The milk isn't mentioned, and its 3.00 isn't called unexplained.

7. **A package's size is multiplied by a price for each.**

       COKE 2L @ 2.00 EA   2.00
       TOTAL               2.00

   Right: one bottle at 2 dollars each, which adds up. Got: "2 liters at 2 dollars per liter comes
   to 4 dollars, but the printed price is 2 dollars", though the receipt says EA. "CHIPS 8 OZ @ 2.00
   EA" is said to come to 16 dollars. And "3 X COKE 2L @ 2.00  6.00" is reported, while 4.00 passes.

8. **A right percentage on a saving that's already in the price is called wrong.**

       SHIRT   15.00
         YOU SAVED 25%   5.00
       TOTAL   15.00

   Right: it adds up, since the shirt was 20.00 before the saving, and 25% of that is 5.00. Got:
   "Its percentage doesn't match. It's already in the price." A saving of 3.75, which is only 20% of
   the 18.75 that the shirt would have cost, gets "Everything adds up" (rule 8).

9. **A price of one, with its multiplication below, is counted twice if the next amount is equal.**

       SOUP   1.00
         3 @ 1.00   3.00
       TOTAL  3.00

   Right: "Soup: 3 dollars, for 3 at 1 dollar each.", as is said when "TEA 2.00" follows it. Got: "2
   purchases, 4 items. Soup: 1 dollar. Unnamed item on line 2: 3 dollars", and the total is called 1
   dollar short. With "BEANS 3.00 / TOTAL 6.00" below, the beans get the soup's count, and the total
   is called 2 dollars too much.

10. **What's left on a gift card is heard as a payment, if it's printed as "BAL".**

        MILK 10.00
        TOTAL 10.00
        GIFT CARD 10.00
        GIFT CARD BAL 15.00

    Right: line 4 is no payment, and is read out, as "GIFT CARD BALANCE 15.00" is. Got: "Payment,
    Gift card bal: 15 dollars.", and the payments are "15 dollars more than the total". And "GIFT
    CARD 4.00 / GIFT CARD BAL 6.00" passes as paying the whole 10.00.

### For the owner to decide
I saw each of these. They follow the rules as written, or no rule covers them.

These end in "Everything adds up":
- "APPLES 2.00 lb / @ 1.50/lb  9.00" and "FABRIC 2.5 YD @ 4.00/YD  19.00" aren't multiplied. The
  first weight is taken for a size, and yards, feet, hours and dozens aren't units.
- "MILK 2.00 / BALANCE BAR 2.00 / TOTAL 2.00" never mentions the bar, which is taken for a sum.
- "SOAP 2.00 / COUPON -0.50 / BREAD 3.00 / SUBTOTAL 5.00 / BREAD COUPON -0.50 / TOTAL 4.50", with
  the first coupon indented, calls the bread's coupon "already counted", though the total forgot it.
- The same "TAX 8% 2.40" may be added twice to 30.00, and "TAX 90.00" may be added to it.
- "VISA NOT APPROVED 10.00", "VISA FAILED 10.00" and "PAYMENT DUE 10.00" each count as paid. "TOTAL
  REFUNDED 10.00" or "TOTAL VOIDED 10.00" below the payment isn't spoken.
- "TOTAL 7 ITEMS 5.00", "ITEMS PURCHASED 7" and "TOTAL NUMBER OF ITEM(S) SOLD = 7" aren't taken for
  the printed count, so each passes with two items.
- "8 X 10 FRAME" is eight of "10 frame", and "IPHONE 5G" is "Iphone 5 grams".
- "£3·50" and "$3. 50" lose their 50, with no warning if the total is printed in the same way.
- "We accept EUR" makes a receipt with no currency signs one in euros.

These raise an alarm on a right receipt:
- A total of 10.00 with "CASH 5.00" three times and "CHANGE 5.00" is called 5 dollars short, as the
  third is taken for a repeat. "CASH 20.00 / CHANGE 10.00 / CHANGE DUE 10.00" is called short too.
- "1,000 @ $0.05" is heard as 1 at 5 cents, and "1,250 g" as 1.25 grams, on a receipt in dollars.
- A "GIFT VOUCHER 10.00" that was bought is taken off as a coupon, so the total is 20 dollars out.
- "$25 GIFT CARD" with "25.00" on the next line leaves the 25.00 unexplained.
