# Reviews

## 2027-01-07, at 1b5b102
I read all the code, and ran about 160 handwritten receipts through the built program. They had
repeats beside voids, coupons, deposits, flags and counts, the styles of several stores, split and
failed payments, products named like a register's words, and the same receipt twice. I also tried
its own output as input, bad bytes, a full disk, 200,000 repeats (1.4 s) and 150,000 random
receipts. None panicked or was slow.

### Bugs, worst first
1. **A payment by phone is never spoken or counted, so a double or declined one passes.**

       MILK 3.00
       TOTAL 3.00
       CASH 3.00
       APPLE PAY 3.00

   Right: the payments are 3 dollars more than the total, as is said for "VISA 3.00" there, or else
   line 4 is unexplained (NOTES.md, rules 1 and 5). Got: "Payment, Cash: 3 dollars. Everything adds
   up.", with nothing about line 4. "GOOGLE PAY" does the same.
   - With only "APPLE PAY DECLINED 3.00" below the total, it says "Everything adds up." NOTES.md
     says that a declined payment is unexplained, as "VISA DECLINED 3.00" is.
   - A total of 5.00 that's rightly paid by "CASH 2.00" and "APPLE PAY 3.00" gets "the payments are
     3 dollars less than the total", and the 3.00 that was paid isn't mentioned.

2. **A refunded or reversed payment passes as paid.**

       MILK 3.00
       TOTAL 3.00
       VISA 3.00
       VISA REFUNDED 3.00

   Right: line 4 is unexplained, since NOTES.md says so of a payment that's "declined, voided,
   reversed or refunded". Got: "Line 4 repeats the payment of 3 dollars. Everything adds up." With
   "AMOUNT REFUNDED 3.00" or "AMOUNT REVERSED 3.00" as line 4, that line isn't mentioned at all.

3. **A discount that names its item, with the wrong percentage, can pass as the whole order's.**

       SHIRT   20.00
       SOCKS   10.00
         SOCKS 10% OFF  -3.00
       TOTAL   27.00

   Right: it's uncertain, as it is with -2.50. NOTES.md says that a discount which gives an item's
   name or code goes with that item, and 10% of the socks is 1.00 (rule 8). Got: "Socks: 10 dollars.
   Socks 10% off: 3 dollars off the order.", and "Everything adds up." Giving the socks' code in
   place of their name does the same.

4. **Different products are heard as repeats when their prices have the same label.**

       LAMP
       Item price: $20.00
       RUG
       Item price: $20.00
       Total: $40.00

   Right: a sentence for the lamp and one for the rug (SPEC.md), or at least two purchases. Got:
   "1 purchase, 2 items. Item price: 40 dollars, for 2 at 20 dollars each.", and "Everything adds
   up." Neither name is spoken, and it sounds like a double scan. So it is with "Price", or with
   "Size: M" between each name and its price. "ITEM 554433  20.00" and "ITEM 554434  20.00" are
   joined too, as "Item", though a purchase with no name should keep its own sentence (TICKET.md).

5. **A flag after a name that ends in a number or "%" is spoken, and keeps repeats apart.**

       MILK 2%      F   3.00
       MILK 2%      N   3.00
       TOTAL            6.00

   Right: "Milk 2%: 6 dollars, for 2 at 3 dollars each.", as for "BREAD" with the same flags. Flags
   aren't spoken (NOTES.md) and make no difference (TICKET.md). Got: "Milk 2% F: 3 dollars. Milk 2%
   N: 3 dollars." And "EGGS 12      G   2.00" is heard as "Eggs 12 grams".

### For the owner to decide
I saw each of these. They follow the rules as written, or no rule covers them. A slash parts lines.

These end in "Everything adds up":
- A tip raises the limit on the tax. "STEAK 100.00 / SUBTOTAL 100.00 / TAX 10% 12.00 / TIP 20.00 /
  TOTAL 132.00" passes, though without the tip the tax is reported.
- A total of 100.00 with "VISA 1234 100.00 / VISA 9876 100.00" is heard as one payment and its
  repeat, though the cards differ. So is the same card charged twice.
- A total of 3.00 with "VISA 3.00 / BALANCE DUE 3.00" passes, and the balance isn't spoken. So does
  "VISA 3.00" with "DECLINED" on the next line.
- A total of 3.00 with "CASH 20 / CHANGE 12.00" passes, 5 dollars short, since 20 isn't an amount.
- An overcharge that equals the item's coupon passes: "SOUP 3.00 / 2 @ 1.00 / COUPON -1.00".
- "APPLES 9.00 / 1 kg @ 2.00/lb" passes, at about twice the right price. "3 X YOGURT  0.79  0.79"
  passes too, as 79 cents for 3.
- Two milks scanned, a bag fee and "ITEMS SOLD 3" passes, and with a return any count does.
- "MILK 3.00 CAD / TEA ₹5.00 / TOTAL 8.00" is added up, all as dollars.
- A size in a column of its own is dropped as a flag. "BATTERY  AA   4.99 / BATTERY  D    4.99" is
  "Battery", for 2, which sounds like a double scan.
- "SOUP 3 @ 1.00  3.00 / COUPON -2.00 / VOID SOUP -1.00" voids all three, though two may be left.

These raise an alarm on a right receipt:
- One coupon for several repeats. "YOGURT 1.00 / YOGURT 1.00 / YOGURT COUPON -1.50" says that the
  yogurt is 2 dollars, and then that the coupon is "more than the item costs".
- Suggested tips, such as "SUGGESTED TIP 18% 2.16", are added as charges if a second total with the
  real tip follows them. The total is then said to be too small.
- "NOISE CANCEL EARBUDS 30.00" isn't a purchase, and the total is said to be 30 dollars too much.
