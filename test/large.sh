#!/bin/sh
# Runs the built program, $PROGRAM, on receipts far longer than any real one.
set -eu

awk 'BEGIN {
  for (i = 0; i < 20000; i++) {
    printf "APPLES %d   3.00\n  2 lb @ 1.50/lb\n  COUPON   0.50-\n", i % 1000
  }
  print "SUBTOTAL   50000.00"
  print "TOTAL   50000.00"
}' > long
"$PROGRAM" long > out
test "$(grep -c ': 2 dollars 50 cents, for 2 pounds at ' out)" = 20000
test "$(tail -n 1 out)" = "Everything adds up."

awk 'BEGIN {
  for (i = 0; i < 20000; i++) print "APPLES\n004131\n2 lb @ 1.50/lb\n3.00"
  print "TEA"
  for (i = 0; i < 50000; i++) print 100000 + i "\n5%"
  print "2.00\nTOTAL\n60002.00"
}' > spread
"$PROGRAM" spread > out
test "$(grep -c '^Apples: 3 dollars, for 2 pounds at ' out)" = 20000
grep -q '^Tea 5%: 2 dollars' out
test "$(tail -n 1 out)" = "Everything adds up."

awk 'BEGIN {
  for (i = 0; i < 20000; i++) print "APPLES\nKF\n3.00\nN"
  print "TEA"
  for (i = 0; i < 50000; i++) print "F\n" 100000 + i
  print "2.00\nTOTAL\n60002.00"
}' > flagged
"$PROGRAM" flagged > out
test "$(sed -n 2p out)" = "Apples: 60000 dollars, for 20000 at 3 dollars each."
grep -q '^Tea: 2 dollars' out
test "$(tail -n 1 out)" = "Everything adds up."

# Any one of these coupons would explain the gap, so every one is uncertain.
awk 'BEGIN {
  for (i = 0; i < 20000; i++) print "TEA 3.00\n  COUPON -0.50"
  print "TOTAL 50000.50"
}' > disputed
"$PROGRAM" disputed > out
test "$(grep -c '^Uncertain: ' out)" = 20000
grep -q '^The total is 50 cents more' out

awk 'BEGIN { for (i = 0; i < 50000; i++) printf "1.00 " }' > wide
"$PROGRAM" wide > out
test "$(grep -c '^Unexplained: ' out)" = 1

# The total is at the top, above many flags, split taxes, gift cards and restated cash back.
awk 'BEGIN {
  print "TOTAL 720000.00"
  for (i = 0; i < 20000; i++) print "FUEL\n10.000G @ 3.500/G\nNF 35.00"
  for (i = 0; i < 20000; i++) print "TAX 10% on 10.00\n\nT\n1.00 G"
  for (i = 0; i < 20000; i++) print "GIFT CARD 1.00"
  print "DEBIT 800000.00"
  for (i = 0; i < 20000; i++) print "CASH BACK 5.00\nCHANGE 5.00"
}' > topped
"$PROGRAM" topped > out
test "$(grep -c '^Fuel: 35 dollars, for 10 gallons ' out)" = 20000
test "$(tail -n 1 out)" = "Everything adds up."

# Each fee is tested without adding up the receipt again.
awk 'BEGIN {
  print "TEA 3.00"
  for (i = 0; i < 50000; i++) print "FEE 0% 1.00"
  print "TOTAL 50003.00"
}' > levied
"$PROGRAM" levied > out
test "$(grep -c '^Fee 0%: 0 percent of 50002 dollars ' out)" = 50000

# Each restatement is checked without adding up the receipt again.
awk 'BEGIN {
  for (i = 1; i <= 50000; i++) print "TEA 3.00\n  NOW 3.00\nSUBTOTAL " 3 * i ".00"
  print "TOTAL 150000.00"
  for (i = 1; i <= 50000; i++) print "VISA 3.00\nBALANCE DUE " 150000 - 3 * i ".00"
}' > restated
"$PROGRAM" restated > out
test "$(sed -n 2p out)" = "Tea: 150000 dollars, for 50000 at 3 dollars each."
test "$(tail -n 1 out)" = "Everything adds up."

# No void searches the receipt for its purchase, whether it finds it far above or not at all.
awk 'BEGIN {
  for (i = 0; i < 20000; i++) print "RIBEYE STEAK 14.00\n  COUPON -2.00"
  for (i = 0; i < 20000; i++) print "2 X TEA 12.00"
  print "SOUP 30000 @ 1.00  30000.00"
  for (i = 0; i < 20000; i++) print "VOID STEAK 12.00\nVOID WINE -12.00\nVOID\nSOUP -1.00"
  print "TOTAL 10000.00\nITEMS SOLD 50001"
}' > voided
"$PROGRAM" voided > out
test "$(head -n 1 out)" = "20,001 purchases, 50,000 items, 40,000 voids."
test "$(grep -c '^Voided, Ribeye steak: 12 dollars, not charged' out)" = 20000
test "$(grep -c '^Uncertain: a void of 12 dollars ' out)" = 20000
test "$(tail -n 1 out)" = "The receipt counts 50,001 items, but its lines come to 50,000."

awk 'BEGIN {
  for (i = 0; i < 50000; i++) print "TEA 3 @ 1.00  3.00\nVOID 1.00\nVOID 2.00"
  print "TOTAL 0.00"
}' > undone
"$PROGRAM" undone > out
test "$(head -n 1 out)" = "0 purchases, 100,000 voids."
test "$(grep -c '^Voided, Tea: 3 dollars, not charged, in 2 voids' out)" = 50000
test "$(tail -n 1 out)" = "Everything adds up."

# No repeat searches the receipt for its first, and there may be more than any printed count.
awk 'BEGIN {
  for (i = 0; i < 100000; i++) print "YOGURT 1.00\n  COUPON -0.25"
  for (i = 0; i < 40000; i++) print "TEA ROW" i % 200 " BIN" int(i / 400) " 2.00"
  print "TOTAL 155000.00"
}' > repeated
"$PROGRAM" repeated > out
test "$(head -n 1 out)" = "20,001 purchases, 140,000 items."
grep -q '^Yogurt: 75000 dollars, for 100000 at 1 dollar each, after a coupon of 25 cents, ' out
test "$(grep -c ': 4 dollars, for 2 at 2 dollars each' out)" = 20000
test "$(tail -n 1 out)" = "Everything adds up."

awk 'BEGIN {
  for (i = 0; i < 50000; i++) print "2 SOCKS\n-8.00\n  4.00 each"
  print "TOTAL -400000.00"
}' > returned
"$PROGRAM" returned > out
test "$(grep -c '^Returned, Socks: 8 dollars back, for 2 at 4 dollars each' out)" = 50000
test "$(tail -n 1 out)" = "Everything adds up."

# No label searches the receipt for its name, and one name may have very many.
awk 'BEGIN {
  for (i = 0; i < 20000; i++) print "SHIRT <A>\nSize: M\nITEM NO. 554433\nItem price: €1,200"
  for (i = 0; i < 20000; i++) print "HAM\n€1.500/lb x 2 POUNDS\n€3.00\n  STAFF DISCOUNT 1.00"
  print "RUG"
  for (i = 0; i < 50000; i++) print "Color: red\n<A>\nPrice"
  print "€2.00\nTOTAL €24,040,002"
  for (i = 0; i < 20000; i++) print "APPLE PAY €1.202"
  print "CASH €2"
}' > labeled
"$PROGRAM" labeled > out
test "$(sed -n 2p out)" = "Shirt, size M: 24000000 euros, for 20000 at 1200 euros each."
test "$(grep -c '^Ham: 2 euros, for 2 pounds at 1 euro 50 cents per pound' out)" = 20000
grep -q '^Rug, color red, color red, .*: 2 euros' out
test "$(tail -n 1 out)" = "Everything adds up."

awk 'BEGIN { for (i = 0; i < 50000; i++) printf "€1.200 <A> " }' > wide
"$PROGRAM" wide > out
test "$(grep -c '^Unexplained: 1200 euros, ' out)" = 1
