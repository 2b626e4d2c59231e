#!/bin/sh
# Runs the built program, $PROGRAM, on receipts far longer than any real one.
set -eu

fail() {
  echo "receipt '$receipt': $1"
  exit 1
}

# Runs the program on a file, and saves what it says in the file out, for the checks below.
speak() {
  receipt=$1
  "$PROGRAM" "$receipt" > out || fail "expected exit code 0, but got $?"
}

# Takes a line's number, or "last", and its text.
expect_line() {
  if [ "$1" = last ]; then got=$(tail -n 1 out); else got=$(sed -n "$1p" out); fi
  [ "$got" = "$2" ] || fail "expected line $1 to be '$2', but got '$(echo "$got" | cut -c 1-300)'"
}

# Takes how many lines should match, and the pattern.
expect_count() {
  got=$(grep -c -- "$2" out) || true
  [ "$got" = "$1" ] || fail "expected $1 lines to match '$2', but got $got"
}

expect_some() {
  grep -q -- "$1" out || fail "expected a line to match '$1', but none did"
}

awk 'BEGIN {
  for (i = 0; i < 20000; i++) {
    printf "APPLES %d   3.00\n  2 lb @ 1.50/lb\n  COUPON   0.50-\n", i % 1000
  }
  print "SUBTOTAL   50000.00"
  print "TOTAL   50000.00"
}' > long
speak long
expect_count 20000 ': 2 dollars 50 cents, for 2 pounds at '
expect_line last "Everything adds up."

awk 'BEGIN {
  for (i = 0; i < 20000; i++) print "APPLES\n004131\n2 lb @ 1.50/lb\n3.00"
  print "TEA"
  for (i = 0; i < 50000; i++) print 100000 + i "\n5%"
  print "2.00\nTOTAL\n60002.00"
}' > spread
speak spread
expect_count 20000 '^Apples: 3 dollars, for 2 pounds at '
expect_some '^Tea 5%: 2 dollars'
expect_line last "Everything adds up."

awk 'BEGIN {
  for (i = 0; i < 20000; i++) print "APPLES\nKF\n3.00\nN"
  print "TEA"
  for (i = 0; i < 50000; i++) print "F\n" 100000 + i
  print "2.00\nTOTAL\n60002.00"
}' > flagged
speak flagged
expect_line 2 "Apples: 60000 dollars, for 20000 at 3 dollars each."
expect_some '^Tea: 2 dollars'
expect_line last "Everything adds up."

# Any one of these coupons would explain the gap, so every one is uncertain.
awk 'BEGIN {
  for (i = 0; i < 20000; i++) print "TEA 3.00\n  COUPON -0.50"
  print "TOTAL 50000.50"
}' > disputed
speak disputed
expect_count 20000 '^Uncertain: '
expect_some '^The total is 50 cents more'

awk 'BEGIN { for (i = 0; i < 50000; i++) printf "1.00 " }' > wide
speak wide
expect_count 1 '^Unexplained: '

# The total is at the top, above many flags, split taxes, gift cards and restated cash back.
awk 'BEGIN {
  print "TOTAL 720000.00"
  for (i = 0; i < 20000; i++) print "FUEL\n10.000G @ 3.500/G\nNF 35.00"
  for (i = 0; i < 20000; i++) print "TAX 10% on 10.00\n\nT\n1.00 G"
  for (i = 0; i < 20000; i++) print "GIFT CARD 1.00"
  print "DEBIT 800000.00"
  for (i = 0; i < 20000; i++) print "CASH BACK 5.00\nCHANGE 5.00"
}' > topped
speak topped
expect_count 20000 '^Fuel: 35 dollars, for 10 gallons '
expect_line last "Everything adds up."

# Each fee is tested without adding up the receipt again.
awk 'BEGIN {
  print "TEA 3.00"
  for (i = 0; i < 50000; i++) print "FEE 0% 1.00"
  print "TOTAL 50003.00"
}' > levied
speak levied
expect_count 50000 '^Fee 0%: 0 percent of 50002 dollars '

# Each restatement is checked without adding up the receipt again.
awk 'BEGIN {
  for (i = 1; i <= 50000; i++) print "TEA 3.00\n  NOW 3.00\nSUBTOTAL " 3 * i ".00"
  print "TOTAL 150000.00"
  for (i = 1; i <= 50000; i++) print "VISA 3.00\nBALANCE DUE " 150000 - 3 * i ".00"
}' > restated
speak restated
expect_line 2 "Tea: 150000 dollars, for 50000 at 3 dollars each."
expect_line last "Everything adds up."

# No void searches the receipt for its purchase, whether it finds it far above or not at all.
awk 'BEGIN {
  for (i = 0; i < 20000; i++) print "RIBEYE STEAK 14.00\n  COUPON -2.00"
  for (i = 0; i < 20000; i++) print "2 X TEA 12.00"
  print "SOUP 30000 @ 1.00  30000.00"
  for (i = 0; i < 20000; i++) print "VOID STEAK 12.00\nVOID WINE -12.00\nVOID\nSOUP -1.00"
  print "TOTAL 10000.00\nITEMS SOLD 50001"
}' > voided
speak voided
expect_line 1 "20,001 purchases, 50,000 items, 40,000 voids."
expect_count 20000 '^Voided, Ribeye steak: 12 dollars, not charged'
expect_count 20000 '^Uncertain: a void of 12 dollars '
expect_line last "The receipt counts 50,001 items, but its lines come to 50,000."

awk 'BEGIN {
  for (i = 0; i < 50000; i++) print "TEA 3 @ 1.00  3.00\nVOID 1.00\nVOID 2.00"
  print "TOTAL 0.00"
}' > undone
speak undone
expect_line 1 "0 purchases, 100,000 voids."
expect_count 50000 '^Voided, Tea: 3 dollars, not charged, in 2 voids'
expect_line last "Everything adds up."

# No repeat searches the receipt for its first, and there may be more than any printed count.
awk 'BEGIN {
  for (i = 0; i < 100000; i++) print "YOGURT 1.00\n  COUPON -0.25"
  for (i = 0; i < 40000; i++) print "TEA ROW" i % 200 " BIN" int(i / 400) " 2.00"
  print "TOTAL 155000.00"
}' > repeated
speak repeated
expect_line 1 "20,001 purchases, 140,000 items."
expect_some '^Yogurt: 75000 dollars, for 100000 at 1 dollar each, after a coupon of 25 cents, '
expect_count 20000 ': 4 dollars, for 2 at 2 dollars each'
expect_line last "Everything adds up."

awk 'BEGIN {
  for (i = 0; i < 50000; i++) print "2 SOCKS\n-8.00\n  4.00 each"
  print "TOTAL -400000.00"
}' > returned
speak returned
expect_count 50000 '^Returned, Socks: 8 dollars back, for 2 at 4 dollars each'
expect_line last "Everything adds up."

# No label searches the receipt for its name, and one name may have very many.
awk 'BEGIN {
  for (i = 0; i < 20000; i++) print "SHIRT <A>\nSize: M\nITEM NO. 554433\nItem price: €1,200"
  for (i = 0; i < 20000; i++) print "HAM\n€1.500/lb x 2 POUNDS\n€3.00\n  STAFF DISCOUNT 1.00"
  print "RUG"
  for (i = 0; i < 50000; i++) print "Color: red\n<A>\nPrice"
  print "€2.00\nTOTAL €24,040,002"
  for (i = 0; i < 20000; i++) print "APPLE PAY €1.202"
  print "CASH €2"
}' > labeled
speak labeled
expect_line 2 "Shirt, size M: 24000000 euros, for 20000 at 1200 euros each."
expect_count 20000 '^Ham: 2 euros, for 2 pounds at 1 euro 50 cents per pound'
expect_some '^Rug, color red, color red, .*: 2 euros'
expect_line last "Everything adds up."

awk 'BEGIN { for (i = 0; i < 50000; i++) printf "€1.200 <A> " }' > wide_in_euros
speak wide_in_euros
expect_count 1 '^Unexplained: 1200 euros, '
