import ./hearing { heard, problems, purchases }

const marked_down =
  "Tea: 2 dollars, with a saving of 50 cents already in the price, regularly 2 dollars 50 cents."

test "a regular price shows whose a saving is, and that it isn't to come off again" {
  item = each(
    "TEA 2.00\nREGULAR PRICE 2.50\nCARD SAVINGS 0.50-",
    "REGULAR PRICE 2.50\nCARD SAVINGS 0.50-\nTEA 2.00",
    "TEA 2.50 2.00\nCARD SAVINGS 0.50-",
  )
  rows: List<Str> = ["JAM 3.00", item, "HAM 5.00"]
  expect purchases(rows) == ["Jam: 3 dollars.", marked_down, "Ham: 5 dollars."]
  expect problems(rows) == ["No total was found. The lines add up to 10 dollars."]
}

test "a coupon beside such a saving still comes off" {
  expect purchases(["TEA 2.00", " REG 2.50", " SAVINGS -0.50", " COUPON -0.25", "TOTAL 1.75"])[0]
    .starts_with("Tea: 1 dollar 75 cents, after a coupon of 25 cents, with a saving")
}

test "a regular price alone goes by the layout" {
  expect purchases(["TEA 2.00", "  Regular Price 2.50", "JAM 1.00"])[0]
    == "Tea: 2 dollars, regularly 2 dollars 50 cents."
}

test "a regular price that contradicts the saving is unexplained" {
  expect problems(["TEA 2.00", "  REG 2.60", "  SAVED 0.50", "TOTAL 2.00"])
    == [`Unexplained: 2 dollars 60 cents on line 2, which reads "REG 2.60".`]
}

test "the sum shows when Regular is the product" {
  expect purchases(["REGULAR 30.00", "TOTAL 30.00"]) == ["Regular: 30 dollars."]
}

test "the price after a discount is checked" {
  expect problems(["TEA 2.00", "  SAVINGS -0.50", "  PRICE YOU PAY 1.50", "TOTAL 1.50"]) == []
  expect problems(["TEA 2.00", "  SAVINGS -0.50", "  PRICE YOU PAY 1.40", "TOTAL 1.50"]).size == 1
}

test "a sum of savings is checked against them" {
  rows: List<Str> = ["TEA 2.00", "  COUPON -0.50", "JAM 3.00", "  WAS 3.25", "TOTAL 4.50"]
  expect heard(rows + ["YOU SAVED 0.75"])[4..]
    == ["You saved: 75 cents, already counted.", "Everything adds up."]
  expect problems(rows + ["YOU SAVED 0.80"])
    == [`Unexplained: 80 cents on line 6, which reads "YOU SAVED 0.80".`]
}

test "an offer's terms aren't taken for a regular price" {
  expect purchases(["TEA 2.00", "  2 FOR 3.00  -1.00"])[0].starts_with("Tea: 1 dollar, after")
  expect purchases(["TEA 2.00", "  WAS 3.00 SAVED -1.00"])[0].starts_with("Tea: 2 dollars, with")
}

test "an amount in another currency isn't a regular price" {
  expect problems(["TEA £2.50 $2.00", "  SAVED $0.50", "TOTAL $2.00"])[0]
    .starts_with("Unexplained: 2 pounds 50 pence")
}
