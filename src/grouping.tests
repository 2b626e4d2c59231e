import ./hearing { problems, purchases }

const weighed = "Bananas: 1 dollar 24 cents, for 2.14 pounds at 58 cents per pound."

test "an item that's spread over several lines is one purchase" {
  spread = each(
    "BANANAS  000000004011KF\n  2.14 lb @ 1 lb /0.58   1.24 N",
    "2.14 lb @ 0.58/lb   1.24\nBANANAS",
    "BANANAS 2.14 lb @ 0.58/lb\n   1.24",
    "BANANAS 0.58/lb\n  2.14 lb   1.24",
    "BANANAS   1.24\n  2.14 lb\n  @ 0.58/lb",
    "BANANAS   0.58\n  2.14 lb @ 0.58/lb   1.24",
  )
  rows: List<Str> = ["TEA   2.00", spread, "TOTAL   3.24"]
  expect purchases(rows) == ["Tea: 2 dollars.", weighed]
  expect problems(rows) == []
}

test "a name and the bare price below it, even for the total" {
  rows = ["TEA", "007874235186 F  2.00", "TOTAL", "2.00"]
  expect purchases(rows) == ["Tea: 2 dollars."]
  expect problems(rows) == []
}

test "a wrapped name is joined, and a heading isn't" {
  expect purchases(["TEA 2.00", "JAM 3.00", "FREE RANGE", "  EGGS 4.00"])[2]
    == "Free range eggs: 4 dollars."
  expect purchases(["TEA 2.00", "JAM 3.00", "DAIRY", "EGGS 4.00"])[2] == "Eggs: 4 dollars."
  expect purchases(["PANTRY", "  TEA 2.00", "DAIRY", "  EGGS 4.00"])[1] == "Eggs: 4 dollars."
}

test "a price with no name still counts" {
  expect purchases(["TEA 2.00", "3.00", "TOTAL 5.00"])[1] == "Unnamed item on line 2: 3 dollars."
}

test "columns of quantities and unit prices are used if they multiply out" {
  expect purchases([each("2 MILK  1.50  3.00", "MILK  2  1.50  3.00", "MILK  2.00  1.50  3.00")])
    == ["Milk: 3 dollars, for 2 at 1 dollar 50 cents each."]
  expect problems(["2 MILK  1.50  3.50", "TOTAL 3.50"])
    == [`Unexplained: 1 dollar 50 cents on line 1, which reads "2 MILK 1.50 3.50".`]
}

test "a line whose price can't be read is pointed out when the sums fail" {
  expect problems(["SHOP", "TEA   2.00", "MILK  3.4O", "TOTAL 5.40"]) == [
    "The total is 3 dollars 40 cents more than the lines above add up to.",
    `Line 3 may have a damaged price. It reads "MILK 3.4O".`,
  ]
}

test "a deposit is part of the item that it's tucked under" {
  expect purchases(["COLA 4.00", "  CRV 6 @ 0.05  0.30", "  COUPON -1.00"])
    == ["Cola: 3 dollars 30 cents, including a deposit of 30 cents, after a coupon of 1 dollar."]
  expect purchases(["COLA 4.00", "DEPOSIT 0.30"])[1] == "Deposit: 30 cents."
}

test "a line may restate its price once" {
  expect problems(["TEA 2.00 2.00", "TOTAL 2.00"]) == []
  expect problems(["TEA 2.00 2.00 2.00", "TOTAL 2.00"])
    == [`Unexplained: 2 dollars on line 1, which reads "TEA 2.00 2.00 2.00".`]
}

table Product | text: Str {
  soap        | "SOAP"
  cleaner     | "EASY OFF"
  brakes      | "BRAKE DISC"
  mug         | "PROMO MUG"
  milk        | "SAVE A LOT MILK"
}

type Products = List<Product> where 1 <= it.size <= 6

// Each price is five times the last, so that no other way of counting can meet the total.
test "the total shows every product to be bought, whatever its name" (bought: Products) {
  var rows = List.filled_by(bought.size, at => "{bought[at].text} {Int(5).pow(at)}.00")
  rows.push("TOTAL {(Int(5).pow(bought.size) - 1) / 4}.00")
  expect purchases(rows).map(sentence => sentence.cut(':').0.upper_ascii())
    == bought.map(product => Text(product.text))
  expect problems(rows) == []
}
