import ./hearing { heard, problems, purchases }
import ./money

const weighed = "Bananas: 1 dollar 24 cents, for 2.14 pounds at 58 cents per pound."

test "multiplication picks the item above or below, whatever the indentation" {
  weight = each("2.14 lb @ 0.58/lb", "   2.14 lb @ 0.58/lb")
  expect purchases(["BANANAS 1.24", weight, "TEA 2.00"]) == [weighed, "Tea: 2 dollars."]
  expect purchases(["TEA 2.00", weight, "BANANAS 1.24"]) == ["Tea: 2 dollars.", weighed]
}

test "a measure on the item's own line" {
  expect purchases(["BANANAS 2.14 lb @ 0.58/lb  1.24"]) == [weighed]
}

test "a price that's printed again beside its measure counts once" {
  rows = ["BANANAS 1.24", "2.14 lb @ 0.58/lb  1.24", "TOTAL 1.24"]
  expect purchases(rows) == [weighed]
  expect problems(rows) == []
}

test "a measure that fits only one item settles the one before it" {
  expect purchases(["TEA 2.00", "2 @ 1.00", "JAM 2.00", "4 @ 0.50", "HAM 5.00"])[..2]
    == ["Tea: 2 dollars, for 2 at 1 dollar each.", "Jam: 2 dollars, for 4 at 50 cents each."]
}

test "a tie goes by the receipt's habit, and then by indentation or a blank line" {
  counted = "2 dollars, for 2 at 1 dollar each."
  expect purchases([" 3 @ 1.00", "HAM 3.00", "TEA 2.00", " 2 @ 1.00", "JAM 2.00"])[2]
    == "Jam: {counted}"
  expect purchases(["TEA 2.00", " 2 @ 1.00", "JAM 2.00"])[0] == "Tea: {counted}"
  expect purchases(["TEA 2.00", "", " 2 @ 1.00", "JAM 2.00"])[1] == "Jam: {counted}"
}

test "a tie that nothing breaks is uncertain" {
  rows = ["TEA 2.00", "2 @ 1.00", "JAM 2.00", "TOTAL 4.00"]
  expect purchases(rows) == ["Tea: 2 dollars.", "Jam: 2 dollars."]
  expect problems(rows) == ["Uncertain: line 2, for 2 at 1 dollar each, may belong to Tea or Jam."]
}

test "a wrong product is announced, and the price stays as printed" {
  rows = ["BANANAS 1.42", "  2.14 lb @ 0.58/lb", "TEA 2.00", "TOTAL 3.42"]
  expect purchases(rows)[0].starts_with("Bananas: 1 dollar 42 cents")
  expect problems(rows) == [
    "Bananas: 2.14 pounds at 58 cents per pound comes to 1 dollar 24 cents, but the printed price is 1 dollar 42 cents.",
  ]
}

test "a weight with no unit price goes by the layout" {
  expect purchases(["HAM 4.00", "  0.50 lb", "TEA 2.00"])[0] == "Ham: 4 dollars, for 0.5 pounds."
}

test "a product may be the price before a saving, but a printed price comes first" {
  expect problems(["TEA 2.00", "  SAVED 1.00", "  3 @ 1.00", "TOTAL 2.00"]) == []
  expect purchases(["TEA 2.00", "  SAVED 1.00", "  3 @ 1.00", "JAM 3.00", "TOTAL 5.00"])[1]
    == "Jam: 3 dollars, for 3 at 1 dollar each."
}

test "a product may be the cost after a coupon, but nothing in between" {
  (rate, count) = each(("1.00", 0), ("0.75", 0), ("0.90", 1), ("1.25", 1))
  expect problems(["TEA 2.00", "  2 @ {rate}", "  COUPON -0.50", "TOTAL 1.50"]).size == count
}

test "a product that's too large to work out is still reported" {
  expect problems(["SAND 2.00", "  99999 kg @ 999999999999.99/g", "TOTAL 2.00"])[0]
    .contains(" comes to far more, ")
}

test "half a pound isn't heard as five pounds, or as two" {
  expect purchases(["HAM 2.00", "  {each(".5", "1/2")} lb @ 4.00/lb"])
    == ["Ham: 2 dollars, for 0.5 pounds at 4 dollars per pound."]
}

type Eighths = Int where 1 <= it <= 40
type Spelling = decimal | no_zero | fraction | pounds_and_ounces

fn Spelling.print(self, eighths: Int) -> Text {
  (whole, rest) = (eighths / 8, eighths % 8)
  if rest == 0 { return "{whole} lb" }
  decimals = "{rest * 125}".trim_chars("0")
  pounds = if whole == 0 { "" } else { "{whole}" }
  match self {
    :decimal => "{whole}.{decimals} lb"
    :no_zero => "{pounds}.{decimals} lb"
    :fraction => "{pounds} {rest / rest.gcd(8)}/{8 / rest.gcd(8)} lb".trim()
    :pounds_and_ounces => "{whole} lb {rest * 2} oz"
  }
}

// At 8 dollars a pound, each eighth costs a dollar.
test "a weight multiplies out in the same way however it's spelled" (
  eighths: Eighths,
  spelling: Spelling,
  charged: Eighths,
) {
  receipt = each("HAM $.00\n  #", "HAM # $.00", "HAM\n#\n$.00")
    .replace("#", "{spelling.print(eighths)} @ 8.00/lb")
    .replace("$", "{charged}")
  total = "TOTAL {charged}.00"
  rows: List<Str> = [receipt, total]
  expect purchases(rows)[0].starts_with("Ham: {charged} dollar")
  expect problems(rows).size == if charged == eighths { 0 } else { 1 }
  expect problems(rows).all(problem => problem.contains(" comes to {eighths} dollar"))
}

test "an overcharge is noticed when the count has no @ right after it" {
  expect problems(["TEA", "Qty: 3  1.00 each  4.00", "TOTAL 4.00"])
    == ["Tea: 3 at 1 dollar each comes to 3 dollars, but the printed price is 4 dollars."]
  expect problems(["3 TEA @ 1.00  4.00", "TOTAL 4.00"])
    == [`Unexplained: 1 dollar on line 1, which reads "3 TEA @ 1.00 4.00".`]
}

// N stands for the count, U for the unit price, and $ for the price.
table Counted   | text: Str {
  at            | "TEA $\n  N @ U"
  labeled       | "TEA $\n  Qty: N  U each"
  labeled_named | "TEA  Qty N  U ea  $"
  labeled_below | "TEA\nQty: N  U each  $"
  spread        | "TEA\nQty N\nU each\n$"
  spread_at     | "TEA\nQty: N\n@ U\n$"
  spread_after  | "TEA $\n  Qty N\n  U each"
  unlabeled     | "TEA\nN  U each  $"
  first         | "N TEA @ U  $"
  first_times   | "N x TEA @ U  $"
  first_above   | "N TEA $\n  @ U each"
  column        | "TEA  N  U each  $"
  cans          | "TEA $\n  N cans @ U"
}

type Several = Int where 2 <= it <= 12

test "a count and a unit price are tested against the price, wherever they stand" (
  counted: Counted,
  count: Several,
  unit_price: Several,
  charged: Several?,
) {
  price = (charged else count) * unit_price
  item =
    counted.text.replace("N", "{count}").replace("U", "{unit_price}.00").replace("$", "{price}.00")
  expect problems(["JAM 0.25", item, "TOTAL {price}.25"]).is_empty()
    == (price == count * unit_price)
}

test "a number in a name isn't a count, if just one was bought" {
  expect problems([each("12 EGGS", "PHONE 15"), "@ 3.00 each  3.00", "TOTAL 3.00"]) == []
}

// The # stands for the price.
table Pump   | text: Str {
  close      | "FUEL\n10.000G @ 3.499/G  #"
  spaced     | "FUEL 10.000 G x 3.499 per G  #"
  below      | "FUEL  #\n  10G  3.499/G"
  spread     | "FUEL\n10.000G\n@ 3.499/G\n#"
  rate_first | "FUEL\n@ 3.499/G\n10.000 G\n#"
  bare_rate  | "FUEL\n10.000G @ 3.499  #"
}

test "a capital G is a gallon just in dollars and to three places, and multiplies out either way" (
  pump: Pump,
  currency: money.Currency,
  is_capital: Bool,
  has_three_places: Bool,
  is_overcharged: Bool,
) {
  price = "{currency.sign}{if is_overcharged { 44 } else { 34 }}.99"
  printed = pump.text
    .replace("G", if is_capital { "G" } else { "g" })
    .replace("3.499", if has_three_places { "3.499" } else { "3.50" })
    .replace("#", if has_three_places { price } else { price.replace("4.99", "5.00") })
  unit = if is_capital and has_three_places and currency == :dollars { "gallon" } else { "gram" }
  said = purchases([printed])[0]
  expect said.contains(", for 10 {unit}s at ") and said.ends_with(" per {unit}.")
  expect problems([printed]).any(problem => problem.contains(" comes to ")) == is_overcharged
}

test "a G goes by the unit beside it, so that the two are still multiplied" {
  (quantity, rate, unit) = each(
    ("10 GAL", "1.000/G", "gallon"),
    ("10 G", "1.000/GAL", "gallon"),
    ("0.5 KG", "0.020/G", " gram"),
    ("500 g", "0.020/G", " gram"),
    ("500 G", "20.000/KG", "500 grams"),
    ("500 G", "2.000/100G", "500 grams"),
  )
  said = problems(["TEA", "{quantity}{each(" ", "\n")}@ {rate}", "11.00", "TOTAL 11.00"])
  expect said is [problem] and problem.contains(unit) and problem.contains(" comes to 10 dollars,")
}

// N stands for the number, U and V for the unit, and R for the unit price.
table Phrase  | text: Str {
  plain       | "N U @ R/V"
  rate_first  | "R/V x N U"
  at_first    | "@ R per V * N U"
  net         | "N U (NET) @ R/V"
  coded       | "N U @ USD R/V"
  coded_first | "USD R/V × N U"
  bare_coded  | "N U  USD R per V"
}

table Word  | text: Str   | short: Str {
  lb        | "lb"        | "lb"
  pound     | "pound"     | "lb"
  pounds    | "POUNDS"    | "lb"
  ounces    | "Ounces"    | "oz"
  grams     | "grams"     | "g"
  kilograms | "KILOGRAMS" | "kg"
  gallons   | "GALLONS"   | "gal"
}

table Amount | text: Str {
  whole      | "2"
  cents      | "2.00"
  fraction   | "1 1/2"
}

type Charged = Int where 2 <= it <= 5

test "a weight and its unit price read the same however they're phrased" (
  phrase: Phrase,
  amount: Amount,
  unit: Word,
  per: Word,
  charged: Charged,
) {
  shape = each("HAM\n#\n$", "HAM\n#  $", "HAM  #  $", "HAM  $\n  #", "#\nHAM  $")
  receipt = "{shape}\nTOTAL  $".replace("$", "{charged}.00")
  spelled = phrase.text
    .replace("N U", "{amount.text} {unit.text}")
    .replace("R/V", "2.00/{per.text}")
    .replace("R per V", "2.00 per {per.text}")
  expect heard([receipt.replace("#", spelled)])
    == heard([receipt.replace("#", "{amount.text} {unit.short} @ 2.00/{per.short}")])
}

test "a weight that's spelled out may be on the line above its unit price" {
  expect purchases(["HAM", each("2 POUNDS", "2.00 POUNDS"), "@ 1.50/LB", "3.00"])
    == ["Ham: 3 dollars, for 2 pounds at 1 dollar 50 cents per pound."]
}

test "pounds may still be money or a cake" {
  expect problems(["TEA 5.00", "TOTAL 5.00", "WIN 9.00 POUNDS"])
    == [`Unexplained: 9 dollars on line 3, which reads "WIN 9.00 POUNDS".`]
  expect purchases(["2 @ 3.00 POUND CAKE  6.00"])
    == ["Pound cake: 6 dollars, for 2 at 3 dollars each."]
}

test "a size that's spelled out isn't multiplied by a price for each" {
  expect heard(["COFFEE 500 GRAMS @ 4.00  4.00", "1 GALLON", "JAM 3.00", "TOTAL 7.00"]) == [
    "2 purchases.",
    "Coffee 500 grams: 4 dollars, at 4 dollars each.",
    "Jam: 3 dollars.",
    "Total: 7 dollars.",
    "Everything adds up.",
  ]
}

test "a price after the flag X isn't a weight" {
  expect purchases(["HAM", "1.50/lb X 3.00"]) == ["Ham: 3 dollars, at 1 dollar 50 cents per pound."]
}
