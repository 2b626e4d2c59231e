import ./hearing { heard, problems, purchases }

type Number = Int where 0 <= it <= 120

test "a number from 1 to 99 is a count if X or QTY follows, and is spoken unless it's 1" (
  number: Number,
) {
  mark = each(" X", "x", "X", " x", " ×", " QTY", " Qty:", " X 554433")
  said = heard([each("{number}{mark} COLA 3.00", "{number}{mark} COLA\n3.00")])
  if number == 0 or number > 99 {
    expect said[0] == "1 purchase." and said[1].starts_with("{number}")
  } else if number == 1 {
    expect said[..2] == ["1 purchase.", "Cola: 3 dollars."]
  } else {
    expect said[..2] == ["1 purchase, {number} items.", "Cola: 3 dollars, for {number}."]
  }
}

test "only the first number leaves the name" {
  (name, said) = each(
    ("2 X 12 GRAIN BREAD", "12 grain bread"),
    ("2 X GV MILK", "GV milk"),
    ("2 X #3 MEAL", "#3 meal"),
    ("2 X - COLA", "Cola"),
    ("2 QTY 7UP", "7up"),
    ("2 1 LB CAKE", "1 pound cake"),
    ("2 POUND CAKE", "Pound cake"),
    ("2 X-RAY", "X-ray"),
  )
  expect purchases(["{name}  50.00", "1 TEA  1.00"])[0] == "{said}: 50 dollars, for 2."
}

type Several = Int where 1 <= it <= 4
type Numbers = List<Several?> where 1 <= it.size <= 4

test "bare numbers are counts if several purchases all have one, and they aren't 1, 2, 3" (
  numbers: Numbers,
) {
  var rows = List<Text>(), as_counts = List<Text>(), as_names = List<Text>(), is_run = true
  for at, number in numbers {
    price = 4 + at  // At one price, they'd be repeats.
    rows.push("{number.map(n => "{n}") else ""} TEA {price}.00")
    as_counts.push("Tea: {price} dollars{if number == 1 { "" } else { ", for {number else 0}" }}.")
    as_names.push("{number.map(n => "{n} tea") else "Tea"}: {price} dollars.")
    is_run = is_run and number == at + 1
  }

  are_counts = numbers.size > 1 and not numbers.has(none) and not is_run
  expect purchases(rows) == if are_counts { as_counts } else { as_names }
}

test "a size, a percentage or a long number doesn't begin a name with a count" {
  name = each("2% MILK", "2 % MILK", "7UP", "2X4 STUD", "2 LB SUGAR", "1 GAL MILK", "100 NAPKINS")
  expect purchases(["12 GRAIN BREAD 3.00", "{name} 2.00"])[0] == "12 grain bread: 3 dollars."
}

test "lines that are numbered aren't counted, even if a coupon takes a number" {
  expect purchases(["1 TEA 2.00", "2 TEA COUPON -0.50", "3 JAM 3.00"])[1] == "3 jam: 3 dollars."
}

test "a count and a unit price read just as they do with an @" (count: Several, charged: Several) {
  price = "{charged * 2}.00"
  item = each("# X TEA $\n  2.00 each", "# X TEA @ 2.00  $", "# TEA\n@ 2.00\n$")
  expect heard(["5 JAM 0.25", item.replace("#", "{count}").replace("$", price)])
    == heard(["5 X JAM 0.25", "TEA {price}", "  {count} @ 2.00"])
}

test "a count shows whose a unit price is" {
  expect purchases(["1 STEAK 17.00", "  8.50 each", "2 BURGER 17.00", "1 TEA 1.00"])[..2]
    == ["Steak: 17 dollars.", "Burger: 17 dollars, for 2 at 8 dollars 50 cents each."]
  expect problems(["2 X TEA 6.00", "2.00 each", "JAM 1.00", "TOTAL 7.00"])
    == ["Tea: 2 at 2 dollars each comes to 4 dollars, but the printed price is 6 dollars."]
}

test "a unit price in a column is the count's only if it multiplies out" {
  expect purchases(["2 X TEA  1.50  3.00"]) == ["Tea: 3 dollars, for 2 at 1 dollar 50 cents each."]
  expect problems(["2 X TEA  1.50  3.50", "TOTAL 3.50"])
    == [`Unexplained: 1 dollar 50 cents on line 1, which reads "2 X TEA 1.50 3.50".`]
}

test "a count isn't multiplied by a price per weight" {
  rows = ["2 X HAM 3.00", "  @ 4.00/lb", "TOTAL 3.00"]
  expect purchases(rows) == ["Ham: 3 dollars, for 2, at 4 dollars per pound."]
  expect problems(rows) == []
}

test "a purchase's own weight or count outranks the number, which stays if it says more" {
  (name, measure, said) = each(
    ("1 FIGS", "3 @ 1.00", "Figs: 3 dollars, for 3 at 1 dollar each."),
    ("3 X FIGS", "3 @ 1.00", "Figs: 3 dollars, for 3 at 1 dollar each."),
    ("6 FIGS", "3 @ 1.00", "6 figs: 3 dollars, for 3 at 1 dollar each."),
    ("2 X FIGS", "1 @ 3.00", "2 X figs: 3 dollars, for 1 at 3 dollars each."),
    ("1 FIGS", "0.5 lb", "Figs: 3 dollars, for 0.5 pounds."),
    ("6 FIGS", "3 lb @ 1.00/lb", "6 figs: 3 dollars, for 3 pounds at 1 dollar per pound."),
  )
  expect purchases(["4 TEA 2.50", "{name} 3.00", "  {measure}"])[1] == said
}

// N stands for the count, and $ for the price.
table Labeled  | text: Str {
  own_line     | "SOUP\nQTY N\n$"
  with_colon   | "SOUP\n  Qty: N\n$"
  in_full      | "SOUP\nQuantity N\n$"
  among_codes  | "SOUP\n554433\nQTY N\nF\n$"
  beside_price | "SOUP\n  QTY N  $"
  beside_name  | "SOUP QTY N\n$"
  one_line     | "SOUP  QTY:N  $"
  in_brackets  | "SOUP (QTY N)  $"
  with_unit    | "SOUP QTY N EA  $"
}

type Many = Int where 1 <= it <= 999

test "QTY between a name and its price is a count, and is multiplied by a unit price" (
  labeled: Labeled,
  count: Many,
) {
  item = labeled.text.replace("N", "{count}").replace("$", "3.00")
  expect heard(["TEA 2.00", "JAM 1.00", item])[0]
    == if count == 1 { "3 purchases." } else { "3 purchases, {(count + 2).with_commas()} items." }
  expect purchases([item]) == ["Soup: 3 dollars{if count == 1 { "" } else { ", for {count}" }}."]
  expect heard([item, "  1.00 each"]) == heard(["SOUP 3.00", "  {count} @ 1.00"])
}

test "QTY isn't a count below the price, with no name, or before a weight" {
  expect purchases(["SOUP 3.00", "QTY 3"]) == ["Soup: 3 dollars."]
  expect purchases(["QTY 3  3.00"]) == ["Qty 3: 3 dollars."]
  expect purchases(["HAM QTY 3 LB  3.00"]) == ["Ham qty 3 pounds: 3 dollars."]
}

test "QTY outranks a number before the name, and a weight outranks both" {
  (name, said) = each(("1 X FIGS", "Figs"), ("3 X FIGS", "Figs"), ("6 X FIGS", "6 X figs"))
  expect purchases([name, "QTY 3", "3.00"]) == ["{said}: 3 dollars, for 3."]
  expect purchases(["FIGS", "QTY 3", "3.00", "  0.5 lb"]) == ["Figs: 3 dollars, for 0.5 pounds."]
}
