import ./money { Money }

fn only_line(text: Str) -> Line { read(text).lines[0] }

test "a line is split into its name, measure and price" {
  line = only_line("  BANANAS 004011 2.14 lb @ 0.58/lb   1.24 F")
  expect (line.indent, line.name, line.value()) == (2, "Bananas", 1.24)
  expect line.codes == ["4011"]
  expect line.rate?.value == 0.58
  expect line.ends_with_price
}

test "sizes and percentages aren't amounts" {
  receipt = read("COLA 1.25L   2.49 L\nHAM 0.50 LB  4.00\nTAX 8.25%  0.54\nJUICE 1.75L")
  expect receipt.amounts.map(amount => amount.value) == [2.49, 4.00, 0.54]
  expect receipt.lines[3].is_only_text()
}

test "a named line's only amount is its price" {
  line = only_line(each("SOUP 2 FOR 5.00", "SOUP  5.00 EACH", "SOUP 2 x  5.00"))
  expect line.value() == 5 and line.measure is none
}

test "a weight alone is a measure" {
  line = only_line(each("2.14 lb", "NET WT 2.14 LB"))
  expect line.measure?.quantity?.count == 2.14 and not line.has_name()
}

test "every amount of a line is kept" {
  line = only_line("MILK  4.00  2 @ 1.50  3.00")
  expect (line.others.map(amount => amount.id), line.rate?.id, line.price?.id) == ([0], 1, 2)
}

test "an amount in another currency, or in part of a cent, is never a price" {
  receipt = read("TEA £2.00\nJAM £3.00\nCARD €5.80\nFUEL £1.459")
  expect receipt.currency == :pounds
  expect receipt.amounts.size == 4
  expect receipt.lines.map(line => line.price is none) == [false, false, true, true]
  expect receipt.lines.map(line => line.others.size) == [0, 0, 0, 1]
  expect read("2 @ €1.00", :pounds).lines[0].measure is none
  expect read("TEA 2,00 EUR").currency == :euros
  expect read("TEA 2.00", :euros).amounts[0].currency == :euros
}

test "blank lines and rules are breaks, whatever ends a line" {
  end = each("\n", "\r\n", "\r")
  receipt = read(["A 1.00", "-----", "B 2.00", "C 3.00"].join(end))
  expect receipt.lines.map(line => (line.number, line.follows_break))
    == [(1, false), (3, true), (4, false)]
}

test "amounts that can't be added up are refused" {
  expect read("A 1.00\nB 1000000000000.00") fails amounts.TooLarge { line: 2 }
  expect read("A 999999999999.99\n".repeat(11)) fails amounts.TooLarge { line: 11 }
}

test "pence are amounts only on a receipt in pounds" {
  expect read(each("TEA £2.00\nGUM 75p", "TEA 2.00 GBP\nGUM\n75p")).amounts.last()?.value == 0.75
  expect read("GUM 5p", :pounds).amounts.map(amount => amount.value) == [0.05]
  expect read(each("GUM 75p", "GUM 75p\nEUR")).amounts == []
  expect read("TEA £2.00\nGUM 75p", each(Currency.dollars, Currency.euros)).amounts.size == 1
  expect read("TEA $2.00\nJAM $3.00\nHAM £4.00\nGUM 75p").amounts.size == 3
}

test "pence have one or two digits, and a small p right after them" {
  expect read(
    each("TV 1080p", "TV 720p", "GUM 75P", "GUM 75 p", "MILK 2pt", "1.5p"),
    :pounds,
  ).amounts == []
  expect read("TEA £1.50p").amounts.map(amount => amount.value) == [1.50]
}

test "a unit price in pence may have three digits and a decimal place" {
  (text, value) = each(
    ("145.9p/L", "1.459"),
    ("145,9p per litre", "1.459"),
    ("120p PER kg", "1.20"),
    ("120p/100g", "1.20"),
    ("1.5p/g", "0.015"),
    ("120 p/kg", "1.20"),
    ("145.9ppl", "1.459"),
  )
  expect read(text, :pounds).lines[0].rate?.value == Money.read(value)
  expect read(text, each(Currency.dollars, Currency.euros)).amounts == []
}

test "longer pence need a slash or a per, and then a unit" {
  expect read(
    each(
      "120p",
      "145.9p",
      "720p/1080p",
      "720p/60",
      "720p per eye",
      "120p kg",
      "1080p/L",
      "120P/kg",
      "120  p/kg",
      "4ppl",
    ),
    :pounds,
  ).amounts == []

  expect read("£2 p/kg").amounts.map(amount => amount.value) == [2]

  // Two decimal places make an amount in pounds, with a p or without.
  expect read("1.25p/g", :pounds).amounts.map(amount => amount.value) == [1.25]
}

test "a unit that's spelled out is never a tax flag" {
  expect only_line("DIESEL 30.00 {each("litre", "LITRES", "liter", "Liters")}").is_only_text()
  expect only_line("DIESEL 30.00 L").value() == 30
}

test "the thousands aren't dropped when a space or an apostrophe marks them" {
  price = each("1 299,00 €", "1'299.00")
  expect read("TV  {price}\nTOTAL  {price}").amounts.map(amount => amount.value) == [1299, 1299]
}
