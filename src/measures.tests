fn measure_in(line: Str) -> Measure {
  find_rate(tokens.split(line))?.measure else panic("no measure")
}

fn spoken(line: Str) -> Text { measure_in(line).say(:dollars) }

test "the ways to print a weight and its price" {
  line = each(
    "2.14 lb @ 0.58/lb",
    "2.14 lb. @ 1 lb. /0.58",
    "BANANAS 2.14LB @ $0.58 per LB  1.24",
    "2.14 lb NET x 0.58 lb",
    "2.14 lb  0.58/lb",
    "2.14 lb @ .58",
  )
  expect spoken(line) == "2.14 pounds at 58 cents per pound"
  expect measure_in(line).fit(1.24) == :fits
}

test "counts and offers" {
  expect spoken(each("3 @ 0.98", "3 AT 1 FOR 0.98", "3x0,98", "3 EA @ 0.98 EA"))
    == "3 at 98 cents each"
  expect spoken("1 @ 3/1.00") == "1 at 3 for 1 dollar"
  expect spoken("2 FOR 5.00") == "at 2 for 5 dollars"
  expect spoken("10.5 GAL @ 3.499/GAL") == "10.5 gallons at 3 dollars 49.9 cents per gallon"
}

test "sizes, percentages and prices aren't measures" {
  line = each("COLA 12 x 0.33L 4.99", "TAX @ 8.25% 0.99", "FLOUR 5 LB 3.49", "1/2 GAL 2.00 X")
  expect find_rate(tokens.split(line)) is none
}

test "the figure before a unit is a pack's size only in small units" {
  expect find_rate(tokens.split("12 x 0.33{each("L", "litres", "ML", "g", "OZ")}")) is none
  expect measure_in("12 x 0.33{each("KG", "lb", "GAL", "LTR")}").rate?.price == 0.33
}

test "a currency's code is passed over beside a unit price, even CAD" {
  rate = each("# 0.50/lb", "0.50 #/lb").replace("#", each("USD", "CAD", "GBP", "EUR"))
  expect spoken("2 lb @ {rate}") == "2 pounds at 50 cents per pound"
}

test "a product may be rounded either way, and no further" {
  third = measure_in("1 @ 3 FOR 1.00")
  expect third.fit(each(0.33, 0.34)) == :fits
  expect third.fit(each(0.32, 0.35)) == :misses
  expect measure_in("2 @ 1.50").fit(each(2.99, 3.01)) == :misses
}

test "units are converted within a scale, and not across scales" {
  expect measure_in("8 oz @ 4.00/lb").product() == 2.00
  expect measure_in("0,250 kg x 1,20 EUR/100g").fit(3.00) == :fits
  expect measure_in("1 kg @ 4.00/lb").fit(4.00) == :untested
}

test "an offer with no quantity is never called wrong" {
  expect measure_in("2 FOR 5.00").fit(each(2.50, 5.00, 10.00)) == :fits
  expect measure_in("2 FOR 5.00").fit(7.00) == :untested
}

test "the largest figures don't overflow" {
  huge = measure_in("99999.9999 kg @ 999999999999.99/0.0001 g")
  expect huge.fit(1.00) == :misses
  expect huge.product() is none
}
