import ./spelling { in_figures }

fn money_in(line: Str) -> List<Money> {
  split(line).filter_map(token => token.figure).filter(f => f.looks_like_money()).map(f => f.value)
}

test "the ways to print a price" {
  line = each("3.49", "$3.49", "$  3.49", "3,49 €", "£3.49", "3.49F", "MILK....3.49", "349¢")
  expect money_in(line) == [3.49]
}

test "the ways to print a minus" {
  line =
    each("-1.50", "1.50-", "1.50-F", "1.50 -", "(1.50)", "-$1.50", "$-1.50", "−1,50", "1.50 CR")
  expect money_in("COUPON  {line}") == [-1.50]
  expect money_in("COUPON   - 1.50") == [-1.50]
}

test "a dash isn't always a minus" {
  expect money_in(each("MILK - 3.49", "MILK-----3.49", "MILK ---3.49", "3.49 - MILK")) == [3.49]
  expect money_in(each("8.00-22.00", "8.00 - 22.00")) == [8, 22]
}

test "thousands, whole amounts and bare cents" {
  expect money_in(each("1,234.50", "1.234,50", "1234.50")) == [1234.50]
  expect money_in("WIN $1,000 OR $5") == [1000, 5]
  expect money_in("GUM .99") == [0.99]
}

test "a dot before or after an amount doesn't hide it" {
  expect money_in("YOU SAVED .99.") == [0.99]
  expect money_in(each("TEA . . .123.49", "TEA . . .123,49")) == [123.49]
  expect money_in("TEA . . .12,50") == [12.50]
}

test "dates, phone numbers and bar codes aren't money" {
  expect money_in("12.05.2026 12.05.26 555.123.4567 14:32 00787423518612345678901 1.5") == []
}

test "an amount that's too large is refused" {
  expect money_in("999999999999.99") == [999999999999.99]
  expect split("1000000000000.00") fails TooLarge {}
}

test "columns allow for tabs and accents" {
  expect split("\tCAFÉ  1.00-").map(token => (token.start, token.end)) == [(8, 12), (14, 18)]
}

test "any printed amount is read back exactly" (cents: u32, is_negative: Bool) {
  sign = if is_negative { "-" } else { "" }
  units = Int(cents) * if is_negative { -100 } else { 100 }
  line = "TEA  {sign}{in_figures(cents, between: ",")}"
  expect money_in(line) == [Money.units(units)]
}
