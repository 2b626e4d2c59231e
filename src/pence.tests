// Prints any jumble of lines twice, with its small amounts as "£0.50" and as "50p". What's said
// about the two must be the same.
import ./hearing { heard, without_quotes }
import ./money
import ./spelling { in_figures }

// Each # stands for an amount of less than a pound.
table Label  | text: Str {
  tea        | "TEA"
  webcam     | "WEBCAM 1080p"
  milk       | "MILK 2pt"
  bag        | "# BAG"
  coupon     | "  COUPON"
  offer      | "ANY 2 FOR #"
  saved      | "  YOU SAVED"
  regular    | "  WAS"
  count      | "  2 @ #"
  times      | "  2x#"
  each_one   | "  # each"
  weight     | "  0.500 kg @ #/kg"
  per_weight | "  200g @ # per 100g"
  subtotal   | "SUBTOTAL"
  total      | "TOTAL"
  change     | "CHANGE"
}

table Figure     | text: Str {
  missing        | ""
  pound          | "£1.00"
  small          | "#"
  leading_minus  | "-#"
  trailing_minus | "#-"
  brackets       | "(#)"
  flagged        | "# A"
}

table Small | in_pounds: Str | in_pence: Str {
  nothing   | "£0.00"        | "0p"
  five      | "£0.05"        | "5p"
  quarter   | "£0.25"        | "25p"
  half      | "£0.50"        | "50p"
  most      | "£0.99"        | "99p"
}

data Printed { label: Label, in_label: Small, figure: Figure, amount: Small }

// The last digits of the prices line up.
fn print(rows: [Printed], written: fn(Small) -> Text) -> Text {
  var text = "JAM".pad_end(35) + "£2.00\n"
  for row in rows {
    (before, after) = row.figure.text.cut('#')
    figure = if after is none { Text(before) } else { before + written(row.amount) }
    text.add(row.label.text.replace("#", written(row.in_label)).pad_end(30))
    text.add("{figure.pad_start(10)}{after else ""}\n")
  }

  text
}

// A line that's read out is quoted as it was printed.
fn with_pence(sentence: Str) -> Text {
  var text = Text(sentence)
  for small in Small.all { text = text.replace(small.in_pounds, small.in_pence) }
  text
}

test "an amount in pence is read just as it would be with a pound sign" (
  rows: List<Printed>,
  is_currency_given: Bool,
) {
  currency: money.Currency? = if is_currency_given { :pounds } else { none }
  expect heard([print(rows, small => Text(small.in_pence))], currency)
    == heard([print(rows, small => Text(small.in_pounds))], currency).map(with_pence)
}

// The # stands for the unit price, and the ~ for the unit.
table Rated   | text: Str {
  slash       | "30.00 ~ @ #/~"
  close       | "30.00~@#/~"
  spaced      | "30.00 ~ x # / ~"
  per         | "30.00 ~ at # per ~"
  capital_per | "30.00 ~  # PER ~"
  per_hundred | "200 ~ @ #/100~"
  two_lines   | "30.00 ~\n@ #/~"
  alone       | "#/~"
  sized       | "2 ~ BOTTLE"
  pack        | "12 x 0.33~"
  off         | "COUPON -#/~"
}

table Spelling | text: Str | short: Str {
  l            | "L"       | "L"
  litre        | "litre"   | "L"
  litres       | "litres"  | "L"
  liter        | "Liter"   | "L"
  liters       | "LITERS"  | "L"
  kg           | "kg"      | "kg"
  g            | "g"       | "g"
}

type Pence = Int where 0 <= it <= 999
type Digit = Int where 0 <= it <= 9
type Arrangement = one_line | name_above | price_above | spread

data Fill {
  rated: Rated,
  unit: Spelling,
  pence: Pence,
  tenths: Digit?,
  arrangement: Arrangement,
  is_overcharged: Bool,
}

fn Fill.in_pence(self) -> Text { "{@pence}{@tenths.map(digit => ".{digit}") else ""}p" }

fn Fill.in_pounds(self) -> Text {
  "£{in_figures(@pence)}{@tenths.map(digit => "{digit}") else ""}"
}

fn Fill.print(self, rate: Str, unit: Str) -> Text {
  measure = @rated.text.replace("#", rate).replace("~", unit)
  cents = 30 * @pence + 3 * (@tenths else 0) + if @is_overcharged { 500 } else { 0 }
  price = "£{in_figures(cents)}"
  rows = match @arrangement {
    :one_line => "DIESEL {measure}   {price}"
    :name_above => "DIESEL\n{measure}   {price}"
    :price_above => "DIESEL   {price}\n  {measure}"
    :spread => "DIESEL\n{measure}\n{price}"
  }

  "{rows}\nTOTAL   {price}"
}

fn said(receipt: Str) -> List<Text> { without_quotes(heard([receipt])) }

test "a unit price reads the same in pence as in pounds" (fill: Fill) {
  expect said(fill.print(fill.in_pence(), fill.unit.text))
    == said(fill.print(fill.in_pounds(), fill.unit.text))
}

test "a unit reads the same however it's spelled" (fill: Fill) {
  // The L that ends "DIESEL 30.00 L" is a tax flag, and not a unit.
  if fill.rated == :two_lines and fill.arrangement == :one_line { return }
  expect said(fill.print(fill.in_pounds(), fill.unit.text))
    == said(fill.print(fill.in_pounds(), fill.unit.short))
}

test "a unit price in pence reads the same with a space before its p" (fill: Fill) {
  expect said(fill.print(fill.in_pence().replace("p", " p"), fill.unit.text))
    == said(fill.print(fill.in_pence(), fill.unit.text))
}

test "ppl reads as p/L does" (fill: Fill) {
  receipt = fill.print(fill.in_pence(), "L")

  // Far from any liters, "4ppl" is four people.
  if fill.in_pence().size <= 3 and fill.rated is :two_lines | :alone | :off { return }
  expect said(receipt.replace("p/L", each("ppl", " ppl", "PPL"))) == said(receipt)
}
