// Prints any jumble of lines twice, with its small amounts as "£0.50" and as "50p". What's said
// about the two must be the same.
import ./money
import ./reading { sentences }

// Each # stands for an amount of less than a pound.
table Label  | text: Str {
  tea        | "TEA"
  webcam     | "WEBCAM 1080p"
  milk       | "MILK 2pt"
  bag        | "# BAG"
  coupon     | "  COUPON"
  offer      | "ANY 2 FOR #"
  saved      | "  YOU SAVED"
  regular    | "  WAS"
  count      | "  2 @ #"
  times      | "  2x#"
  each_one   | "  # each"
  weight     | "  0.500 kg @ #/kg"
  per_weight | "  200g @ # per 100g"
  subtotal   | "SUBTOTAL"
  total      | "TOTAL"
  change     | "CHANGE"
}

table Figure     | text: Str {
  missing        | ""
  pound          | "£1.00"
  small          | "#"
  leading_minus  | "-#"
  trailing_minus | "#-"
  brackets       | "(#)"
  flagged        | "# A"
}

table Small | in_pounds: Str | in_pence: Str {
  nothing   | "£0.00"        | "0p"
  five      | "£0.05"        | "5p"
  quarter   | "£0.25"        | "25p"
  half      | "£0.50"        | "50p"
  most      | "£0.99"        | "99p"
}

data Printed { label: Label, in_label: Small, figure: Figure, amount: Small }

// The last digits of the prices line up.
fn print(rows: [Printed], written: fn(Small) -> Text) -> Text {
  var text = "JAM".pad_end(35) + "£2.00\n"
  for row in rows {
    (before, after) = row.figure.text.cut('#')
    figure = if after is none { Text(before) } else { before + written(row.amount) }
    text.add(row.label.text.replace("#", written(row.in_label)).pad_end(30))
    text.add("{figure.pad_start(10)}{after else ""}\n")
  }

  text
}

// A line that's read out is quoted as it was printed.
fn with_pence(sentence: Str) -> Text {
  var text = Text(sentence)
  for small in Small.all { text = text.replace(small.in_pounds, small.in_pence) }
  text
}

test "an amount in pence is read just as it would be with a pound sign" (
  rows: List<Printed>,
  is_currency_given: Bool,
) {
  currency: money.Currency? = if is_currency_given { :pounds } else { none }
  expect sentences(print(rows, small => Text(small.in_pence)), currency)
    == sentences(print(rows, small => Text(small.in_pounds)), currency).map(with_pence)
}
