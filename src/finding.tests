// Prints amounts among other text, and expects each to be found and heard. The tests keep their own
// list of what they printed, so they notice an amount that the program never saw.
import ./hearing { heard, problems }
import ./money { Currency, Money }
import ./receipts
import ./spelling { in_figures }

// The # stands for the digits.
table Dress    | text: Str  | is_negative: Bool | currency: Currency {
  bare         | "#"        | false             | :pounds
  sign         | "£#"       | false             | :pounds
  spaced_sign  | "£ #"      | false             | :pounds
  dollars      | "$#"       | false             | :dollars
  euros        | "#€"       | false             | :euros
  spaced_euros | "# €"      | false             | :euros
  code_after   | "# EUR"    | false             | :euros
  code_before  | "USD #"    | false             | :dollars
  own_code     | "# GBP"    | false             | :pounds
  flagged      | "#F"       | false             | :pounds
  labeled      | "DUE:#"    | false             | :pounds
  dots         | "TEA....#" | false             | :pounds
  spaced_dots  | "TEA . .#" | false             | :pounds
  dashes       | "TEA----#" | false             | :pounds
  starred      | "**#* F"   | false             | :pounds
  full_stop    | "#."       | false             | :pounds
  comma        | "#,"       | false             | :pounds
  each_one     | "# EA"     | false             | :pounds
  per_weight   | "#/kg"     | false             | :pounds
  counted      | "3 @ #"    | false             | :pounds
  offer        | "2 FOR #"  | false             | :pounds
  minus        | "-#"       | true              | :pounds
  long_minus   | "−#"       | true              | :pounds
  minus_sign   | "-£#"      | true              | :pounds
  sign_minus   | "$-#"      | true              | :dollars
  minus_after  | "#-"       | true              | :pounds
  brackets     | "(#)"      | true              | :pounds
  angles       | "<£#>"     | true              | :pounds
  credit       | "# CR"     | true              | :pounds
}

// None of these has an amount.
table Filler | text: Str {
  name       | "OAT MILK"
  coupon     | "COUPON"
  tax        | "TAX"
  total      | "TOTAL"
  code       | "004011"
  bar_code   | "00787423518612345"
  date       | "12.05.2026"
  phone      | "555.123.4567"
  percent    | "8.25%"
  size       | "COLA 1.25ML PACK"
  screen     | "TV 1080p"
  accented   | "CAFÉ"
}

table Sign | text: Str {
  dollar   | "$"
  euro     | "€"
  cent     | "¢"
  yen      | "¥"
}

table Mark | text: Str {
  nothing  | ""
  point    | "."
  comma    | ","
}

type Digit = Int where 0 <= it <= 9
type Digits = point | comma | grouped | grouped_by_points | no_zero
type Cents = Int where 0 <= it <= 999_999_999
type Piece = amount(Dress, Digits, Cents) | filler(Filler)
type Pieces = List<Piece> where it.size <= 5

fn Digits.print(self, cents: Int) -> Text {
  match self {
    :point => in_figures(cents)
    :comma => in_figures(cents, mark: ",")
    :grouped => in_figures(cents, between: ",")
    :grouped_by_points => in_figures(cents, between: ".", mark: ",")
    :no_zero => in_figures(cents).trim_prefix("0")
  }
}

fn Piece.print(self) -> Text {
  match self {
    // The 99 of "TEA....99" could be anything.
    :amount(:dots | :spaced_dots, :no_zero, cents) => "TEA {Digits.no_zero.print(cents)}"
    :amount(dress, digits, cents) => dress.text.replace("#", digits.print(cents))
    :filler(filler) => filler.text
  }
}

fn Piece.planted(self) -> (Money, Currency)? {
  :amount(dress, _, cents) = self else return none
  (Money.units(cents * if dress.is_negative { -100 } else { 100 }), dress.currency)
}

fn print(rows: [Pieces]) -> Text {
  rows.map(row => row.map(piece => piece.print()).join("  ")).join("\n")
}

test "the amounts that are found are just those that were printed" (rows: List<Pieces>) {
  printed = rows.flat_map(row => row.filter_map(piece => piece.planted()))
  receipt = receipts.read(print(rows), :pounds)
  expect receipt.unreadable == []
  expect receipt.amounts.map(amount => (Money(amount.value), amount.currency)) == printed
}

test "a number that multiplies an amount is a quantity, and is heard as one" {
  expect heard(["TEA  2.50{each("*", " X")}  1.20  3.00"])[1]
    == "Tea: 3 dollars, for 2.5 at 1 dollar 20 cents each."
}

test "a figure with a currency sign is quoted if it can't be read as an amount" {
  figure =
    each("$1.23456", "1,23456€", "$1,23,456.00", "$.5", "¥500", "¥ 500", "¥-500", "50000₩", "5 €")
  expect problems(["TEA $2.00", "TOTAL $2.00", "FEE {figure}"])
    == ["Unexplained: a figure on line 3, which reads \"FEE {figure}\"."]
  expect heard(["TEA {figure}"]).last()
    == "Unexplained: a figure on line 1, which reads \"TEA {figure}\"."
}

test "a quote closes up a figure and its sign, whether or not it can be read" {
  figure = each("1,23456", "1,23")
  expect problems(["TEA $2.00", "TOTAL $2.00", "FEE {figure} €"])[0].ends_with("\"FEE {figure}€\".")
}

test "a currency sign that has no figure, or has an amount, needs no explaining" {
  expect problems([
    "SAVE $$ TODAY",
    each("2 TEA $ 2.00", "TEA 2 $ 2.00", "TEA 554433 $\n2.00"),
    "TOTAL $2.00",
  ]) == []
}

test "no figure that touches a currency sign goes unheard" (
  parts: List<(Mark, Digit)>,
  sign: Sign,
  is_sign_last: Bool,
) {
  digits = "1" + parts.first_items(8).map(((mark, digit)) => "{mark.text}{digit}").join("")
  figure = if is_sign_last { digits + sign.text } else { sign.text + digits }
  expect problems(["TEA $2.00", "TOTAL $2.00", "WIN {figure}"])
    .any(problem => problem.ends_with("\"WIN {figure}\"."))
}

test "an amount with another currency's code isn't added to the rest" {
  jam = each("JAM 3.00 EUR", "JAM EUR 3.00")
  expect problems(["TEA $2.00", jam, "TOTAL $5.00"]) == [
    "The total is 3 dollars more than the lines above add up to.",
    "Unexplained: 3 euros on line 2, which reads \"{jam}\".",
  ]
}

test "codes beside amounts show a receipt's currency, as signs do" {
  card = each("CARD 2.30 USD", "CARD $2.30")
  expect heard(["TEA 2,00 EUR", "TOTAL 2,00 EUR", card])[1..] == [
    "Tea: 2 euros.",
    "Total: 2 euros.",
    "1 thing to check.",
    "Unexplained: 2 dollars 30 cents on line 3, which reads \"{card}\".",
  ]
}

test "a code that stands apart, or follows another figure, isn't an amount's" {
  expect problems([each("PALLET EUR   9.00", "SHOES 42 EUR 9.00"), "TOTAL $9.00"]) == []
  expect receipts.read("2.00 USD 1.85 EUR").amounts.map(amount => amount.currency)
    == [:dollars, :euros]
}

table Grouping | between: Str | mark: Str {
  commas       | ","          | "."
  points       | "."          | ","
  apostrophes  | "'"          | "."
  curly        | "’"          | "."
  spaces       | " "          | ","
  no_break     | "\u{a0}"     | ","
  narrow       | "\u{202f}"   | ","
}

fn Grouping.print(self, cents: Int) -> Text { in_figures(cents, @between, @mark) }

type Prices = List<Cents> where 1 <= it.size <= 5

test "a receipt reads the same however its thousands are marked" (
  prices: Prices,
  grouping: Grouping,
) {
  row = each("@ #", "@      # €", "@ €#", "@\n#")
  items = prices.map(cents => ("PS5", Int(cents))) + [("TOTAL", prices.sum())]
  grouped = items.map(((name, cents)) => row.replace("@", name).replace("#", grouping.print(cents)))
  plain =
    items.map(((name, cents)) => row.replace("@", name).replace("#", Digits.point.print(cents)))
  expect heard([grouped.join("\n")]) == heard([plain.join("\n")])
}

test "a number before a price stays in the name, unless the total has spaces in it too" {
  expect heard(["PHONE 15 799,00", "TOTAL 799,00"])[1] == "Phone 15: 799 dollars."
  expect heard(["SHIRT 3 120.00", "TOTAL 3 120.00"])[1] == "Shirt 3: 120 dollars."
}

// The ~ stands for a dash.
table Debit   | text: Str {
  before      | "~#"
  after       | "#~"
  before_sign | "~$#"
  after_sign  | "$~#"
  country     | "~US$#"
  before_code | "~USD #"
  after_code  | "USD ~#"
  code_last   | "~# USD"
  past_code   | "# USD~"
}

test "a minus is kept, whichever dash it is and whatever stands beside it" (cents: Cents) {
  dash = each("-", "−", "–", "\u{2010}", "\u{2011}", "\u{2012}", "\u{ff0d}")
  figure = each(Debit.all).text.replace("~", dash).replace("#", Digits.point.print(cents))
  expect receipts.read("SHIRT  {figure}").lines[0].value() == Money.units(-100 * cents)
}

test "a hyphen in a name isn't a minus" {
  expect receipts.read(each("NON-US $2.00", "NON-US$2.00", "TEA - USD 2.00")).lines[0].value() == 2
}

type Digits1To4 = List<Digit> where 1 <= it.size <= 4

test "a total is read out just if a space in it could mark its thousands" (
  before: Digits1To4,
  whole: Digits1To4,
  is_close: Bool,
) {
  amount = "{whole.map(digit => "{digit}").join("")}.50"
  figure = "{before.map(digit => "{digit}").join("")}{if is_close { " " } else { "  " }}{amount}"
  (sums, line, quote) = each(
    ("TOTAL #", 2, "TOTAL #"),
    ("BALANCE DUE  # USD", 2, "BALANCE DUE # USD"),
    ("TOTAL PAID #", 2, "TOTAL PAID #"),
    ("TOTAL\n#", 3, "#"),
    ("TOTAL {amount}\nVISA {amount}\nAMOUNT #", 4, "AMOUNT #"),
  )
  complaint = "Unexplained: a figure on line {line}, which reads \"{quote.replace("#", figure)}\"."
  may_be_thousands = is_close and before.size <= 3 and whole.size == 3
  expect problems(["COLGATE TOTAL {figure}", sums.replace("#", figure)])
    == if may_be_thousands { [complaint] } else { [] }
}

test "a total's line is read out once, though it has two reasons to be" {
  expect problems(["TV 299.00", "TOTAL ₹1 299.00"])
    == [`Unexplained: a figure on line 2, which reads "TOTAL ₹1 299.00".`]
}

test "a total in whole euros with a space in it is read out" {
  expect problems(["SOFA €1 200", "TOTAL €1 200"])
    == [`Unexplained: a figure on line 2, which reads "TOTAL €1 200".`]
}

// The # stands for the digits.
table Whole   | text: Str | mark: Str {
  comma       | "€#"      | ","
  point       | "€#"      | "."
  spaced      | "€ #"     | "."
  after       | "#€"      | ","
  spaced_last | "# €"     | "."
  dollars     | "$#"      | ","
  dollar_last | "#$"      | ","
  pound_last  | "# £"     | ","
}

type Thousands = Int where 1000 <= it <= 400_000

test "a whole amount with its thousands marked reads as it does with cents" (
  first: Thousands,
  second: Thousands,
  whole: Whole,
) {
  receipt = each(
    "SOFA  A\nRUG  B\nTOTAL  S\nVISA  S",
    "SOFA\nA\nRUG\nPrice: B\nTOTAL\nS",
    "SOFA  S\n  COUPON  -A\nTOTAL  B",
    "SOFA  B\n  WAS  S\nTOTAL  B",
    "COAT M/L  A EACH\nRENT PER MONTH  B\nTOTAL  S",
    "OIL  1000 L @ 1.650/L  A\nTOTAL  A",
  )
  var marked = Text(receipt), plain = Text(receipt)
  for (letter, value) in [("A", Int(first)), ("B", Int(second)), ("S", first + second)] {
    marked = with_amount(
      marked,
      letter,
      whole.text.replace("#", value.with_commas().replace(",", whole.mark)),
    )
    plain = with_amount(plain, letter, whole.text.replace("#", "{value}.00"))
  }

  expect heard([marked]) == heard([plain])
}

// Replaces each word that's just this letter, with a minus or without.
fn with_amount(receipt: Str, letter: Str, amount: Str) -> Text {
  receipt.lines()
    .map(
      line => line.split(' ')
        .map(word => {
          if word.trim_prefix("-") == letter { word.replace(letter, amount) } else { Text(word) }
        })
        .join(" ")
    )
    .join("\n")
}

type Mills = Int where 0 <= it <= 9999

test "a unit price in euros keeps its three places" (mills: Mills) {
  digits = "{mills / 1000}{each(".", ",")}{(mills % 1000).zero_pad(3)}"
  figure = each("€#", "# €").replace("#", digits)
  line = each(
    "#/L",
    "# per litre",
    "#/kWh",
    "@ #",
    "30 L x #",
    "PRICE/L #",
    "Price per litre: #",
    "PRICE/L\n#",
    "UNIT PRICE #",
    "DIESEL  10  #  €{in_figures(mills)}",
  )
  expect receipts.read(line.replace("#", figure)).amounts[0].value == Money.units(10 * mills)
}

test "a total of whole thousands with a space in it never passes" (amount: Thousands) {
  figure = each("€#", "$#", "£ #", "#€", "# €").replace("#", amount.with_commas().replace(",", " "))
  expect problems(["SOFA  {figure}", "TOTAL  {figure}"])
    .any(problem => problem.starts_with("Unexplained: a figure on line 2,"))
}
