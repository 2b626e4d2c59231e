// Prints a tax, a fee or a tip in each place where one can stand, and expects to be told just when
// it's too large. The model uses none of the program's code.
import ./hearing { heard, problems }
import ./spelling { in_figures, in_words }

type Cents = Int where 100 <= it <= 9999
type Hundredths = Int where 0 <= it <= 2500
type Slip = Int where -3 <= it <= 3
data Item { price: Cents, has_coupon: Bool }
type Basket = List<Item> where 1 <= it.size <= 5

// The # stands for the levy's line. It's spoken as a purchase if it stands like one.
table Place      | name: Str      | is_added: Bool | is_purchase: Bool | rows: Str {
  tax            | "Sales tax"    | true           | false             | "SUBTOTAL\n#\nTOTAL"
  tax_in_items   | "Tax"          | true           | false             | "#\nSUBTOTAL+\nTOTAL"
  included       | "VAT"          | false          | false             | "#\nTOTAL"
  included_below | "VAT"          | false          | false             | "TOTAL\nVISA\n#"
  restated       | "Tax"          | true           | false             | "TAX\nTOTAL\n#"
  twice          | "Tax"          | true           | false             | "#\nTOTAL\n#"
  tip            | "Gratuity"     | true           | false             | "#\nTOTAL"
  late_tip       | "Tip"          | true           | false             | "TOTAL-\n#\nVISA"
  fee            | "Card fee"     | true           | false             | "SUBTOTAL\n#\nTOTAL\nVISA"
  other_charge   | "Living wage"  | true           | false             | "SUBTOTAL\n#\nTOTAL"
  fee_in_items   | "Delivery fee" | true           | true              | "#\nTOTAL"
  tip_in_items   | "Driver tip"   | true           | true              | "#\nSUBTOTAL+\nTOTAL"
  service        | "Service"      | true           | true              | "#\nTOTAL"
}

fn Place.print(self, basket: [Item], line: Str, levy: Int) -> Text {
  items = basket.map(
    item => "TEA {in_figures(item.price)}\n{if item.has_coupon { "  COUPON -0.75\n" } else { "" }}"
  )
  goods = basket.sum(item => item.price - if item.has_coupon { 75 } else { 0 })
  due = goods + if @is_added { levy } else { 0 }
  rows = @rows.lines().map(row => match row {
    "#" => Text(line)
    "TAX" => "TAX {in_figures(levy)}"
    "SUBTOTAL" | "TOTAL-" => "{row.trim_suffix("-")} {in_figures(goods)}"
    else => "{row.trim_suffix("+")} {in_figures(due)}"
  })

  items.join("") + rows.join("\n")
}

test "a tax, a fee or a tip is reported just if it's too large for its percentage" (
  basket: Basket,
  hundredths: Hundredths,
  slip: Slip,
  any_amount: Cents?,
) {
  place = each(Place.all)
  charged = basket.sum(item => Int(item.price))
  allowance = basket.size + if place.is_purchase { 1 } else { 0 }
  most = charged * hundredths / 10_000 + allowance
  levy = if any_amount is some(cents) { Int(cents) } else { max(most + slip, 1) }
  percent = "{F64(hundredths) / 100.0}"
  line = "{place.name.upper_ascii()} {percent}%{each(" ", "\n")}{in_figures(levy)}"
  complaint = "{place.name} {percent}%: {percent} percent of {in_words(charged)} comes to "
    + "{in_words((charged * hundredths + 5000) / 10_000)}, but the printed amount is {in_words(levy)}."
  expect problems([place.print(basket, line, levy)]) == if levy > most { [complaint] } else { [] }
}

test "a levy may be on the others, wherever they stand" {
  rows: List<Str> = ["TEA 100.00", "TAX 10% 10.00", "TOTAL 110.00", "TIP 20.00"]
  expect problems(rows + ["CARD FEE 10% 13.01", "VISA 143.01"]) == []
  expect problems(rows + ["CARD FEE 10% 13.02", "VISA 143.02"]) == [
    "Card fee 10%: 10 percent of 130 dollars comes to 13 dollars, but the printed amount is 13 dollars 2 cents.",
  ]
}

test "a refund, two percentages, a taxed amount and a product aren't held to this rule" {
  expect problems(["SHIRT -20.00", "SERVICE FEE 15% 3.00", "TOTAL -17.00"]) == []
  expect problems(["TEA 10.00", "GST 5% PST 7% 1.20", "TOTAL 11.20"]) == []
  expect problems(["TEA 10.00", "TAX 8% ON 10.00 8.00", "TOTAL 18.00"])
    == [`Unexplained: 10 dollars on line 2, which reads "TAX 8% ON 10.00 8.00".`]
  expect problems(["{each("MILK 2%", "OJ 100%", "TRI TIP 85% LEAN")} 9.00", "TOTAL 9.00"]) == []
}

test "the largest figures don't overflow" {
  most = "999999999999.99"
  expect heard(["TEA {most}", "TAX {most}% {most}", "TIP 0.0001% {most}"]).last()
    == "Tip 0.0001%: 0.0001 percent of 1999999999999 dollars 98 cents comes to 2000000 dollars, "
      + "but the printed amount is 999999999999 dollars 99 cents."
}

test "a tax is only said to be included if it's no more than everything charged" (
  basket: Basket,
  slip: Slip,
  any_amount: Cents?,
) {
  charged = basket.sum(item => Int(item.price))
  tax = if any_amount is some(cents) { Int(cents) } else { charged + slip }
  line = "{each("TAX", "VAT INCLUDED", "TOTAL VAT")} {in_figures(tax)}"
  receipt = each(Place.included, Place.included_below).print(basket, line, tax)
  number = (receipt.lines().find(line) else panic("it was printed")) + 1
  complaint = "Unexplained: {in_words(tax)} on line {number}, which reads \"{line}\"."
  expect problems([receipt]) == if tax > charged { [complaint] } else { [] }
  expect heard([receipt]).any(said => said.ends_with(", already included.")) == (tax <= charged)
}

test "an included tax isn't limited on a refund, or beside its percentage or the taxed amount" {
  expect problems(["SHIRT -12.00", "TOTAL -12.00", "VAT 2.00"]) == []
  expect heard(["TEA 1.00", "TOTAL 1.00", each("VAT 20% 2.00", "VAT ON 10.00 2.00")])[3]
    .ends_with(": 2 dollars, already included.")
}
