// Prints a discount with a percentage in each place where one can stand, and expects to be told
// just when it doesn't fit. The model uses none of the program's code.
import ./hearing { problems, purchases }
import ./spelling { in_figures }

type Cents = Int where 1000 <= it <= 9999
type Percent = Int where 0 <= it <= 50
type Slip = Int where -2 <= it <= 2
type Spread = one_line | amount_below | each_on_a_line

type Place =
  | under_item
  | beside_regular_price
  | below_subtotal
  | below_subtotal_and_coupon
  | below_tax  // With no subtotal.

table Wording | text: Str {
  discount    | "DISCOUNT"
  coupon      | "COUPON"
  savings     | "SAVINGS"
  staff       | "STAFF"
  total       | "TOTAL DISCOUNT"
  refund      | "REFUND"
}

data Trip {
  milk: Cents,
  jam: Cents,
  place: Place,
  wording: Wording,
  spread: Spread,
  percent: Percent,
  printed_percent: Percent?,  // If it isn't the one that was taken off.
  slip: Slip,                 // Cents that are added to the discount.
  is_from_subtotal: Bool,
}

const coupon = 500
const tax = 150

fn row(label: Str, cents: Int) -> Text { label.pad_end(24) + in_figures(cents).pad_start(8) }

// The amounts that the percentage may be a share of.
fn Trip.bases(self) -> List<Int> {
  sum = @milk + @jam
  match @place {
    :under_item => [@milk, sum]
    :beside_regular_price => [@milk]
    :below_subtotal => [sum]
    :below_subtotal_and_coupon => if @is_from_subtotal {
      [sum, sum - coupon]
    } else {
      [sum - coupon, sum]
    }
    :below_tax => [sum + tax]
  }
}

fn Trip.off(self) -> Int { (@bases()[0] * @percent / 100 + @slip).abs() }

fn Trip.stated(self) -> Int { @printed_percent else @percent }

fn Trip.discount(self, wording: Str) -> Text {
  match @spread {
    :one_line => row("{wording} {@stated()}%", -@off())
    :amount_below => "{wording} {@stated()}%\n{row("", -@off())}"
    :each_on_a_line => "{wording}\n  {@stated()}%\n{row("", -@off())}"
  }
}

fn Trip.print(self) -> List<Text> {
  (milk, jam, sum) = (row("2% MILK", @milk), row("JAM", @jam), @milk + @jam)
  for_order = @discount(@wording.text)
  match @place {
    :under_item => [jam, milk, @discount("  2% MILK COUPON"), row("TOTAL", sum - @off())]
    :beside_regular_price => [
      jam,
      row("2% MILK", @milk - @off()),
      row("  REG", @milk),
      @discount("  SAVINGS"),
      row("TOTAL", sum - @off()),
    ]
    :below_subtotal => [milk, jam, row("SUBTOTAL", sum), for_order, row("TOTAL", sum - @off())]
    :below_subtotal_and_coupon => [
      milk,
      jam,
      row("SUBTOTAL", sum),
      row("COUPON", -coupon),
      for_order,
      row("TOTAL", sum - coupon - @off()),
    ]
    :below_tax => [milk, jam, row("TAX", tax), for_order, row("TOTAL", sum + tax - @off())]
  }
}

fn Trip.is_share_of(self, base: Int) -> Bool { (base * @stated() - @off() * 100).abs() < 100 }

test "a percentage is reported if it doesn't fit, and only then" (trip: Trip) {
  found = problems(trip.print())
  is_for_item = trip.place is :under_item | :beside_regular_price

  // An item isn't marked down by nothing, or by no percent.
  if is_for_item and (trip.off() == 0 or trip.stated() == 0) { return }

  // With no minus and no word for it, nothing shows that "STAFF 10%  0.00" is a discount.
  if trip.off() == 0 and trip.wording is :staff | :refund { return }
  if trip.bases().any(base => trip.is_share_of(base)) {
    expect found == []
  } else {
    expect found.size == 1
    expect found[0].starts_with("Uncertain: ")
    expect found[0].contains(" {trip.stated()} percent ")
    expect found[0].contains("Its percentage doesn't match.")
    if not is_for_item { expect found[0].contains(" is for the order. ") }
  }
}

test "a percentage is spoken just if it's the discount's own" (fat: Percent, off: Percent?) {
  if off == 0 { return }
  terms = off.map(percent => "{percent}% ") else ""
  label = if off is none { "{fat}% MILK" } else { each("{fat}% MILK", "") }
  said = purchases(["{fat}% MILK 100.00", "  {label} COUPON {terms}-{off else 7}.00"])[0]
  expect said.contains(off.map(percent => " {percent} percent coupon ") else " a coupon ")
}
