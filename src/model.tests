// Prints generated shopping trips as receipts, and compares what's said with what was bought. The
// model uses none of the program's code.
import ./hearing { heard }

type Cents = Int where 1 <= it <= 9999
type Hundredths = Int where 50 <= it <= 999
type Pieces = Int where 2 <= it <= 9
type Sold = singly | counted(Pieces) | weighed(Hundredths)
type Offer = no_offer | coupon(Cents) | saving(Cents)
type Minus = leading | trailing | brackets

data Item { unit_price: Cents, sold: Sold, offer: Offer }
data Store { prints_measures_first: Bool, minus: Minus, has_subtotal: Bool, is_aligned: Bool }
type Basket = List<Item> where 1 <= it.size <= 8

const products: List<Text> = ["Tea", "Apples", "Ham", "Rice", "Olives", "Bread", "Figs", "Soap"]

fn Item.price(self) -> Int {
  match @sold {
    :singly => @unit_price
    :counted(count) => count * @unit_price
    :weighed(weight) => (weight * @unit_price + 50) / 100
  }
}

// No store takes off more than the price.
fn Item.coupon(self) -> Int {
  if @offer is :coupon(cents) { min(cents, @price()) } else { 0 }
}

fn figure(cents: Int) -> Text { "{cents / 100}.{(cents % 100).zero_pad(2)}" }

fn words(cents: Int) -> Text {
  dollars = (cents / 100).with_noun("dollar", "dollars").replace(",", "")
  rest = (cents % 100).with_noun("cent", "cents")
  if cents % 100 == 0 { dollars } else if cents < 100 { rest } else { "{dollars} {rest}" }
}

fn Store.row(self, label: Str, amount: Str) -> Text {
  if @is_aligned { label.pad_end(24) + amount.pad_start(10) } else { "{label} {amount}" }
}

// `overcharge` is added to the printed sums.
fn Store.print(self, basket: [Item], tax: Int, overcharge: Int = 0) -> List<Text> {
  var rows: List<Text> = ["CORNER SHOP", ""], sum = overcharge
  for at, item in basket {
    measure: List<Text> = match item.sold {
      :singly => []
      :counted(count) => ["  {count} @ {figure(item.unit_price)}"]
      :weighed(weight) => ["  {figure(weight)} lb @ {figure(item.unit_price)}/lb"]
    }

    priced: List<Text> = [@row(products[at].upper_ascii(), figure(item.price()))]
    rows.append(if @prints_measures_first { measure + priced } else { priced + measure })
    off = figure(item.coupon())
    signed = match @minus {
      :leading => "-{off}"
      :trailing => "{off}-"
      :brackets => "({off})"
    }

    if item.offer is :coupon(_) { rows.push(@row("  COUPON", signed)) }
    if item.offer is :saving(cents) { rows.push("  YOU SAVED {figure(cents)}") }
    sum += item.price() - item.coupon()
  }

  if @has_subtotal { rows.push(@row("SUBTOTAL", figure(sum))) }
  rows + [@row("TAX", figure(tax)), @row("TOTAL", figure(sum + tax))]
}

fn Item.sentence(self, name: Str) -> Text {
  measure = match @sold {
    :counted(count) => ", for {count} at {words(@unit_price)} each"
    :weighed(weight) => {
      pounds = if weight == 100 { "1 pound" } else { "{F64(weight) / 100.0} pounds" }
      ", for {pounds} at {words(@unit_price)} per pound"
    }
    :singly => ""
  }

  offer = match @offer {
    :no_offer => ""
    :coupon(_) => ", after a coupon of {words(@coupon())}"
    :saving(cents) => ", with a saving of {words(cents)} already in the price"
  }

  "{name}: {words(@price() - @coupon())}{measure}{offer}."
}

// Where neighbors cost the same, to within rounding, a measure fits both, and the receipt may not
// show whose it is.
fn has_tie(basket: [Item]) -> Bool {
  for at in 1..basket.size {
    if (basket[at - 1].price() - basket[at].price()).abs() <= 1 { return true }
  }

  false
}

test "each purchase is said with its own measure, discount and final cost" (
  store: Store,
  basket: Basket,
  tax: Cents,
) {
  said = heard(store.print(basket, tax).map(row => row[..]))
  for at, item in basket {
    expect said[at + 1].starts_with("{products[at]}: {words(item.price() - item.coupon())}")
    if not has_tie(basket) { expect said[at + 1] == item.sentence(products[at]) }
  }

  if not has_tie(basket) { expect said.last() == "Everything adds up." }
}

test "an overcharge is never passed as correct" (
  store: Store,
  basket: Basket,
  tax: Cents,
  overcharge: Cents,
) {
  said = heard(store.print(basket, tax, overcharge).map(row => row[..]))
  expect said.last() != "Everything adds up."
}
