// Prints generated shopping trips as receipts, and compares what's said with what was bought. The
// model uses none of the program's code.
import ./hearing { heard, problems }
import ./spelling { in_figures, in_words }

type Cents = Int where 1 <= it <= 9999
type Hundredths = Int where 50 <= it <= 999
type Pieces = Int where 2 <= it <= 9
type Sold = singly | counted(Pieces) | weighed(Hundredths)
type Offer = no_offer | coupon(Cents) | saving(Cents)
type Minus = leading | trailing | brackets
type Payment = not_shown | card | cash(change: Cents) | gift_card_first(Cents)

data Item { unit_price: Cents, sold: Sold, offer: Offer }
type Basket = List<Item> where 1 <= it.size <= 8
data Trip { store: Store, basket: Basket, tax: Cents, payment: Payment }

data Store {
  prints_measures_first: Bool,
  indents_coupons: Bool,
  minus: Minus,
  has_subtotal: Bool,
  is_aligned: Bool,
}

// The cents that are added to each printed figure. A wrong price carries down to the sums, and a
// wrong total to the payment.
data Mistake { item: Int = 0, price: Int = 0, subtotal: Int = 0, total: Int = 0, payment: Int = 0 }

// A register's mistakes are often by just the size of some other line.
type Slip = cents(Cents) | tax | first_price | all_coupons | all_savings | savings_and_tax

const all_is_well = "Everything adds up."

const products: List<Text> = ["Tea", "Apples", "Ham", "Rice", "Olives", "Bread", "Figs", "Soap"]

fn Item.price(self) -> Int {
  match @sold {
    :singly => @unit_price
    :counted(count) => count * @unit_price
    :weighed(weight) => (weight * @unit_price + 50) / 100
  }
}

// No store takes off more than the price.
fn Item.coupon(self) -> Int {
  if @offer is :coupon(cents) { min(cents, @price()) } else { 0 }
}

fn Item.saving(self) -> Int {
  if @offer is :saving(cents) { cents } else { 0 }
}

fn Trip.subtotal(self) -> Int { @basket.sum(item => item.price() - item.coupon()) }

fn Trip.total(self) -> Int { @subtotal() + @tax }

fn Trip.size_of(self, slip: Slip) -> Int {
  match slip {
    :cents(cents) => cents
    :tax => @tax
    :first_price => @basket[0].price()
    :all_coupons => @basket.sum(item => item.coupon())
    :all_savings => @basket.sum(item => item.saving())
    :savings_and_tax => @basket.sum(item => item.saving()) + @tax
  }
}

fn more_or_less(cents: Int) -> Text {
  "{in_words(cents.abs())} {if cents > 0 { "more" } else { "less" }}"
}

fn Store.row(self, label: Str, amount: Str) -> Text {
  if @is_aligned { label.pad_end(24) + amount.pad_start(10) } else { "{label} {amount}" }
}

fn Store.print_item(self, name: Str, item: Item, price: Int) -> List<Text> {
  measure: List<Text> = match item.sold {
    :singly => []
    :counted(count) => ["  {count} @ {in_figures(item.unit_price)}"]
    :weighed(weight) => ["  {in_figures(weight)} lb @ {in_figures(item.unit_price)}/lb"]
  }

  priced: List<Text> = [@row(name.upper_ascii(), in_figures(price))]
  var rows = if @prints_measures_first { measure + priced } else { priced + measure }
  off = in_figures(item.coupon())
  signed = match @minus {
    :leading => "-{off}"
    :trailing => "{off}-"
    :brackets => "({off})"
  }

  label = if @indents_coupons { "  COUPON" } else { "COUPON" }
  if item.offer is :coupon(_) { rows.push(@row(label, signed)) }
  if item.offer is :saving(cents) { rows.push("  YOU SAVED {in_figures(cents)}") }
  rows
}

// The name and the amount of each line below the total, if `paid` is what the store keeps.
fn Trip.tenders(self, paid: Int) -> List<(Text, Int)> {
  match @payment {
    :not_shown => []
    :card => [("Visa", paid)]
    :cash(change) => [("Cash", paid + change), ("Change", change)]
    :gift_card_first(cents) => {
      part = min(cents, min(paid, @total() - 1))
      [("Gift card", part), ("Visa", paid - part)]
    }
  }
}

fn Trip.print(self, mistake: Mistake = Mistake {}) -> List<Text> {
  var rows: List<Text> = ["CORNER SHOP", ""]
  for at, item in @basket {
    price = item.price() + if at == mistake.item { mistake.price } else { 0 }
    rows.append(@store.print_item(products[at], item, price))
  }

  subtotal = @subtotal() + mistake.price + mistake.subtotal
  total = @total() + mistake.price + mistake.total
  if @store.has_subtotal { rows.push(@store.row("SUBTOTAL", in_figures(subtotal))) }
  rows.append([@store.row("TAX", in_figures(@tax)), @store.row("TOTAL", in_figures(total))])
  rows + @tenders(total.abs() + mistake.payment)
    .map(((name, cents)) => @store.row(name.upper_ascii(), in_figures(cents)))
}

fn Trip.said(self, mistake: Mistake = Mistake {}) -> List<Text> { heard(@print(mistake)) }

fn Trip.complaints(self, mistake: Mistake) -> List<Text> { problems(@print(mistake)) }

// A coupon that's level with the items doesn't show whose it is, unless there's only one.
fn Trip.is_uncertain(self, at: Int) -> Bool {
  not @store.indents_coupons and @basket.size > 1 and @basket.get(at)?.offer is some(:coupon(_))
}

fn Trip.cost(self, at: Size) -> Int {
  @basket[at].price() - if @is_uncertain(at) { 0 } else { @basket[at].coupon() }
}

// A coupon is its item's last line.
fn Trip.coupon_line(self, at: Size) -> Int {
  2 + @basket[..=at].sum(item => @store.print_item("", item, 0).size)
}

fn Item.measure(self) -> Text? {
  match @sold {
    :counted(count) => "{count} at {in_words(@unit_price)} each"
    :weighed(weight) => {
      pounds = if weight == 100 { "1 pound" } else { "{F64(weight) / 100.0} pounds" }
      "{pounds} at {in_words(@unit_price)} per pound"
    }
    :singly => none
  }
}

fn Trip.purchase(self, at: Size) -> Text {
  item = @basket[at]
  measure = item.measure().map(terms => ", for {terms}") else ""
  offer = match item.offer {
    :coupon(_) if not @is_uncertain(at) => ", after a coupon of {in_words(item.coupon())}"
    :saving(cents) => ", with a saving of {in_words(cents)} already in the price"
    else => ""
  }

  beside = [at - 1, at].filter(side => @is_uncertain(side)).map(side => @basket[side].coupon())
  doubt = match beside {
    [] => ""
    [off] if off <= @cost(at) => ", or {in_words(@cost(at) - off)} if an uncertain discount applies"
    [_] => ", with an uncertain discount"
    else => ", with 2 uncertain discounts"
  }

  "{products[at]}: {in_words(@cost(at))}{measure}{offer}{doubt}."
}

fn Trip.doubts(self) -> List<Text> {
  var doubts = List<Text>()
  for at, item in @basket {
    if not @is_uncertain(at) { continue }
    other = if at + 1 < @basket.size { products[at + 1] } else { "to the rest of the order" }
    doubts.push(
      "Uncertain: a coupon of {in_words(item.coupon())} on line {@coupon_line(at)} "
        + "may belong to {products[at]} or {other}. It's taken off the total."
    )
  }

  doubts
}

// Everything that should be said about a receipt with no mistake.
fn Trip.sentences(self) -> List<Text> {
  pieces = @basket.sum(item => if item.sold is :counted(count) { Int(count) } else { 1 })
  items = if pieces == @basket.size { "" } else { ", {pieces} items" }
  var sentences: List<Text> = ["{@basket.size.with_noun("purchase", "purchases")}{items}."]
  for at in 0..@basket.size { sentences.push(@purchase(at)) }
  if @store.has_subtotal { sentences.push("Subtotal: {in_words(@subtotal())}.") }
  sentences.append(["Tax: {in_words(@tax)}.", "Total: {in_words(@total())}."])
  for (name, cents) in @tenders(@total()) {
    sentences.push("{if name == "Change" { "" } else { "Payment, " }}{name}: {in_words(cents)}.")
  }

  doubts = @doubts()
  if doubts.is_empty() { return sentences + [all_is_well] }
  sentences + ["{doubts.size.with_noun("thing", "things")} to check."] + doubts
}

// Where neighbors cost the same, to within rounding, a measure fits both, and the receipt may not
// show whose it is.
fn has_tie(basket: [Item]) -> Bool {
  for at in 1..basket.size {
    if (basket[at - 1].price() - basket[at].price()).abs() <= 1 { return true }
  }

  false
}

test "each purchase is said with its own measure, discount and final cost" (trip: Trip) {
  said = trip.said()
  for at in 0..trip.basket.size {
    expect said[at + 1].starts_with("{products[at]}: {in_words(trip.cost(at))}")
  }

  expect trip.doubts().all(doubt => said.has(doubt))
  if not has_tie(trip.basket) { expect said == trip.sentences() }
}

test "an overcharge is never passed as correct" (trip: Trip, slip: Slip, is_in_subtotal: Bool) {
  over = max(trip.size_of(slip), 1)
  expect trip.said(Mistake { subtotal: if is_in_subtotal { over } else { 0 }, total: over }).last()
    != all_is_well
}

// Such a receipt is one that another store would print correctly.
test "an undercharge only passes as savings that came off, or as tax that's included" (
  trip: Trip,
  slip: Slip,
  is_in_subtotal: Bool,
) {
  under = max(trip.size_of(slip), 1)
  said = trip.said(Mistake { subtotal: if is_in_subtotal { -under } else { 0 }, total: -under })
  if said.last() != all_is_well { return }
  is_tax_included = said.has("Tax: {in_words(trip.tax)}, already included.")
  are_savings_off = said.any(sentence => sentence.contains(", after a saving of "))
  expect under
    == (if is_tax_included { trip.tax } else { 0 })
      + if are_savings_off { trip.size_of(:all_savings) } else { 0 }
}

// Whether counting some discounts or the tax in the other way would change the bill by this much.
fn Trip.could_explain(self, gap: Int) -> Bool {
  var sums = Set.of([0, -@tax])
  for item in @basket {
    sums.extend(sums.keys().map(sum => sum + item.coupon() - item.saving()))
  }

  sums.has(gap)
}

type Figures = subtotal | total | both

test "a wrong sum is said to the cent, and no cost is changed to fit it" (
  trip: Trip,
  cents: Cents,
  is_under: Bool,
  wrong: Figures,
) {
  by = if is_under { -cents } else { cents }
  if trip.could_explain(by) or (wrong != :total and not trip.store.has_subtotal) { return }
  (mistake, subject) = match wrong {
    :subtotal => (Mistake { subtotal: by }, "The subtotal is")
    :total => (Mistake { total: by }, "The total is")
    :both => (Mistake { subtotal: by, total: by }, "The subtotal and the total are each")
  }

  expect trip.complaints(mistake).filter(problem => not problem.starts_with("Uncertain: "))
    == ["{subject} {more_or_less(by)} than the lines above add up to."]
  said = trip.said(mistake)
  for at in 0..trip.basket.size {
    expect said[at + 1].starts_with("{products[at]}: {in_words(trip.cost(at))}")
  }
}

test "a coupon that the store forgot is uncertain, and isn't taken off its item" (
  trip: Trip,
  pick: u8,
  cents: Cents,
) {
  var forgetful = copy trip
  at = Int(pick) % trip.basket.size
  forgetful.basket[at].offer = :coupon(cents)
  item = forgetful.basket[at]
  said = forgetful.said(Mistake { subtotal: item.coupon(), total: item.coupon() })
  expect said[at + 1].starts_with("{products[at]}: {in_words(item.price())},")
  expect said[at + 1].contains(" uncertain discount")
  expect said.any(
    sentence => sentence.starts_with(
      "Uncertain: a coupon of {in_words(item.coupon())} on line {forgetful.coupon_line(at)} "
    )
  )
}

test "a wrong payment is said to the cent" (trip: Trip, slip: Slip, is_short: Bool) {
  if trip.payment == :not_shown { return }
  size = max(trip.size_of(slip), 1)
  by = if is_short { -min(size, trip.total()) } else { size }
  expect trip.complaints(Mistake { payment: by })
      .filter(problem => not problem.starts_with("Uncertain: "))
    == ["After any change, the payments are {more_or_less(by)} than the total."]
}

// Whether a product of this many cents could pass for the item's, with or without its discount.
fn Item.could_come_to(self, price: Int, product: Int) -> Bool {
  [price, price - @coupon(), price + @saving()].any(each => (each - product).abs() <= 1)
}

test "a price that its measure doesn't give is kept as printed, and reported" (
  trip: Trip,
  pick: u8,
  slip: Slip,
  is_under: Bool,
) {
  at = Int(pick) % trip.basket.size
  item = trip.basket[at]
  measure = item.measure() else return
  by = if is_under { -min(trip.size_of(slip), trip.cost(at)) } else { trip.size_of(slip) }
  mistake = Mistake { item: at, price: by }
  expect trip.said(mistake)[at + 1].starts_with("{products[at]}: {in_words(trip.cost(at) + by)}")

  // Multiplication outranks layout, so the measure goes to a neighbor that it fits.
  is_taken = [at - 1, at + 1].any(
    side => trip.basket.get(side) is some(other)
      and other.could_come_to(other.price(), item.price())
  )
  if not is_taken and not item.could_come_to(item.price() + by, item.price()) {
    expect trip.complaints(mistake).any(problem => problem.contains(measure))
  }
}

test "a total at the top is checked, and changes nothing else" (trip: Trip, slip: Slip?) {
  top = trip.total() + (slip.map(kind => trip.size_of(kind)) else 0)
  var rows = trip.print()
  rows[0] = trip.store.row(each("ORDER TOTAL", "AMOUNT DUE"), in_figures(top))
  said = heard(rows)
  if top == trip.total() {
    expect said == trip.said()
  } else {
    expect said[..=trip.basket.size] == trip.said()[..=trip.basket.size]
    expect said.last() is some(last) and last.starts_with("Unexplained: {in_words(top)} on line 1,")
  }
}

// The shop's name and the blank line are the first two lines, and the total's takes their place.
test "the only total reads the same above the items as below them" (
  trip: Trip,
  mistake: Slip?,
  wrong: Figures?,
) {
  by = mistake.map(slip => trip.size_of(slip)) else 0
  var rows = trip.print(match wrong {
    some(:subtotal) => Mistake { subtotal: by }
    some(:total) => Mistake { total: by }
    some(:both) => Mistake { price: by }
    none => Mistake { payment: by }
  })

  below = heard(rows)
  at = rows.find_where(row => row.starts_with("TOTAL")) else panic("a total is printed")
  rows[each(0, 1)] = replace(edit rows[at], "")
  expect heard(rows) == below
}
