// What it means for a receipt to add up. Only claims use these definitions. They're slow and plain,
// and are kept apart from the code that they judge, so that one slip can't change both. One that
// defines a method of Entry has that method's name.
import unicode
import ./ledger { Entry, Role }
import ./measures { Count, Measure, Quantity, Unit }
import ./money { Money }
import ./plan { Levy, PrintedCount, Purchase }
import ./restatements { Original }

// Every sum is right, and no amount is uncertain or unexplained.
pub spec fn adds_up(entries: [Entry]) -> Bool {
  total(entries) == bill(entries) and payment_error(entries) == 0 and every at, entry in entries {
    subtotal_error(entries, at) == 0
      and entry.role is not :uncertain_discount(_) | :stray_void
      and not is_unexplained(entries, at)
  }
}

spec fn unsigned(value: Money) -> Money {
  if value < 0 { -value } else { value }
}

spec fn size(entry: Entry) -> Money { unsigned(entry.amount.value) }

// What an amount adds to the bill. A discount comes off however its sign was printed.
pub spec fn effect(entry: Entry) -> Money {
  match entry.role {
    :part(_, :price | :deposit) | :tax | :charge => entry.amount.value
    :part(_, :discount) | :order_discount | :void(_, _) | :stray_void => -size(entry)
    :uncertain_discount(doubt) => if doubt.is_counted { -size(entry) } else { 0 }
    else => 0
  }
}

pub spec fn bill(entries: [Entry]) -> Money { entries.sum(entry => effect(entry)) }

pub spec fn total(entries: [Entry]) -> Money? {
  entries.first_where(entry => entry.role == :total)?.amount.value
}

// How far a subtotal is above the lines before it. Any other amount is off by nothing.
pub spec fn subtotal_error(entries: [Entry], at: Size) -> Money {
  printed = entries[at].amount.value
  match entries[at].role {
    :subtotal => printed - bill(entries[..at])
    :subtotal_before_discounts => printed - entries[..at].sum(entry => full_effect(entry))
    else => 0
  }
}

// What an amount adds to the bill before any discount.
pub spec fn full_effect(entry: Entry) -> Money {
  if entry.role is :part(_, :price | :deposit) | :tax | :charge { return entry.amount.value }
  if entry.role is :void(_, discounts) { return -size(entry) - discounts }
  if entry.role == :stray_void { -size(entry) } else { 0 }
}

pub spec fn sizes(entries: [Entry], role: Role) -> Money {
  entries.sum(entry => if entry.role == role { size(entry) } else { 0 })
}

pub spec fn values(entries: [Entry], role: Role) -> Money {
  entries.sum(entry => if entry.role == role { entry.amount.value } else { 0 })
}

// How far the payments, less the change, are above what was due. There's nothing to test on a
// receipt that shows no payment or no total.
pub spec fn payment_error(entries: [Entry]) -> Money {
  printed = total(entries) else return 0
  if not entries.any(entry => entry.role == :payment) { return 0 }
  sizes(entries, :payment)
    - sizes(entries, :change)
    - unsigned(printed + values(entries, :late_charge))
}

// Whether the price is less than a cent from the measure's product. This is none if the measure
// lacks a quantity or a unit price, or has units that aren't compared, such as kilograms and
// pounds.
pub spec fn multiplies_out(measure: Measure, price: Money) -> Bool? {
  quantity = try measure.quantity
  rate = try measure.rate
  (times, divisor) = try conversion(quantity.unit, rate.per.unit)
  product = rate.price.units * quantity.count.units * times
  per = rate.per.count.units * divisor
  (price.units - 100) * per < product < (price.units + 100) * per
}

// One of the first unit is this fraction of the second. A figure with no unit has the other's.
spec fn conversion(from: Unit, to: Unit) -> (Int, Int)? {
  if from == to or from == :piece or to == :piece { return (1, 1) }
  match (from, to) {
    (:pound, :ounce) => (16, 1)
    (:ounce, :pound) => (1, 16)
    (:kilogram, :gram) | (:liter, :milliliter) => (1000, 1)
    (:gram, :kilogram) | (:milliliter, :liter) => (1, 1000)
    else => none
  }
}

// Whether the measure gives neither the purchase's printed price, nor its price before its savings,
// nor its final cost. `parts` are the purchase's amounts. A return's price may be taken unsigned.
pub spec fn is_miscalculated(measure: Measure, parts: [Entry]) -> Bool {
  price = parts.sum(part => if part.role is :part(_, :price) { part.amount.value } else { 0 })
  saved = parts.sum(part => if part.role is :part(_, :saving) { size(part) } else { 0 })
  multiplies_out(measure, price) == false
    and multiplies_out(measure, unsigned(price) + saved) == false
    and multiplies_out(measure, bill(parts)) == false
}

pub spec fn are_products_right(purchases: [Purchase], entries: [Entry]) -> Bool {
  every at, purchase in purchases {
    if purchase.measure is some(measure) { not is_miscalculated(measure, parts(entries, at)) }
  }
}

// No tax, fee or tip is above its share of everything else that was charged by more than a cent for
// each purchase. A refund isn't tested.
pub spec fn are_levies_fair(levies: [Levy], entries: [Entry], purchases: Int) -> Bool {
  (total(entries) is some(printed) and printed < 0) or every levy in levies {
    (levy.entry.amount.value.units - 100 * purchases) * 1_000_000
      <= (entries.sum(entry => charge(entry)) - charge(levy.entry)).units * levy.percent.units
  }
}

// A discount, a return or a tax that's already in the prices is no charge. A void takes back what
// its purchase was charged.
pub spec fn charge(entry: Entry) -> Money {
  if entry.role is :void(_, _) { return full_effect(entry) }
  is_charged = entry.role is :part(_, :price | :deposit) | :tax | :charge | :late_charge
  if is_charged and entry.amount.value > 0 { entry.amount.value } else { 0 }
}

// The count is that of the items or of the purchases, with or without the fees and deposits.
pub spec fn count_fits(printed: PrintedCount, purchases: [Purchase]) -> Bool {
  items = purchases.sum(purchase => if is_in_bag(purchase) { purchase.pieces() } else { 0 })
  goods = purchases.count(purchase => is_in_bag(purchase))
  (beyond_items, beyond_goods) = (printed.number - items, printed.number - goods)
  printed.number == bought(purchases)
    or beyond_items == 0
    or beyond_items == printed.fees.size
    or beyond_items == printed.fees.sum()
    or beyond_goods == 0
    or beyond_goods == printed.fees.size
}

spec fn is_in_bag(purchase: Purchase) -> Bool {
  purchase.status == :bought and not purchase.is_fee_or_deposit
}

pub spec fn bought(purchases: [Purchase]) -> Int {
  purchases.count(purchase => purchase.status == :bought)
}

pub spec fn is_count_right(printed: PrintedCount?, purchases: [Purchase]) -> Bool {
  printed is not some(count)
    or purchases.any(purchase => purchase.status == :returned)
    or count_fits(count, purchases)
}

// Two lines are one purchase if they have the same name and printed price, and neither has a
// weight, a count or a unit price that's spoken. Capitals aren't heard.
pub spec fn are_repeats(a: Purchase, b: Purchase) -> Bool {
  is_plain(a)
    and is_plain(b)
    and unicode.fold_simple(a.name) == unicode.fold_simple(b.name)
    and a.price.value == b.price.value
}

spec fn is_plain(purchase: Purchase) -> Bool {
  purchase.status == :bought
    and purchase.name != ""
    and purchase.measure is none
    and (purchase.count is none or purchase.count == 1)
}

pub spec fn parts(entries: [Entry], purchase: Int) -> [Entry] {
  entries.filter(entry => entry.role is :part(owner, _) and owner == purchase)
}

// Whether the amount at this position equals what it's said to restate.
pub spec fn restates(entries: [Entry], at: Size, original: Original) -> Bool {
  value = entries[at].amount.value
  above = entries[..at]
  match original {
    // Two restatements can't vouch for each other.
    :amount(other) => entries.get(other) is some(first)
      and first.role is not :restatement(_)
      and first.amount.value == value
    :savings_total(other) => entries.get(other) is some(first)
      and first.role == :savings_total
      and size(first) == unsigned(value)
    :change(other) =>
      entries.get(other) is some(first) and first.role == :change and size(first) == unsigned(value)
    :cost(purchase) => value == bill(parts(entries, purchase))
    :sum(from) => value == bill(above) or (from <= at and value == bill(entries[from..at]))
    :taxes => value == values(entries, :tax) + values(above, :included_tax)
    :amount_due => {
      printed = total(entries) else return false
      due = printed + values(entries, :late_charge)
      unpaid = unsigned(due) - sizes(above, :payment)
      balance = if due < 0 { -value } else { value }

      // There's no change to allow for until the bill is paid.
      value == printed
        or value == due
        or balance == unpaid
        or (unpaid <= 0 and balance == unpaid + sizes(entries, :change))
    }
    :taxed(percent, other) => entries.get(other) is some(tax)
      and is_percent_of(percent, value, tax.amount.value)
      and taken_off(entries) - min(effect(tax), 0) <= value <= added(entries) - max(effect(tax), 0)
    :unit_price(measure, other) => entries.get(other) is some(deposit)
      and deposit.role is :part(_, :deposit)
      and measure.rate?.price == value
      and fits(measure, deposit.amount.value)
  }
}

pub spec fn addition(entry: Entry) -> Money {
  if entry.role is :void(_, _) { full_effect(entry) } else { max(effect(entry), 0) }
}

pub spec fn added(entries: [Entry]) -> Money { entries.sum(entry => addition(entry)) }

pub spec fn taken_off(entries: [Entry]) -> Money {
  entries.sum(entry => if entry.role is :void(_, discounts) {
    discounts
  } else {
    min(effect(entry), 0)
  })
}

// To within less than a cent.
pub spec fn is_percent_of(percent: Count, whole: Money, part: Money) -> Bool {
  0 < percent <= 100
    and (part.units - 100) * 1_000_000
      < whole.units * percent.units
      < (part.units + 100) * 1_000_000
}

// An offer with no quantity, such as "2 for 5.00", fits one piece or a whole number of offers.
pub spec fn fits(measure: Measure, price: Money) -> Bool {
  if measure.quantity is not none { return multiplies_out(measure, price) == true }
  rate = measure.rate else return false
  one_piece = Measure { quantity: Quantity { count: 1 }, rate }
  rate.per.unit == :piece
    and (multiplies_out(one_piece, price) == true
      or (rate.price > 0 and price.units % rate.price.units == 0))
}

// Whether the amount at this position has no use, or is said to restate what it doesn't equal.
pub spec fn is_unexplained(entries: [Entry], at: Size) -> Bool {
  entries[at].role == :unexplained
    or (entries[at].role is :restatement(original) and not restates(entries, at, original))
}
