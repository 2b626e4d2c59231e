// What it means for a receipt to add up. Only claims use these definitions. They're slow and plain,
// and are kept apart from the code that they judge, so that one slip can't change both.
import ./ledger { Entry, Role }
import ./measures { Measure, Quantity, Unit }
import ./money { Money }
import ./plan { Purchase }

spec fn size(entry: Entry) -> Money { entry.amount.value.abs() }

// What an amount adds to the bill. A discount comes off however its sign was printed.
pub spec fn effect(entry: Entry) -> Money {
  match entry.role {
    :part(_, :price | :deposit) | :charge => entry.amount.value
    :part(_, :discount) | :order_discount => -size(entry)
    :uncertain_discount(doubt) => if doubt.is_counted { -size(entry) } else { 0 }
    else => 0
  }
}

pub spec fn bill(entries: [Entry]) -> Money { entries.sum(entry => effect(entry)) }

pub spec fn total(entries: [Entry]) -> Money? {
  entries.first_where(entry => entry.role == :total)?.amount.value
}

// How far a subtotal is above the lines before it. Any other amount is off by nothing.
pub spec fn subtotal_error(entries: [Entry], at: Size) -> Money {
  printed = entries[at].amount.value
  match entries[at].role {
    :subtotal => printed - bill(entries[..at])
    :subtotal_before_discounts => printed - entries[..at].sum(entry => charged(entry))
    else => 0
  }
}

pub spec fn charged(entry: Entry) -> Money {
  if entry.role is :part(_, :price | :deposit) | :charge { entry.amount.value } else { 0 }
}

pub spec fn sizes(entries: [Entry], role: Role) -> Money {
  entries.sum(entry => if entry.role == role { size(entry) } else { 0 })
}

pub spec fn late_charges(entries: [Entry]) -> Money {
  entries.sum(entry => if entry.role == :late_charge { entry.amount.value } else { 0 })
}

// How far the payments, less the change, are above what was due. There's nothing to test on a
// receipt that shows no payment or no total.
pub spec fn payment_error(entries: [Entry]) -> Money {
  printed = total(entries) else return 0
  if not entries.any(entry => entry.role == :payment) { return 0 }
  sizes(entries, :payment) - sizes(entries, :change) - (printed + late_charges(entries)).abs()
}

// Whether the price is less than a cent from the measure's product. This is none if the measure
// lacks a quantity or a unit price, or has units that aren't compared, such as kilograms and
// pounds.
pub spec fn multiplies_out(measure: Measure, price: Money) -> Bool? {
  quantity = try measure.quantity
  rate = try measure.rate
  (times, divisor) = try conversion(quantity.unit, rate.per.unit)
  product = rate.price.units * quantity.count.units * times
  per = rate.per.count.units * divisor
  (price.units - 100) * per < product < (price.units + 100) * per
}

// One of the first unit is this fraction of the second. A figure with no unit has the other's.
spec fn conversion(from: Unit, to: Unit) -> (Int, Int)? {
  if from == to or from == :piece or to == :piece { return (1, 1) }
  match (from, to) {
    (:pound, :ounce) => (16, 1)
    (:ounce, :pound) => (1, 16)
    (:kilogram, :gram) | (:liter, :milliliter) => (1000, 1)
    (:gram, :kilogram) | (:milliliter, :liter) => (1, 1000)
    else => none
  }
}

// Whether the measure gives neither the purchase's printed price, nor its price before its savings,
// nor its final cost. `parts` are the purchase's amounts.
pub spec fn is_miscalculated(measure: Measure, parts: [Entry]) -> Bool {
  price = parts.sum(part => if part.role is :part(_, :price) { part.amount.value } else { 0 })
  saved = parts.sum(part => if part.role is :part(_, :saving) { size(part) } else { 0 })
  multiplies_out(measure, price) == false
    and multiplies_out(measure, price + saved) == false
    and multiplies_out(measure, bill(parts)) == false
}

pub spec fn are_products_right(purchases: [Purchase], parts: [List<Entry>]) -> Bool {
  every at, purchase in purchases {
    if purchase.measure is some(measure) { not is_miscalculated(measure, parts.get(at) else []) }
  }
}
