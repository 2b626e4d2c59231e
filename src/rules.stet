// What it means for a receipt to add up. Only claims use these definitions. They're slow and plain,
// and are kept apart from the code that they judge, so that one slip can't change both.
import ./ledger { Entry, Role }
import ./money { Money }

spec fn size(entry: Entry) -> Money { entry.amount.value.abs() }

// What an amount adds to the bill. A discount comes off however its sign was printed.
pub spec fn effect(entry: Entry) -> Money {
  match entry.role {
    :part(_, :price | :deposit) | :charge => entry.amount.value
    :part(_, :discount) | :order_discount => -size(entry)
    :uncertain_discount(doubt) => if doubt.is_counted { -size(entry) } else { 0 }
    else => 0
  }
}

pub spec fn bill(entries: [Entry]) -> Money { entries.sum(entry => effect(entry)) }

pub spec fn total(entries: [Entry]) -> Money? {
  entries.first_where(entry => entry.role == :total)?.amount.value
}

// How far a subtotal is above the lines before it. Any other amount is off by nothing.
pub spec fn subtotal_error(entries: [Entry], at: Size) -> Money {
  printed = entries[at].amount.value
  match entries[at].role {
    :subtotal => printed - bill(entries[..at])
    :subtotal_before_discounts => printed - entries[..at].sum(entry => charged(entry))
    else => 0
  }
}

pub spec fn charged(entry: Entry) -> Money {
  if entry.role is :part(_, :price | :deposit) | :charge { entry.amount.value } else { 0 }
}

pub spec fn sizes(entries: [Entry], role: Role) -> Money {
  entries.sum(entry => if entry.role == role { size(entry) } else { 0 })
}

pub spec fn late_charges(entries: [Entry]) -> Money {
  entries.sum(entry => if entry.role == :late_charge { entry.amount.value } else { 0 })
}

// How far the payments, less the change, are above what was due. There's nothing to test on a
// receipt that shows no payment or no total.
pub spec fn payment_error(entries: [Entry]) -> Money {
  printed = total(entries) else return 0
  if not entries.any(entry => entry.role == :payment) { return 0 }
  sizes(entries, :payment) - sizes(entries, :change) - (printed + late_charges(entries)).abs()
}
