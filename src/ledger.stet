// The receipt's accounts. Other modules only propose a role for each printed amount. This one files
// the amounts as they were printed, adds them up, and finds what doesn't agree.
import ./amounts { Amount }
import ./measures { Measure }
import ./money { Money }
import ./restatements { Checker, Original }
import ./rules

// What an amount is to the purchase that it belongs to.
pub type Part =
  | price
  | deposit
  | discount  // It comes off the price.
  | saving    // It came off before the price was printed.
  | regular_price
  | rate

// Why a discount is uncertain.
pub type Reason =
  | owner_unknown
  | larger_than_price
  | percent_misses
  | maybe_in_price  // The sums can't show whether it's still to come off.
  | not_taken_off   // It looks like a deduction, but the sums only work without it.

// `candidates` are the purchases that it may belong to.
pub data Doubt { reasons: List<Reason>, candidates: List<Size>, is_counted: Bool }

pub type Role =
  | part(Size, Part)
  | tax     // One that's added to the purchases.
  | charge  // A fee, a tip or anything else that's added.
  // It undoes this purchase, or one of its count, and discounts of this size go with it.
  | void(Size, discounts: Money)
  | stray_void  // It matches no purchase, but has a minus.
  | order_discount
  | uncertain_discount(Doubt)
  | uncertain_rate
  | included_tax
  | savings_total
  | subtotal
  | subtotal_before_discounts
  | total
  | late_charge  // A tip or rounding that comes after the total, and is paid with it.
  | payment
  | change
  | restated_payment
  | restatement(Original)  // It isn't spoken, unless it turns out not to equal the original.
  | quoted                 // It's read out as part of a measure, or of a discount's wording.
  | unexplained

pub data Entry { amount: Amount, role: Role }

// Each difference is the printed amount, less what it should be.
pub type Finding =
  | no_total
  | total_differs(Money)
  | subtotal_differs(Money)
  | payment_differs(Money)
  | uncertain(Amount, Doubt)
  | stray_void(Amount)
  | unexplained(Entry)

// `entries` has every amount, in the order that they were printed.
pub type Ledger {
  pub readonly entries: [Entry],
  pub readonly purchases: List<List<Entry>>,
  pub readonly others: List<Entry>,
}
  // A purchase holds its own parts and nothing else, so never an uncertain discount.
  claim every at, filed in @purchases { filed == rules.parts(@entries, at) }
  claim @others == @entries.filter(entry => entry.purchase() is none)

  // Not a cent is gained or lost in the filing.
  claim exact_bill(self) == rules.bill(@entries)

pub fn Entry.purchase(self) -> Size? {
  claim if @role is :uncertain_discount(_) | :unexplained { result is none }

  if @role is :part(purchase, _) { purchase } else { none }
}

pub fn Entry.is_deducted(self) -> Bool {
  @role is :part(_, :discount) | :order_discount
    or (@role is :uncertain_discount(doubt) and doubt.is_counted)
}

// What the entry adds to the bill.
pub fn Entry.effect(self) -> Money {
  claim result == rules.effect(self)

  if @role is :part(_, :price | :deposit) | :tax | :charge { return @amount.value }
  if @is_deducted() or @role is :void(_, _) | :stray_void { -@amount.value.abs() } else { 0 }
}

// What it adds to the bill before any discount.
pub fn Entry.full_effect(self) -> Money {
  claim result == rules.full_effect(self)

  if @role is :void(_, discounts) { return @effect() - discounts }
  if @is_deducted() { 0 } else { @effect() }
}

// Its part of what was bought or added, which a void takes back.
pub fn Entry.addition(self) -> Money {
  claim result == rules.addition(self)

  if @role is :void(_, _) { @full_effect() } else { max(@effect(), 0) }
}

// What the shopper was charged by it, before any discount.
pub fn Entry.charge(self) -> Money {
  claim result == rules.charge(self)

  if @role == :late_charge { max(@amount.value, 0) } else { @addition() }
}

// The amount's value if it has this role, and otherwise nothing.
pub fn Entry.value_as(self, role: Role) -> Money {
  if @role == role { @amount.value } else { 0 }
}

pub fn cost(entries: [Entry]) -> Money { entries.sum(entry => entry.effect()) }

pub fn sum_of_charges(entries: [Entry]) -> Money {
  claim result == entries.sum(entry => rules.charge(entry))

  entries.sum(entry => entry.charge())
}

// The unit price may be the one before a saving, or the one after a discount. A return's may lack
// the minus.
pub fn is_miscalculated(measure: Measure, parts: [Entry]) -> Bool {
  claim result == rules.is_miscalculated(measure, parts)

  price = parts.sum(part => if part.role is :part(_, :price) { part.amount.value } else { 0 })
  saved =
    parts.sum(part => if part.role is :part(_, :saving) { part.amount.value.abs() } else { 0 })
  [price, price.abs() + saved, cost(parts)].all(each => measure.fit(each) == :misses)
}

pub fn Ledger.new(entries: [Entry], purchase_count: Size) -> Ledger {
  require entries.all(entry => entry.purchase() is not some(at) or at < purchase_count)

  // Each amount is filed exactly once, as it was printed.
  claim result.entries == entries
  claim every entry: Entry {
    result.purchases.sum(filed => filed.count(each => each == entry))
        + result.others.count(each => each == entry)
      == entries.count(each => each == entry)
  }

  claim result.purchases.size == purchase_count

  var purchases = List.filled(purchase_count, List<Entry>()), others = List<Entry>()
  for entry in entries {
    if entry.purchase() is some(at) { purchases[at].push(entry) } else { others.push(entry) }
  }

  Ledger { entries, purchases, others }
}

spec fn exact_bill(ledger: Ledger) -> Money {
  ledger.purchases.sum(filed => filed.sum(entry => entry.effect()))
    + ledger.others.sum(entry => entry.effect())
}

// The purchases' costs and the adjustments, added up.
pub fn Ledger.bill(self) -> Money {
  claim result == exact_bill(self)

  @purchases.sum(filed => filed.sum(entry => entry.effect())) + cost(@others)
}

pub fn Ledger.total(self) -> Money? {
  claim result == rules.total(@entries)

  @entries.first_where(entry => entry.role == :total)?.amount.value
}

pub fn Ledger.findings(self) -> List<Finding> {
  claim result.is_empty() == rules.adds_up(@entries)

  // The costs and adjustments meet the total to the cent, or the exact difference is reported.
  claim match @total() {
    some(total) => total == exact_bill(self)
      or result.any(finding => finding is :total_differs(by) and exact_bill(self) + by == total)
    none => result.has(:no_total)
  }

  // A bill that meets its total is never said to miss it.
  claim if @total() is some(total) and total == exact_bill(self) {
    not result.any(finding => finding is :total_differs(_) | :no_total)
  }

  // Nothing that's unexplained or uncertain goes unreported.
  claim every entry in @others {
    if entry.role == :unexplained { result.has(:unexplained(entry)) }
  }

  claim every entry in @others {
    if entry.role is :uncertain_discount(doubt) { result.has(:uncertain(entry.amount, doubt)) }
  }

  claim every entry in @others {
    if entry.role == :stray_void { result.has(:stray_void(entry.amount)) }
  }

  // Nor does a restatement that doesn't equal its original.
  claim every at, entry in @entries {
    if rules.is_unexplained(@entries, at) { result.has(:unexplained(entry)) }
  }

  // A wrong subtotal or payment is reported with its exact difference, and a right one isn't.
  claim every at in 0..@entries.size {
    rules.subtotal_error(@entries, at) == 0
      or result.any(
        finding => finding is :subtotal_differs(by) and by == rules.subtotal_error(@entries, at)
      )
  }

  claim if every at in 0..@entries.size { rules.subtotal_error(@entries, at) == 0 } {
    not result.any(finding => finding is :subtotal_differs(_))
  }

  claim (rules.payment_error(@entries) != 0)
    == result.any(finding => finding is :payment_differs(_))
  claim every finding in result {
    if finding is :payment_differs(by) { by == rules.payment_error(@entries) }
  }

  var findings = @subtotal_findings()
  match @total() {
    some(total) => if total != @bill() { findings.push(:total_differs(total - @bill())) }
    none => findings.push(:no_total)
  }

  overpaid = @payment_difference()
  if overpaid != 0 { findings.push(:payment_differs(overpaid)) }
  uncertain = @others.filter_map(entry => match entry.role {
    :uncertain_discount(doubt) => Finding.uncertain(entry.amount, doubt)
    :stray_void => Finding.stray_void(entry.amount)
    else => none
  })

  findings + uncertain + @unexplained()
}

fn Ledger.unexplained(self) -> List<Finding> {
  claim every finding in result { finding is :unexplained(_) }
  claim if every at in 0..@entries.size { not rules.is_unexplained(@entries, at) } {
    result.is_empty()
  }

  claim every at, entry in @entries {
    if rules.is_unexplained(@entries, at) { result.has(:unexplained(entry)) }
  }

  checker = Checker(self)
  var findings = List<Finding>()
  for at, entry in @entries {
    if entry.role == :unexplained
        or (entry.role is :restatement(original) and not checker.is_borne_out(at, original)) {
      findings.push(:unexplained(entry))
    }
  }

  findings
}

fn Ledger.subtotal_findings(self) -> List<Finding> {
  claim every finding in result { finding is :subtotal_differs(_) }
  claim every at in 0..@entries.size {
    rules.subtotal_error(@entries, at) == 0
      or result.any(
        finding => finding is :subtotal_differs(by) and by == rules.subtotal_error(@entries, at)
      )
  }

  claim if every at in 0..@entries.size { rules.subtotal_error(@entries, at) == 0 } {
    result.is_empty()
  }

  var findings = List<Finding>()
  for at in 0..@entries.size {
    by = @subtotal_difference(at)
    if by != 0 { findings.push(:subtotal_differs(by)) }
  }

  findings
}

// A subtotal covers the amounts above it.
fn Ledger.subtotal_difference(self, at: Size) -> Money {
  require at < @entries.size
  claim result == rules.subtotal_error(@entries, at)

  Entry { amount, role } = @entries[at]
  if role is not :subtotal | :subtotal_before_discounts { return 0 }
  amount.value - @entries[..at].sum(entry => if role == :subtotal {
    entry.effect()
  } else {
    entry.full_effect()
  })
}

// Some registers print payments or change with a minus, and a refund's total has one.
fn Ledger.payment_difference(self) -> Money {
  claim result == rules.payment_error(@entries)

  if not @entries.any(entry => entry.role == :payment) { return 0 }
  due = (@total() else return 0) + @entries.sum(entry => entry.value_as(:late_charge))
  @size_of(:payment) - @size_of(:change) - due.abs()
}

fn Ledger.size_of(self, role: Role) -> Money { @entries.sum(entry => entry.value_as(role).abs()) }
