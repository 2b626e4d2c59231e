// Gives roles to the amounts below the total: tips, payments, balances and change.
import ./amounts { Amount }
import ./layout { Layout, Row }
import ./money { Money }
import ./plan { Plan }
import ./tenders { Tender }
import ./wording

pub fn explain(edit plan: Plan, layout: Layout) {
  rows = layout.rows[layout.payments_start()..]
  change = Change(rows)
  due = explain_tips(edit plan, layout, change)
  explain_tenders(edit plan, rows, due, layout.is_refund())
  explain_balances(edit plan, rows)
  explain_change(edit plan, rows, change, due)
}

// A tip below the total may only be a suggestion, so it counts just if the payments show it.
// Returns what's then due.
fn explain_tips(edit plan: Plan, layout: Layout, change: Change) -> Money? {
  total = layout.rows[try layout.total].line.value()
  tips = layout.rows[layout.payments_start()..].filter_map(row => if row.is_formally(:fee) {
    row.line.price
  } else {
    none
  })

  with_tips = total + tips.sum(tip => tip.value)
  are_paid =
    [change.as_printed, change.without_echoes].any(back => is_paid(plan, layout, with_tips + back))
  if not are_paid { return total }
  for tip in tips { plan.assign(tip, :late_charge) }
  with_tips
}

// Whether one payment comes to this sum, or the first few do together. The plan only has those
// above the total so far.
fn is_paid(plan: Plan, layout: Layout, sum: Money) -> Bool {
  var so_far = payments_in(plan)
  for row in layout.rows[layout.payments_start()..] {
    price = row.line.price else continue
    if row.topic != :payment or tenders.is_undone(row.line, layout.is_refund()) { continue }
    so_far += price.value.abs()
    if price.value.abs() == sum or so_far == sum { return true }
  }

  false
}

fn payments_in(plan: Plan) -> Money { plan.entries.sum(entry => entry.value_as(:payment).abs()) }

// A payment that was declined or reversed gets no role, so it's read out as unexplained.
fn explain_tenders(edit plan: Plan, rows: [Row], due: Money?, is_refund: Bool) {
  var paid = Paid {}, without_minus = Paid {}
  for row in rows {
    price = row.line.price else continue
    if row.topic != :payment or tenders.is_undone(row.line, is_refund) { continue }
    (size, tender) = (price.value.abs(), tenders.of(row.line))
    is_restated = paid.covers(due) and paid.may_include(size, tender, size == due)
    is_reversal = price.value < 0
      and not is_refund
      and without_minus.may_include(size, tender, is_restated and size == due)
    if is_reversal { continue }
    if is_restated {
      plan.assign(price, :restated_payment)  // A card slip says it again.
    } else if (row.is_formal or not paid.covers(due)) and row.line.ends_with_price {
      plan.assign(price, :payment)
      paid.add(size, tender)
      if price.value >= 0 { without_minus.add(size, tender) }
    }
  }
}

// The payments so far, each with its size and its means.
data Paid { sum: Money = 0, made: Set<(Money, Tender)> = Set(), means: Set<Tender> = Set() }

fn Paid.add(edit self, size: Money, tender: Tender) {
  @sum += size
  @made.add((size, tender))
  @means.add(tender)
}

// Whether a line could be one of these payments again, or if it's for the whole bill, all of them.
fn Paid.may_include(self, size: Money, tender: Tender, is_whole_bill: Bool) -> Bool {
  @means.any(earlier => earlier.may_be(tender) and @made.has((size, earlier)))
    or (is_whole_bill and not @means.is_empty() and @means.all(earlier => earlier.may_be(tender)))
}

fn Paid.covers(self, due: Money?) -> Bool {
  due is some(sum) and @sum >= sum.abs() and not @means.is_empty()
}

// The ledger tests each against what's still owed.
fn explain_balances(edit plan: Plan, rows: [Row]) {
  for row in rows {
    if row.topic == :total and row.line.price is some(price) {
      plan.assign(price, :restatement(:amount_due))
    }
  }
}

// All that was handed back, as change or as cash back.
data Change { echoes: List<Echo>, as_printed: Money, without_echoes: Money }

fn Change.new(rows: [Row]) -> Change {
  echoes = find_echoes(rows)
  as_printed = rows.sum(row => if row.is_formally(:change) { row.line.value().abs() } else { 0 })
  without_echoes = as_printed - echoes.sum(echo => echo.second.value.abs())
  Change { echoes, as_printed, without_echoes }
}

// Cash back and change of the same size, in either order, which may be the same money.
data Echo { first: Amount, second: Amount }

fn find_echoes(rows: [Row]) -> List<Echo> {
  var echoes = List<Echo>(), unpaired = Map<(Money, Bool), Amount>()
  for row in rows {
    price = row.line.price else continue
    if not row.is_formally(:change) { continue }
    is_cash_back = not wording.says(row.line, "CHANGE")
    if unpaired.swap_remove((price.value.abs(), not is_cash_back)) is some(first) {
      echoes.push(Echo { first, second: price })
    } else {
      unpaired[(price.value.abs(), is_cash_back)] = price
    }
  }

  echoes
}

// An echo counts once just if the payments then equal what's due.
fn explain_change(edit plan: Plan, rows: [Row], change: Change, due: Money?) {
  if due is some(sum) and payments_in(plan) - change.without_echoes == sum.abs() {
    for echo in change.echoes {
      plan.assign(echo.second, :restatement(:change(echo.first.id)))
    }
  }

  for row in rows {
    if row.is_formally(:change) and row.line.price is some(price) and not plan.is_used(price) {
      plan.assign(price, :change)
    }
  }
}
