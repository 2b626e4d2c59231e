// Gives roles to the reductions that don't count toward the bill and belong to no purchase. Each
// sums up others, or is a discount that the store may have forgotten.
import ./amounts { Amount }
import ./layout { Layout, Row }
import ./ledger { Doubt, Reason }
import ./money { Money }
import ./plan { Plan }
import ./treatments { Tally, Treatment }
import ./wording { Topic }

pub fn explain(edit plan: Plan, layout: Layout, tally: Tally) {
  sums = sums_of_savings(plan, layout, tally)
  explain_forgotten(edit plan, layout, tally, sums)
  explain_totals(edit plan, layout, sums)
  explain_doubted(edit plan, layout, tally)
}

// The amount of the reduction on this row, if it still has no role. A payment with a minus is left
// unexplained.
fn left_over(plan: Plan, layout: Layout, at: Size) -> Amount? {
  row = layout.rows[at]
  price = try row.line.price
  is_undone_payment = row.topic == :payment and at >= layout.payments_start()
  if row.is_reduction() and not plan.is_used(price) and not is_undone_payment {
    price
  } else {
    none
  }
}

// "YOU SAVED 3.00" may add up all the discounts, or those of one kind.
fn sums_of_savings(plan: Plan, layout: Layout, tally: Tally) -> List<Money> {
  var by_topic = Map<Topic, Money>(), by_treatment = Map<Treatment, Money>()
  for at, row in layout.rows {
    if row.is_reduction()
        and row.line.price is some(price)
        and plan.is_used(price)
        and not plan.is_voided(price)
        and tally.treatments[at] != :add {
      by_topic.get_or_insert(row.topic, 0) += price.value.abs()
      by_treatment.get_or_insert(tally.treatments[at], 0) += price.value.abs()
    }
  }

  printed = by_topic.values().sum()
  implied = plan.purchases.sum(
    purchase => if purchase.status == :bought and purchase.regular_price is some(regular) {
      regular - purchase.price.value - purchase.saved
    } else {
      0
    }
  )
  by_topic.values() + by_treatment.values() + [printed, implied, printed + implied]
}

// Between a net subtotal and the total, a coupon that only equals a sum may be one more coupon.
fn explain_forgotten(edit plan: Plan, layout: Layout, tally: Tally, sums: [Money]) {
  subtotal = net_subtotal_row(plan, layout, tally) else return
  for at in subtotal + 1..layout.summary_end {
    amount = left_over(plan, layout, at) else continue
    if amount.value != 0
        and sums.has(amount.value.abs())
        and not wording.says_sum_of_savings(layout.rows[at].line) {
      leave_uncertain(edit plan, amount, :not_taken_off)
    }
  }
}

// The subtotal, if it allows for discounts above it. Then none of them is still to come off.
fn net_subtotal_row(plan: Plan, layout: Layout, tally: Tally) -> Size? {
  at = try tally.subtotal
  has_discounts = layout.rows[..at].any(row => row.is_reduction())
    or plan.purchases.any(purchase => purchase.regular_price is not none)
  if has_discounts and not tally.is_subtotal_before_discounts { at } else { none }
}

// Only the first of each size is spoken.
fn explain_totals(edit plan: Plan, layout: Layout, sums: [Money]) {
  returned = sum_of_returns(plan)
  var spoken = Map<Money, Size>()
  for at, row in layout.rows {
    amount = left_over(plan, layout, at) else continue
    size = amount.value.abs()
    if spoken.get(size) is some(first) {
      plan.assign(amount, :restatement(:savings_total(first)))
    } else if sums.has(size) or sums_up_returns(row, returned) {
      plan.assign(amount, :savings_total)
      spoken[size] = amount.id
    }
  }
}

fn sum_of_returns(plan: Plan) -> Money {
  -plan.purchases.sum(purchase => if purchase.status == :returned {
    purchase.price.value
  } else {
    0
  })
}

// "REFUND -3.00" may, but "YOU SAVED 3.00" doesn't.
fn sums_up_returns(row: Row, returned: Money) -> Bool {
  row.line.value().abs() == returned and not wording.says_offer(row.line)
}

// What sums up nothing is uncertain, if the sums left it in doubt, and is otherwise unexplained.
fn explain_doubted(edit plan: Plan, layout: Layout, tally: Tally) {
  for at, reason in tally.doubts {
    if layout.rows[at].topic != :savings_total and left_over(plan, layout, at) is some(amount) {
      leave_uncertain(edit plan, amount, reason)
    }
  }
}

fn leave_uncertain(edit plan: Plan, discount: Amount, reason: Reason) {
  doubt = Doubt { reasons: [reason], candidates: [], is_counted: false }
  plan.assign(discount, :uncertain_discount(doubt))
}
