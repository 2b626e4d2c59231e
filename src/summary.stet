// Gives roles to the amounts that concern the whole order: sums, taxes, fees and payments. A line
// that doesn't count toward the bill is only explained if the arithmetic bears it out.
import ./amounts { Amount }
import ./layout { Layout, Row }
import ./ledger
import ./lines { Line }
import ./money { Money }
import ./payments
import ./plan { Plan }
import ./savings
import ./tenders
import ./treatments { Tally }
import ./wording

pub fn explain(edit plan: Plan, layout: Layout, tally: Tally) {
  explain_sums(edit plan, layout, tally)
  payments.explain(edit plan, layout)
  explain_restated_taxes(edit plan, layout)
  savings.explain(edit plan, layout, tally)
  plan.doubtful_totals =
    layout.rows.filter(row => is_doubtful_total(plan, row)).map(row => row.line.number)
}

// The 1 of "TOTAL 1 299.00" may be a count, or the thousands.
fn is_doubtful_total(plan: Plan, row: Row) -> Bool {
  price = row.line.price else return false
  role = plan.entries[price.id].role
  row.line.may_lack_thousands
    and (role == :total or (row.is_formally(:total) and role is not :part(_, _)))
}

fn explain_sums(edit plan: Plan, layout: Layout, tally: Tally) {
  first_item = plan.purchases.first()?.row else 0
  total = if layout.total is some(at) { layout.rows[at].line.price } else { none }
  var last_sum: Size = 0
  for at, row in layout.rows[..layout.payments_start()] {
    price = row.line.price else continue
    if plan.is_used(price) or row.is_reduction() or row.is_reversal() { continue }
    if layout.total == at {
      plan.assign(price, :total)
    } else if tally.subtotal == at {
      plan.assign(
        price,
        if tally.is_subtotal_before_discounts { :subtotal_before_discounts } else { :subtotal },
      )
    } else if tally.treatments[at] == :add {
      plan.assign(price, if row.topic == :tax { :tax } else { :charge })
    } else if tally.treatments[at] == :subtract {
      plan.assign(price, :order_discount)
    } else if row.is_formally(:payment) and not tenders.is_undone(row.line, layout.is_refund()) {
      plan.assign(price, :payment)
    } else if row.topic == :total and at < first_item and total is some(original) {
      plan.assign(price, :restatement(:amount(original.id)))
    } else if row.topic is :subtotal | :total {
      plan.assign(price, :restatement(:sum(last_sum)))
      last_sum = price.id
    }
  }
}

// `marks` tell a tax from the others.
data Tax { amount: Amount, marks: Set<Text>, is_total: Bool }

fn Tax.new(line: Line, amount: Amount) -> Tax {
  marks = wording.tax_marks(line)
  Tax { amount, marks, is_total: wording.says(line, "TOTAL") and marks.is_empty() }
}

// "TAX" may be "STATE TAX" again, but "CITY TAX" isn't. A total has to be that of them all.
fn Tax.may_restate(self, first: Tax) -> Bool {
  @amount.value == first.amount.value
    and (first.is_total or not @is_total)
    and (@marks.has_all(first.marks) or first.marks.has_all(@marks))
}

// One that says it's the total is meant to be, and the ledger reports it if it isn't.
fn Tax.is_sum_of(self, taxes: [Tax]) -> Bool {
  not taxes.is_empty()
    and taxes.all(tax => tax.marks.has_all(@marks))
    and (@is_total or @amount.value == taxes.sum(tax => tax.amount.value))
}

fn explain_restated_taxes(edit plan: Plan, layout: Layout) {
  var taxes = List<Tax>()
  for row in layout.rows {
    if row.line.price is some(price) and plan.entries[price.id].role == :tax {
      taxes.push(Tax(row.line, price))
    }
  }

  has_added_tax = taxes.sum(tax => tax.amount.value) != 0
  charged = ledger.sum_of_charges(plan.entries)
  for row in layout.rows {
    price = row.line.price else continue
    if not row.is_formally(:tax) { continue }
    explain_taxed_amount(edit plan, row, price)
    if plan.is_used(price) { continue }
    tax = Tax(row.line, price)
    if taxes.first_where(first => tax.may_restate(first)) is some(first) {
      plan.assign(price, :restatement(:amount(first.amount.id)))
    } else if tax.is_sum_of(taxes) {
      plan.assign(price, :restatement(:taxes))
    } else if (not has_added_tax or wording.says_included(row.line))
        and (layout.is_refund() or may_be_included(row.line, charged)) {
      plan.assign(price, :included_tax)
      taxes.push(tax)
    }
  }
}

// A tax that shows its percentage, or the amount that was taxed, is tested against that.
fn may_be_included(tax: Line, charged: Money) -> Bool {
  tax.value() <= charged or not tax.percents.is_empty() or not tax.others.is_empty()
}

// In "TAX 8% ON 12.00  0.96", the first amount is the one that was taxed.
fn explain_taxed_amount(edit plan: Plan, row: Row, tax: Amount) {
  percent = row.line.percent() else return
  for base in row.line.others { plan.assign(base, :restatement(:taxed(percent, tax.id))) }
}
