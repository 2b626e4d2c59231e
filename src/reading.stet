// Takes a receipt through each stage, from its text to its sentences.
import ./discounts
import ./grouping
import ./items
import ./layout
import ./levies
import ./merging
import ./money { Currency }
import ./moving
import ./neighbors
import ./plan { Plan }
import ./receipts { Receipt }
import ./regular { Matches }
import ./speech
import ./summary
import ./treatments { Tally }
import ./voids { Outcome }
import ./weighing

pub fn sentences(text: Str, currency: Currency? = none) -> List<Text> {
  (receipt, page) = lay_out(text, currency)
  speech.say(receipt, page, interpret(receipt, page))
}

// If the only total is above the items, the text is read again with the total below them.
pub fn lay_out(text: Str, currency: Currency?) -> (Receipt, layout.Layout) {
  receipt = receipts.read(text, currency)
  page = layout.study(merging.merge_pieces(receipt.lines))
  move = moving.find(page) else return (receipt, with_reversals(receipt, page))
  moved = receipts.read(text, currency, move)
  (moved, with_reversals(moved, layout.study(merging.merge_pieces(moved.lines))))
}

// This has to wait until the total is in its place, since that shows where the items end. If
// nothing was bought, a name keeps the amount with a minus below it, so the lines are merged again.
fn with_reversals(receipt: Receipt, take page: layout.Layout) -> layout.Layout {
  if page.is_nothing_bought() {
    page = layout.study(merging.merge_pieces(receipt.lines, is_nothing_bought: true))
  }

  page.mark_reversals()
  page
}

pub fn interpret(receipt: Receipt, page: layout.Layout) -> Plan {
  // No stage adds, drops or changes an amount.
  claim result.entries.size == receipt.amounts.size
  claim every at, entry in result.entries { entry.amount == receipt.amounts[at] }

  matches = regular.find_matches(page)

  // Voids are matched after the sums and the discounts, but bear on both. So they're tried first on
  // a draft that doesn't go by the sums.
  var outcome = Outcome {}
  if page.has_void() {
    outcome =
      voids.outcome(draft(receipt, page, matches, treatments.guess(page, matches), outcome), page)
  }

  draft(receipt, page, matches, treatments.decide(page, matches, outcome), outcome)
}

fn draft(
  receipt: Receipt,
  page: layout.Layout,
  matches: Matches,
  tally: Tally,
  outcome: Outcome,
) -> Plan {
  claim result.entries.size == receipt.amounts.size
  claim every at, entry in result.entries { entry.amount == receipt.amounts[at] }

  var plan = Plan(receipt.amounts)
  grouping.find_purchases(edit plan, page, tally)
  around = neighbors.find(page, plan.purchases)
  discounts.attach(edit plan, page, tally, around, matches, outcome)
  regular.attach(edit plan, page, around)

  // The returns are only added now, so that no discount is given to one.
  grouping.find_returns(edit plan, page)
  weighing.attach(edit plan, page, neighbors.find(page, plan.purchases))
  voids.undo(edit plan, page)
  summary.explain(edit plan, page, tally)
  plan.levies = levies.find(plan, page)
  plan.printed_count = items.find_printed(plan, page, receipt.count_lines)
  plan
}
