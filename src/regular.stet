// Regular prices. Where one is an item's price plus a saving, it shows whose the saving is, and
// that the price already allows for it.
import ./layout { Layout, Row }
import ./money { Money }
import ./neighbors { Habit, Neighbors }
import ./plan { Plan }
import ./wording

// For each saving or regular price that subtracts correctly, the rows of the items that it fits.
pub type Matches = Map<Size, List<Size>>

pub fn find_matches(layout: Layout) -> Matches {
  rows = layout.rows[..layout.items_end]
  var matches = Map<Size, List<Size>>(), above: Size? = none
  for at in 0..=rows.size {
    if at < rows.size and not rows[at].may_be_item() { continue }
    from = above.map(item => item + 1) else 0
    if above is some(item) { match_between(edit matches, rows, from, at, item) }
    if at < rows.size { match_between(edit matches, rows, from, at, at) }
    above = at
  }

  matches
}

// Tests the extra lines `from..to` against the item on one side of them.
fn match_between(edit matches: Matches, rows: [Row], from: Size, to: Size, item: Size) {
  price = rows[item].line.value()
  extras = rows[from..to]
  var markdowns = Set.of(rows[item].line.others.map(amount => amount.value - price))
  for row in extras {
    if row.is_formally(:regular_price) { markdowns.add(row.line.value() - price) }
    if row.is_reduction() and wording.says_regular(row.line) {
      markdowns.extend(row.line.others.map(amount => amount.value - price))
    }
  }

  // Several savings can make up one markdown.
  all_savings = extras.filter(row => row.topic == :saving).sum(row => row.line.value().abs())
  var explained = Set<Money>()
  for at in from..to {
    if not rows[at].is_reduction() { continue }
    size = if rows[at].topic == :saving and markdowns.has(all_savings) {
      all_savings
    } else {
      rows[at].line.value().abs()
    }

    if markdowns.has(size) {
      matches.get_or_insert(at, []).push(item)
      explained.add(size)
    }
  }

  for at in from..to {
    if rows[at].is_formally(:regular_price) and explained.has(rows[at].line.value() - price) {
      matches.get_or_insert(at, []).push(item)
    }
  }
}

// This comes after the discounts, since it tests these prices against what each purchase saved.
pub fn attach(edit plan: Plan, layout: Layout, around: [Neighbors]) {
  for owner in 0..plan.purchases.size {
    for amount in layout.rows[plan.purchases[owner].row].line.others {
      if not plan.is_used(amount) and is_full_price(plan, owner, amount.value) {
        plan.attach(amount, owner, :regular_price)
      }
    }
  }

  for at, row in layout.rows[..layout.items_end] {
    amount = row.line.price else continue
    if plan.is_used(amount) { continue }
    sides = around[at]
    if row.is_formally(:net_price)
        and sides.both().first_where(side => plan.purchases[side].cost == amount.value)
          is some(owner) {
      plan.assign(amount, :restatement(:cost(owner)))
    } else if row.is_formally(:regular_price) and owner_of(plan, row, sides) is some(owner) {
      plan.attach(amount, owner, :regular_price)
    }
  }
}

fn is_full_price(plan: Plan, owner: Size, value: Money) -> Bool {
  purchase = plan.purchases[owner]
  purchase.regular_price is none
    and purchase.saved > 0
    and purchase.price.value + purchase.saved == value
}

// With no saving to test it against, a regular price goes by the layout. One that contradicts a
// saving stays unexplained.
fn owner_of(plan: Plan, row: Row, sides: Neighbors) -> Size? {
  value = row.line.value()
  if sides.both().first_where(owner => is_full_price(plan, owner, value)) is some(owner) {
    return owner
  }

  owner = try sides.favored(sides.is_indented(row.line.indent, plan.purchases), Habit {})
  purchase = plan.purchases[owner]
  if purchase.regular_price is none and purchase.saved == 0 and purchase.price.value <= value {
    owner
  } else {
    none
  }
}
