// Finds the purchases among the rows, with their names and the other figures on their own lines.
import ./amounts { Amount }
import ./layout { Layout, Row }
import ./lines { Line }
import ./measures { Count, Measure, Quantity, Rate, SmallCount }
import ./name_counts
import ./plan { Plan, Purchase, Status }
import ./reversals
import ./spoken_names
import ./treatments { Tally }
import ./wording

pub fn find_purchases(edit plan: Plan, layout: Layout, tally: Tally) {
  rows = layout.rows[..layout.items_end]
  var bought = List<Line>()
  for at, row in rows {
    price = row.line.price else continue
    if tally.treatments[at] != :add or row.is_formally(:tax) { continue }
    if deposit_owner(plan, row) is some(owner) {
      plan.attach(price, owner, :deposit)
      if row.line.rate is some(rate) and row.line.measure is some(measure) {
        plan.assign(rate, :restatement(:unit_price(measure, price.id)))
      }

      continue
    }

    named = layout.naming_line(at)
    bought.push(named)
    add(edit plan, named, at, price, :bought)
  }

  plan.has_bare_counts = name_counts.are_bare(bought, rows)
  read_counts(edit plan, rows, bought)
}

pub fn find_returns(edit plan: Plan, layout: Layout) {
  rows = layout.rows[..layout.items_end]
  is_nothing_bought = plan.purchases.is_empty()
  var returned = List<Line>()
  for at, row in rows {
    price = row.line.price else continue
    if row.topic != :returned { continue }
    named = reversals.returned_item(row.line)
    add(edit plan, named, at, price, :returned)
    returned.push(named)
  }

  if is_nothing_bought { plan.has_bare_counts = name_counts.are_bare(returned, rows) }
  read_counts(edit plan, rows, returned)
}

fn add(edit plan: Plan, named: Line, row: Size, price: Amount, status: Status) {
  plan.assign(price, :part(plan.purchases.size, :price))
  plan.purchases.push(Purchase {
    status,
    name: named.name,
    full_name: named.name,
    row,
    indent: named.indent,
    words: named.words,
    codes: named.codes,
    percent: named.percent(),
    price,
    cost: price.value,
    is_fee_or_deposit: wording.is_fee(named) or wording.topic(named) == :deposit,
  })
}

// `named` has the lines that name the purchases that were just added.
fn read_counts(edit plan: Plan, rows: [Row], named: [Line]) {
  for at, line in named {
    owner = plan.purchases.size - named.size + at
    if name_counts.find(line, plan.has_bare_counts) is some(counted) {
      plan.purchases[owner].name = counted.name
      plan.purchases[owner].count = counted.count
    }

    read_columns(edit plan, rows[plan.purchases[owner].row].line, owner)
  }
}

// A deposit that's tucked under an item is part of its cost. Any other is spoken as a purchase, and
// so is one that doesn't multiply out, so that its mistake is reported.
fn deposit_owner(plan: Plan, row: Row) -> Size? {
  above = try plan.purchases.last()
  is_tucked_under =
    row.topic == :deposit and row.line.indent > above.indent and not row.line.follows_break
  is_sound = row.line.measure is not some(measure) or measure.fit(row.line.value()) == :fits
  if is_tucked_under and is_sound { plan.purchases.size - 1 } else { none }
}

// A table has the quantity and the unit price in columns, with no "@", as in "2 MILK  1.50  3.00".
// They're only believed if they multiply out.
fn read_columns(edit plan: Plan, line: Line, owner: Size) {
  if line.measure is none and line.others.last() is some(unit_price) {
    for (count, name) in possible_counts(line, plan.purchases[owner]) {
      quantity = Quantity { count: SmallCount.of(count) else continue }
      measure = Measure { quantity, rate: Rate { price: unit_price.value } }
      if measure.fit(line.value().abs()) != :fits { continue }

      edit purchase = plan.purchases[owner]
      purchase.name = name
      purchase.set_measure(measure)
      plan.attach(unit_price, owner, :rate)
      if line.others is [weight, _] and weight.value.units == count.units {
        plan.assign(weight, :quoted)
      }

      break
    }
  }

  // The price of one may be printed as well, but only once.
  for other in line.others {
    original = if other.value == line.value() { line.price } else { line.rate }
    if not plan.is_used(other) and original is some(first) and first.value == other.value {
      plan.assign(other, :restatement(:amount(first.id)))
      break
    }
  }
}

// Each figure that could be the quantity, with the name that would be left without it.
fn possible_counts(line: Line, purchase: Purchase) -> List<(Count, Text)> {
  name = purchase.name
  var figures = List<(Count, Text)>()
  if line.others is [weight, _] { figures.push((Count.units(weight.value.units), name)) }
  if purchase.count is some(count) { figures.push((Count(count), name)) }
  if name.cut(' ') is (first, some(rest)) and Count.read(first) is some(count) {
    figures.push((count, spoken_names.capitalized(rest)))
  }

  if name.cut_last(' ') is (rest, some(last)) and Count.read(last) is some(count) {
    figures.push((count, rest))
  }

  figures
}
