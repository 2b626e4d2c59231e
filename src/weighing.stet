// Attaches each weight or count to its purchase. Multiplication decides where it can, and the lines
// that it decides show which way the rest go.
import ./layout { Layout, Row }
import ./measures { Count, Measure, Quantity, SmallCount }
import ./neighbors { Habit, Neighbors }
import ./plan { LooseMeasure, Plan, Purchase }

pub fn attach(edit plan: Plan, layout: Layout, around: [Neighbors]) {
  for at in 0..plan.purchases.size {
    row = layout.rows[plan.purchases[at].row]
    if row.line.measure is not none { give(edit plan, row, at) }
  }

  var waiting = List<Size>()
  for at, row in layout.rows[..layout.items_end] {
    if is_free_measure(plan, row) { waiting.push(at) }
  }

  // A purchase has one measure, so placing a line can settle the one before it or the one after.
  var habit = Habit {}, placed = Set<Size>()
  for at in waiting + waiting.reversed() {
    if not placed.has(at) and fitting(plan, layout.rows[at], around[at]) is [owner] {
      give(edit plan, layout.rows[at], owner)
      habit.learn(around[at], owner)
      placed.add(at)
    }
  }

  for at in waiting {
    if not placed.has(at) and not is_left_to_void(plan, layout.rows, at, around[at]) {
      place_by_layout(edit plan, layout.rows[at], around[at], habit)
    }
  }
}

// A measure that fits no purchase beside it may be a void's.
fn is_left_to_void(plan: Plan, rows: [Row], at: Size, sides: Neighbors) -> Bool {
  [at - 1, at + 1].any(side => rows.get(side) is some(row) and rows[at].is_measure_of(row))
    and fitting(plan, rows[at], sides).is_empty()
}

fn is_free_measure(plan: Plan, row: Row) -> Bool {
  row.line.measure is not none
    and not row.is_reduction()
    and row.topic != :void
    and (row.line.price is not some(price) or not plan.is_used(price))
    and (row.line.rate is not some(rate) or (rate.value >= 0 and not plan.is_used(rate)))
}

fn measure_of(row: Row) -> Measure { row.line.measure else panic("only rows with a measure wait") }

// The unit price may be the one before a saving, or the one after a discount.
fn may_fit(measure: Measure, purchase: Purchase) -> Bool {
  printed = purchase.price.value.abs()
  [printed, printed + purchase.saved, purchase.cost].any(
    price => purchase.counted(measure).fit(price) == :fits
  )
}

fn fits_price(measure: Measure, purchase: Purchase) -> Bool {
  measure.fit(purchase.price.value.abs()) == :fits
}

// A measure that restates a price can only belong to a purchase with that price.
fn candidates(plan: Plan, row: Row, sides: Neighbors) -> List<Size> {
  sides.both().filter(
    at => plan.purchases[at].measure is none
      and (not row.is_priced() or row.line.value() == plan.purchases[at].price.value)
  )
}

// A match with a printed price outweighs one with a price that had to be worked out.
fn fitting(plan: Plan, row: Row, sides: Neighbors) -> List<Size> {
  measure = measure_of(row)
  fits = candidates(plan, row, sides).filter(at => may_fit(measure, plan.purchases[at]))
  as_printed =
    fits.filter(at => fits_price(plan.purchases[at].counted(measure), plan.purchases[at]))
  if as_printed.is_empty() { fits } else { as_printed }
}

fn place_by_layout(edit plan: Plan, row: Row, sides: Neighbors, habit: Habit) {
  fits = fitting(plan, row, sides)

  // A line with a name of its own may be an item whose price is missing.
  choices = if fits.is_empty() and not row.line.has_name() {
    candidates(plan, row, sides)
  } else {
    fits
  }

  favored = sides.favored(sides.is_indented(row.line.indent, plan.purchases), habit)

  // A price that's a multiple of the unit price is some evidence, even if its count is another.
  multiples = choices.filter(at => fits_price(measure_of(row), plan.purchases[at]))
  if choices is [owner] and (not fits.is_empty() or favored is none) {
    give(edit plan, row, owner)
  } else if favored is some(owner) and choices.has(owner) {
    give(edit plan, row, owner)
  } else if fits.is_empty() and multiples is [owner] {
    give(edit plan, row, owner)
  } else if not choices.is_empty() {
    if row.line.rate is some(rate) { plan.assign(rate, :uncertain_rate) }
    restate_price(edit plan, row, choices[0])
    plan.loose_measures.push(LooseMeasure {
      line: row.line.number,
      measure: measure_of(row),
      candidates: choices,
    })
  }
}

// The 3 of "3 TEA @ 1.00" may be a count, or part of the name. So the price has to be that of so
// many, or of one.
fn is_at_odds_with_name(row: Row, purchase: Purchase) -> Bool {
  measure = purchase.counted(measure_of(row))
  if measure.quantity is not none or measure.rate?.per != Quantity { count: 1 } { return false }
  counts = numbers_at_ends(row.line.name) + numbers_at_ends(purchase.name)
  not counts.is_empty()
    and not (counts + [SmallCount(1)]).any(
      count => may_fit(Measure { ..measure, quantity: Quantity { count } }, purchase)
    )
}

// A longer number is more likely a code.
fn numbers_at_ends(name: Str) -> List<SmallCount> {
  [name.cut(' ').0, name.cut_last(' ').1 else ""]
    .filter(word => word.size <= 2)
    .filter_map(word => SmallCount.of(try Count.read(word)))
}

// A unit price that the name's number is at odds with stays unexplained, so that it's read out.
fn give(edit plan: Plan, row: Row, owner: Size) {
  if is_at_odds_with_name(row, plan.purchases[owner]) { return }
  plan.purchases[owner].set_measure(measure_of(row))
  if row.line.rate is some(rate) { plan.attach(rate, owner, :rate) }
  restate_price(edit plan, row, owner)
}

fn restate_price(edit plan: Plan, row: Row, owner: Size) {
  if row.line.price is some(price) and not plan.is_used(price) {
    plan.assign(price, :restatement(:amount(plan.purchases[owner].price.id)))
  }
}
