// Decides whose name a price has when it has none on its own line. The name that comes first has
// it, unless the receipt shows that it prints names below their prices.
import ./lines { Line }
import ./money { Money }
import ./wording

// Prices that alternate with names, so that each could have the name above it or the one below.
data Run {
  prices: List<Size>,
  starts_with_name: Bool,
  starts_with_measure: Bool,  // No name seems to come before it.
  is_contested: Bool,         // To read it the other way would take a price from a name above.
}

// The name above this price, if it lacks one and has only codes and measures in between.
pub fn name_above(lines: [Line], at: Size, is_nothing_bought: Bool) -> Size? {
  if not lines[at].lacks_name() { return none }
  above = try Size.of(block_start(lines, at) - 1)
  name = lines[above]
  if name.is_name() and may_have_price(name, lines[at].value(), is_nothing_bought) {
    above
  } else {
    none
  }
}

// An amount with a minus, below a product's name, is a discount, unless the product is going back.
pub fn may_have_price(name: Line, price: Money, is_nothing_bought: Bool) -> Bool {
  price >= 0 or wording.topic(name) != :plain or name.announced is not none or is_nothing_bought
}

// The prices whose name is on the next line.
pub fn named_below(lines: [Line], is_nothing_bought: Bool) -> Set<Size> {
  (runs, taken) = find_runs(lines, is_nothing_bought)
  var open = List<Run>(), names_first = 0
  for run in take runs {
    below = run.prices[run.prices.size - 1] + 1
    if lines.get(below) is some(line)
        and line.is_name()
        and line.is_only_text()
        and not taken.has(below) {
      open.push(run)
    } else if run.starts_with_name {
      names_first += 1
    }
  }

  is_habit = open.count(run => run.starts_with_measure) > names_first
  open.retain(
    run => is_habit or (not run.is_contested and (run.starts_with_measure or names_first == 0))
  )
  Set.of(open.flat_map(run => run.prices))
}

// Also returns the names that are out of the question, as their own price follows with no measure.
fn find_runs(lines: [Line], is_nothing_bought: Bool) -> (List<Run>, Set<Size>) {
  var runs = List<Run>(), taken = Set<Size>()
  for at, line in lines {
    if not line.lacks_name() or line.value() < 0 { continue }
    start = block_start(lines, at)
    is_measured = lines[start..=at].any(piece => piece.measure is not none)
    name = name_above(lines, at, is_nothing_bought)

    // A blank line or a rule can part a price from the name above, and not from the one below.
    is_parted = lines[start].follows_break and lines.get(at + 1)?.follows_break == false
    is_held = name is not none and not is_parted
    if is_held and not is_measured {
      taken.add(start - 1)
    } else if name is not none and runs.last()?.prices.last() == start - 2 {
      edit run = runs[runs.size - 1]
      run.prices.push(at)
      run.is_contested = run.is_contested or is_held
    } else {
      starts_with_measure = is_measured
        and not is_held
        and not (lines.get(start - 1) is some(above) and may_continue(above, line))
      starts_with_name = name is not none and not starts_with_measure
      runs.push(Run {
        prices: [at],
        starts_with_name,
        starts_with_measure,
        is_contested: starts_with_name,
      })
    }
  }

  (runs, taken)
}

// A measure may restate or multiply the price above it, or be a second weighing of the same thing.
fn may_continue(above: Line, line: Line) -> Bool {
  above.price is some(price)
    and (price.value == line.value()
      or price.value == line.rate?.value
      or (above.lacks_name() and above.measure is not none))
}

// Where the codes and measures that lead up to this line begin.
fn block_start(lines: [Line], at: Size) -> Size {
  lines[..at].find_last_where(line => not is_code_or_measure(line)).map(above => above + 1) else 0
}

fn is_code_or_measure(line: Line) -> Bool { line.is_detail and line.price is none }
