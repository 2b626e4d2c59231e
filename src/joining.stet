// Joins two lines that can only be halves of one, such as a name and the bare price below it.
import ./layout
import ./lines { Line }
import ./measures { Measure }
import ./money { Money }
import ./names
import ./wording

pub fn join(printed: [Line]) -> List<Line> {
  margin = layout.majority(printed.filter(is_named_item).map(line => line.indent))
  var joined = List<Line>()
  for at, line in printed {
    if not line.follows_break
        and joined.last() is some(first)
        and (completes(first, line)
          or is_wrapped_name(first, line, margin)
          or extends(first, line, printed.get(at + 1)?.price?.value)) {
      joined[joined.size - 1] = merge(first, line)
    } else {
      joined.push(line)
    }
  }

  joined
}

fn is_named_item(line: Line) -> Bool {
  line.has_name() and line.value() > 0 and line.ends_with_price and wording.topic(line) == :plain
}

// The second line has just what the first one lacks: its price, or the other half of its measure.
fn completes(first: Line, second: Line) -> Bool {
  if first.price is not none or second.has_name() { return false }
  if second.measure is some(rest) {
    start = first.measure else return false
    return (start.quantity is none) != (rest.quantity is none)
      and (start.rate is none) != (rest.rate is none)
  }

  first.has_name()
    and second.price is not none
    and (second.value() >= 0 or wording.topic(first) != :plain)
}

// A long name starts where the other items do, and goes on further in. A heading is different, as
// the item below it starts at the margin.
fn is_wrapped_name(first: Line, second: Line, margin: Int?) -> Bool {
  first.is_only_text()
    and first.has_name()
    and wording.topic(first) == :plain
    and first.indent == margin
    and second.indent > first.indent
    and is_named_item(second)
}

// The first line shows the price of one, and the second multiplies it.
fn extends(first: Line, second: Line, next_price: Money?) -> Bool {
  is_named_item(first)
    and first.measure is none
    and not second.has_name()
    and second.rate?.value == first.value()
    and second.value() > 0
    and second.value() != first.value()
    and second.value() != next_price
}

fn merge(first: Line, second: Line) -> Line {
  measure = if first.measure is some(start) and second.measure is some(rest) {
    Measure { quantity: start.quantity else rest.quantity, rate: start.rate else rest.rate }
  } else {
    first.measure else second.measure
  }

  Line {
    ..second,
    indent: first.indent,
    follows_break: first.follows_break,
    name: names.joined(first.name, second.name),
    words: first.words + second.words,
    codes: first.codes + second.codes,
    percent: first.percent else second.percent,
    measure,
    rate: first.rate else second.rate,
    others: first.others + [first.price].filter_map(price => price) + second.others,
  }
}
