// Merges lines that can only be pieces of one, such as a name and the weight and price below it.
import ./layout
import ./lines { Line }
import ./measures { Measure }
import ./money { Money }
import ./name_counts
import ./name_pairing
import ./reversals
import ./spoken_names
import ./wording

// If nothing was bought, any name may have a price with a minus.
pub fn merge_pieces(printed: [Line], is_nothing_bought: Bool = false) -> List<Line> {
  margin = layout.majority(printed.filter(is_named_item).map(line => line.indent))
  named_below = name_pairing.named_below(printed, is_nothing_bought)
  var merged = List<Line>()
  for at, line in printed {
    if not line.follows_break
        and merged.last() is some(first)
        and (completes(first, line, is_nothing_bought)
          or is_wrapped_name(first, line, margin)
          or extends(first, line, printed.get(at + 1)?.price?.value)) {
      start = merged.pop() else panic("the first piece was just seen")
      merged.push(merge(start, line))
    } else {
      merged.push(line)
    }

    last = merged.size - 1
    if named_below.has(at) {
      merged[last].is_named_below = true
    } else if name_pairing.name_above(merged, last, is_nothing_bought) is some(name)
        and not is_left_to_sums(printed, at) {
      purchase = gather(merged.split_off(name))
      merged.push(purchase)
    }
  }

  // A quantity and its unit price may have been on two lines, so a G is only settled now.
  for edit line in merged {
    if line.may_be_fuel and line.rate?.currency == :dollars {
      line.measure = line.measure.map(measure => measure.as_fuel())
    }
  }

  merged
}

fn is_named_item(line: Line) -> Bool {
  line.has_name() and line.value() > 0 and line.ends_with_price and wording.topic(line) == :plain
}

// The second line has just what the first one lacks: its price, or the other half of its measure.
fn completes(first: Line, second: Line, is_nothing_bought: Bool) -> Bool {
  if first.price is not none or second.has_name() { return false }
  if second.measure is some(rest) {
    start = first.measure else return false
    return (start.quantity is none) != (rest.quantity is none)
      and (start.rate is none) != (rest.rate is none)
  }

  // "STAFF 20%" and a bare "20%" introduce a discount, though no word says so.
  if second.value() < 0 and first.name.ends_with("%") { return true }
  first.has_name()
    and second.price is not none
    and name_pairing.may_have_price(first, second.value(), is_nothing_bought)
}

// A long name starts where the other items do, and goes on further in. A heading is different, as
// the item below it starts at the margin.
fn is_wrapped_name(first: Line, second: Line, margin: Int?) -> Bool {
  first.is_only_text()
    and first.has_name()
    and wording.topic(first) == :plain
    and first.indent == margin
    and second.indent > first.indent
    and is_named_item(second)
    and not (second.is_detail and not second.codes.is_empty())
}

// The first line shows the price of one, and the second multiplies it.
fn extends(first: Line, second: Line, next_price: Money?) -> Bool {
  is_named_item(first)
    and first.measure is none
    and not second.has_name()
    and second.rate?.value == first.value()
    and second.value() > 0
    and second.value() != first.value()
    and second.value() != next_price
}

// A measure's own price may restate that of an item close by, and then the text above it isn't its
// name. That text could also read like a discount or a sum. It only becomes the name once the sums
// have shown the price to be a purchase.
fn is_left_to_sums(printed: [Line], at: Size) -> Bool {
  line = printed[at]
  above = printed[at - 1]
  line.measure is not none
    and not line.has_name()
    and line.value() >= 0
    and above.is_only_text()
    and not above.is_detail
    and not reversals.is_void(above)
    and (wording.topic(above) != :plain
      or [at - 2, at + 1, at + 2].any(near => printed.get(near)?.price?.value == line.value()))
}

// Makes one line of a name and the pieces below it. Their labels and flags aren't part of the name,
// but a percentage is, and so is a count beside the price, for the columns that it may belong to.
fn gather(take pieces: List<Line>) -> Line {
  var whole = pieces.remove(0)
  for edit piece in pieces {
    is_first_percent = whole.percents.is_empty() and not piece.percents.is_empty()
    is_column = piece.price is not none and not piece.others.is_empty()
    piece.count = name_counts.find_labeled(piece)?.count
    if piece.has_name() or not (is_first_percent or is_column) { piece.name = "" }
    piece.words.clear()
    whole = merge(whole, piece)
  }

  whole
}

fn merge(take first: Line, second: Line) -> Line {
  measure = if first.measure is some(start) and second.measure is some(rest) {
    // A unit price goes with its own quantity, if it has one.
    (main, other) = if start.rate is none { (rest, start) } else { (start, rest) }
    Measure { quantity: main.quantity else other.quantity, rate: main.rate }
  } else {
    first.measure else second.measure
  }

  Line {
    ..second,
    first_number: first.first_number,
    indent: first.indent,
    follows_break: first.follows_break,
    name: spoken_names.merged(first.name, second.name),
    words: first.words + second.words,
    codes: first.codes + second.codes,
    percents: first.percents + second.percents,
    announced: first.announced,
    measure,
    count: first.count else second.count,
    may_be_fuel: first.may_be_fuel and second.may_be_fuel,
    rate: first.rate else second.rate,
    is_detail: first.is_detail and second.is_detail,
    others: first.others + [first.price].filter_map(price => price) + second.others,
  }
}
