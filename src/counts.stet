// Reads the counts that are printed with a name, as in "2 X COLA" and "2 BURGER".
import ./lines { Line }
import ./measures { Unit }
import ./names
import ./tokens { Token }

// A count, and the name that's left without it.
pub data Counted { count: Int, name: Text }

// The number that a name begins with. It's bare if no "X" or "QTY" follows.
data Lead { counted: Counted, is_bare: Bool }

pub fn find(line: Line, has_bare_counts: Bool) -> Counted? {
  lead = try find_lead(line)
  if lead.is_bare and not has_bare_counts { none } else { lead.counted }
}

// Whether a bare number is a count on this receipt. It could be part of a name, or number the
// lines. `priced` has the lines of the coupons and the like too, which may be numbered as well.
pub fn are_bare(bought: [Line], priced: [Line]) -> Bool {
  numbers = lead_numbers(bought)
  bought.size > 1
    and numbers.size == bought.size
    and not is_run(numbers)
    and not is_run(lead_numbers(priced))
}

fn lead_numbers(lines: [Line]) -> List<Int> {
  lines.filter_map(line => find_lead(line)?.counted.count)
}

fn is_run(numbers: [Int]) -> Bool { numbers == List.filled_by(numbers.size, at => at + 1) }

fn find_lead(line: Line) -> Lead? {
  if not (try line.name.get(0)).is_digit() { return none }
  pieces = tokens.split_pieces(line.name)
  count = try measures.small_number_at(pieces, 0)
  next = try pieces.get(1)

  // "2X4" and "2 X-RAY" have no mark.
  is_marked = next.key is "X" | "×" | "QTY"
    and (pieces.get(2) is not some(after) or after.gap > 0 or after.key == ":")
  end = if is_marked { 2 } else { 1 }
  is_apart = is_marked or (next.gap > 0 and next.key != "%" and not is_size(next, line))
  if count == 0 or not is_apart or not names.has_word(pieces[end..]) { return none }
  Lead { counted: Counted { count, name: names.without(pieces, 0, end) }, is_bare: not is_marked }
}

// A name has its units spelled out, so the printed words tell "1 LB CAKE" from "1 POUND CAKE".
fn is_size(word: Token, line: Line) -> Bool {
  Unit.all.any(
    unit => [unit.one, unit.many].has(word.text.lower_ascii())
      and line.words.any(printed => measures.unit_named(printed) == unit)
  )
}
