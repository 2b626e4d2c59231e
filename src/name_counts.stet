// Reads the counts that are printed with a name, as in "2 X COLA", "2 BURGER" and "SOUP QTY 3".
import unicode
import ./flags
import ./layout { Row }
import ./lines { Line }
import ./measures { Unit }
import ./spoken_names
import ./tokens { Token }

// A count, and the name that's left without it.
pub data Counted { count: Int, name: Text }

// The number that a name begins with. It's bare if no "X" or "QTY" follows.
data Lead { counted: Counted, is_bare: Bool }

// "QTY 3" outranks a number before the name, which then stays if it says something more.
pub fn find(line: Line, has_bare_counts: Bool) -> Counted? {
  labeled = if find_labeled(line) is some(found) and found.name.chars.any(unicode.is_letter) {
    found
  } else {
    line.count.map(count => Counted { count, name: line.name })
  }

  lead = find_lead(labeled?.name else line.name, line.words) else return labeled
  if lead.is_bare and not has_bare_counts { return labeled }
  count = labeled?.count else return lead.counted
  if [1, count].has(lead.counted.count) {
    Counted { count, name: lead.counted.name }
  } else {
    labeled
  }
}

// Finds a count such as "QTY 3" at the end of a line's name. A flag or "EA" may follow it.
pub fn find_labeled(line: Line) -> Counted? {
  if not line.words.any(word => word is "QTY" | "QUANTITY") { return none }
  pieces = tokens.split_pieces(line.name)
  start = try pieces.find_last_where(piece => piece.key is "QTY" | "QUANTITY")
  number_at = if pieces.get(start + 1)?.key == ":" { start + 2 } else { start + 1 }
  count = try (try pieces.get(number_at)).text.parse_digits(10)
  is_last = pieces[number_at + 1..].all(
    piece => piece.shape != :number and (flags.is_short(piece) or piece.key is "EACH" | "PCS")
  )
  if not is_last or count == 0 { return none }
  Counted { count, name: spoken_names.without(pieces, start, pieces.size) }
}

// Whether a bare number is a count on this receipt. It could be part of a name, or number the
// lines, and a coupon's or a return's may be numbered too.
pub fn are_bare(bought: [Line], rows: [Row]) -> Bool {
  numbers = bought.filter_map(lead_number)
  bought.size > 1
    and numbers.size == bought.size
    and not is_run(numbers)
    and not is_run(rows.filter_map(row => if row.is_priced() {
      lead_number(row.line)
    } else {
      none
    }))
}

fn lead_number(line: Line) -> Int? { find_lead(line.name, line.words)?.counted.count }

fn is_run(numbers: [Int]) -> Bool {
  not numbers.is_empty() and numbers == List.filled_by(numbers.size, at => at + 1)
}

fn find_lead(name: Str, words: [Text]) -> Lead? {
  if not (try name.get(0)).is_digit() { return none }
  pieces = tokens.split_pieces(name)
  count = try measures.small_number_at(pieces, 0)
  next = try pieces.get(1)

  // "2X4" and "2 X-RAY" have no mark.
  is_marked = next.key is "X" | "×" | "QTY"
    and (pieces.get(2) is not some(after) or after.gap > 0 or after.key == ":")
  end = if is_marked { 2 } else { 1 }
  is_apart = is_marked or (next.gap > 0 and next.key != "%" and not is_size(next, words))
  if count == 0 or not is_apart or not spoken_names.has_word(pieces[end..]) { return none }
  Lead {
    counted: Counted { count, name: spoken_names.without(pieces, 0, end) },
    is_bare: not is_marked,
  }
}

// A name has its units spelled out, so the printed words tell "1 LB CAKE" from "1 POUND CAKE".
fn is_size(word: Token, words: [Text]) -> Bool {
  Unit.all.any(
    unit => [unit.one, unit.many].has(word.text.lower_ascii())
      and words.any(printed => measures.unit_named(printed) == unit)
  )
}
