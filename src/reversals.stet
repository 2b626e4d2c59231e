// Tells by their wording which lines among the items take something back.
import ./lines { Line }
import ./spoken_names
import ./tokens
import ./wording { Topic }

// Gives each line what the line right above it announces, if that says nothing else.
pub fn mark_announced(edit lines: List<Line>) {
  for at in 1..lines.size {
    if not lines[at].follows_break { lines[at].announced = announcement(lines[at - 1]) }
  }
}

fn announcement(line: Line) -> Topic? {
  if not line.is_only_text() { return none }
  if wording.says_void(line) and words_to_match(line.name).is_empty() { return :void }
  if line.words.size == 1 and wording.says_refund(line) { :returned } else { none }
}

// What the line would be if it stood among the items.
pub fn topic(line: Line, is_nothing_bought: Bool) -> Topic? {
  if line.price is not none and is_void(line) { return :void }
  if line.value() >= 0 or not names_a_product(line) { return none }
  is_return = wording.says_refund(line)
    or line.announced == :returned
    or (is_nothing_bought and not wording.says_offer(line))
  if is_return { :returned } else { none }
}

pub fn is_void(line: Line) -> Bool {
  (wording.says_void(line) or line.announced == :void)
    and not (wording.is_formal(line) and wording.topic(line) is :subtotal | :tax | :total)
}

// "RETURN TV" and "RETURN GIFT CARD" do. "DEPOSIT REFUND" and "REFUND TO GIFT CARD" don't.
fn names_a_product(line: Line) -> Bool {
  if not line.has_name() { return false }
  if not wording.is_formal(line) { return true }
  if wording.says(line, "GIFT") {
    return (wording.says_refund(line) or line.announced == :returned)
      and not wording.says(line, "TO")
  }

  wording.topic(line) is :plain | :refund
    and not wording.words_in(tokens.split_pieces(line.name)).all(wording.is_register_word)
}

// The return's line without the word that makes it one.
pub fn returned_item(line: Line) -> Line {
  pieces = tokens.split_pieces(line.name)
  at = pieces.find_where(piece => wording.is_refund_word(piece.key)) else return line
  Line { ..line, name: spoken_names.without(pieces, at, at + 1) }
}

// The void's line without the words that make it one.
pub fn voided_item(line: Line) -> Line {
  pieces = tokens.split_pieces(line.name).filter(piece => not wording.is_void_word(piece.key))
  Line { ..line, name: spoken_names.of(pieces) }
}

// The words and numbers that a void and its purchase are compared by, in a fixed order. Numbers
// alone aren't a name.
pub fn words_to_match(name: Str) -> List<Text> {
  pieces = tokens.split_pieces(name)
    .filter(piece => piece.shape != :symbol and not wording.is_void_word(piece.key))
  if spoken_names.has_word(pieces) {
    Set.of(pieces.map(piece => piece.key)).keys().sorted()
  } else {
    []
  }
}
