// Tax flags: the letter or two that a register prints to say how an item is taxed. They aren't
// spoken. What passes for one depends on what else could stand in its place:
//
// - Where a whole name could, as on a line of its own, only a known flag does. "OJ" is a name.
// - Where no name could, as after a price or in a column after a name, anything short does.
// - Where two letters could be a name or a unit, as beside a code or a measure, one letter does.
// - After a figure, G and L are units, unless their place shows otherwise.
import unicode
import ./codes
import ./money
import ./tokens { Token }

fn is_known(token: Token) -> Bool {
  token.text is "NF" | "FC" | "FT" | "TF" | "KF" | "PC" or is_one_capital(token)
}

fn is_one_capital(token: Token) -> Bool {
  token.text.char_count() == 1 and token.text.chars.all(unicode.is_upper)
}

// This and the next count bytes, so "É" is short, but isn't one letter.
pub fn is_short(token: Token) -> Bool { token.text.size <= 2 }

pub fn is_one_letter(token: Token) -> Bool { token.shape == :word and token.text.size == 1 }

pub fn is_unit_letter(token: Token) -> Bool { token.key is "G" | "L" }

// Whether the row holds only what may be a flag.
pub fn is_alone(row: [Token]) -> Bool { row is [only] and is_known(only) }

// Whether these are a flag, apart from any codes. Beside a code or a price, "PC" is more likely
// what was bought.
pub fn is_flag_and_codes(label: [Token]) -> Bool {
  at = label.find_where(token => not codes.is_code(token)) else return false
  is_known(label[at]) and label[at].text != "PC" and label[at + 1..].all(codes.is_code)
}

// How many flags come before the row's amount, as one does in "T 0.37".
pub fn count_at_start(row: [Token]) -> Size {
  if is_flag_and_codes(row.first_items(1)) { 1 } else { 0 }
}

// Whether these say nothing more about the price that they follow. "EACH" and a currency's code are
// passed over as flags are.
pub fn may_follow_price(rest: [Token]) -> Bool {
  rest.count(token => token.shape != :symbol) <= 2
    and rest.all(
      token => is_short(token) or token.key == "EACH" or money.is_currency_code(token.key)
    )
}

// Two capitals that stand apart from a code may be a name, as in "12345 OJ".
pub fn may_go_with_code(word: Token) -> Bool {
  word.text == word.key and if word.gap == 0 { is_short(word) } else { is_one_letter(word) }
}

// Whether a bare amount is here, with a G or an L that's its flag. That has to end a line that has
// something before the amount, and not run on from a name as the L of "COLA 1.25L" does.
pub fn is_unit_letter_after(row: [Token], at: Size) -> Bool {
  [number, letter] = row[at..] else return false
  number.figure?.places == 2
    and number.figure?.currency is none
    and is_unit_letter(letter)
    and at > 0
    and (letter.gap > 0 or number.gap > 1)
}

// Registers print a flag beside an item's code or in a column after its name, and "WT" before what
// was weighed.
pub fn is_beside_name(label: [Token], at: Size) -> Bool {
  word = label[at]
  if word.shape != :word { return false }
  if at == 0 {
    return word.key == "WT"
      or (is_one_letter(word) and label.get(1) is some(next) and codes.is_code(next))
  }

  if at != label.size - 1 or not is_short(word) { return false }
  before = label[at - 1]
  is_in_column = word.gap > 1 and before.shape == :word
  may_be_whole_name = at == 1 and not is_one_letter(word)
  is_in_column or (codes.is_code(before) and not may_be_whole_name)
}

// The row without each flag such as the "<A>" of "STUD <A>". One may only begin it below a name.
pub fn without_bracketed(row: [Token], is_below_name: Bool) -> List<Token>? {
  if not row.any(token => token.key == "<") { return none }
  var kept = List<Token>(), at = 0
  while at < row.size {
    if (at > 0 or is_below_name)
        and row[at..] is [open, letter, close, ..]
        and (open.key, close.key) is ("<", ">")
        and is_one_capital(letter) {
      at += 3
    } else {
      kept.push(row[at])
      at += 1
    }
  }

  kept
}
