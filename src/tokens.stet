// Splits a line into words, numbers and symbols, and remembers the columns that they stand in.
import unicode
import ./flags
import ./measures
import ./money { Currency, Money, currency_with_sign }
import ./thousands

const tab_width = 8

// A longer number is a bar code or the like, and couldn't be added up safely.
const max_whole_digits = 12

pub type Shape = word | number | symbol

// A number's value, with the minus and the currency sign that were printed around it.
pub data Figure { value: Money, places: Int, currency: Currency? = none }

pub data Token {
  shape: Shape,
  text: Text,
  key: Text = "",  // The text in capitals, or a number's bare digits and marks.
  gap: Int,        // The blank columns before it.
  start: Int,
  end: Int,  // For a number, this is where its digits end, since prices line up there.
  figure: Figure? = none,  // A date or a bar code has none.
}

pub type TooLarge {}

pub fn Figure.looks_like_money(self) -> Bool { @places == 2 or @currency is not none }

// The spellings that are only amounts on some receipts.
pub data Notation {
  has_pence: Bool = false,             // "75p" and "145.9p/L"
  has_spaced_thousands: Bool = false,  // "1 299,00"
}

pub fn split(line: Str, notation: Notation = Notation {}) -> List<Token> {
  var pieces = split_pieces(line)
  if notation.has_pence { pieces = with_pence_as_pounds(pieces) }
  if notation.has_spaced_thousands { pieces = thousands.close_up_spaced(pieces) }
  var tokens = List<Token>(), at = 0
  while at < pieces.size {
    var token = copy pieces[at]
    at += 1
    if token.shape == :number { read_number(edit token, edit tokens, pieces, edit at) }
    tokens.push(token)
  }

  tokens
}

// The words, numbers and symbols, with no figures read.
pub fn split_pieces(line: Str) -> List<Token> {
  chars = line.char_list()
  var pieces = List<Token>(), column = 0, gap = 0
  for at, char in chars {
    if unicode.is_default_ignorable(char) { continue }
    if char.is_space() or char.is_unsafe_to_print() or unicode.category(char).label == "Zs" {
      width = if char == '\t' { tab_width - column % tab_width } else { 1 }
      column += width
      gap += width
      continue
    }

    touching = if gap == 0 { pieces.last()?.shape } else { none }
    shape = shape_at(chars, at, touching)
    if shape == :symbol or touching != shape {
      pieces.push(Token { shape, text: "", gap, start: column, end: column })
    }

    edit piece = pieces[pieces.size - 1]
    piece.text.push_char(if is_dash(char) { '-' } else { char })
    column += unicode.char_width(char)
    piece.end = column
    gap = 0
  }

  for edit piece in pieces {
    piece.key = if piece.shape == :number {
      piece.text.replace("'", "").replace("’", "")
    } else {
      unicode.upper(piece.text)
    }
  }

  pieces
}

// Gives "75p" the pieces and the keys of "£0.75", and "145.9ppl" those of "£1.459/L", so that each
// is read in the same way wherever it stands. Its text stays as it was printed.
fn with_pence_as_pounds(pieces: [Token]) -> List<Token> {
  has_liters = pieces.any(piece => measures.unit_named(piece.key) == :liter)
  var rewritten = List<Token>()
  for at, piece in pieces {
    key = pence_key(pieces, at, has_liters) else {
      rewritten.push(piece)
      continue
    }

    digits = rewritten.pop() else panic("the digits were just seen")
    text = quote([digits, piece])
    rewritten.push(Token { ..digits, shape: :symbol, text: "", key: Currency.pounds.sign })
    rewritten.push(Token { ..piece, shape: :number, text, key, gap: 0 })
    if piece.key == "PPL" {
      rewritten.push(Token { ..piece, shape: :symbol, text: "", key: "/", gap: 0 })
      rewritten.push(Token { ..piece, text: "", key: "L", gap: 0 })
    }
  }

  rewritten
}

pub fn may_mark_pence(piece: Token) -> Bool { piece.text == "p" or piece.key == "PPL" }

// If the piece at `at` makes pence of the number before it, returns that number in pounds. "£2
// p/kg" is two pounds, and with no liters beside it, "4ppl" is four people.
fn pence_key(pieces: [Token], at: Size, has_liters: Bool) -> Text? {
  mark = pieces[at]
  if not may_mark_pence(mark) or mark.gap > 1 { return none }
  digits = try pieces.get(at - 1)?.text
  if mark.text == "p" and mark.gap == 0 { return in_pounds(digits, is_per_unit(pieces[at + 1..])) }
  is_unit_price = if mark.text == "p" {
    is_per_unit(pieces[at + 1..])
  } else {
    has_liters or digits.size > 2
  }

  is_signed = currency_with_sign(pieces.get(at - 2)?.key else "") is not none
  if is_unit_price and not is_signed { in_pounds(digits, true) } else { none }
}

// Writes these pence as pounds. Only a unit price may have a third digit or a decimal place, since
// "720p" is part of a name.
fn in_pounds(figure: Str, is_unit_price: Bool) -> Text? {
  (whole, fraction) = figure.cut(if figure.has(',') { ',' } else { '.' })
  tenths = fraction else ""
  (max_digits, max_places) = if is_unit_price { (3, 1) } else { (2, 0) }
  if whole.size > max_digits or tenths.size > max_places { return none }
  pence = try whole.parse_digits(10)
  "{pence / 100}.{(pence % 100).zero_pad(2)}{tenths}"
}

// Whether these begin as "/L", "per kg" and "/100g" do.
fn is_per_unit(rest: [Token]) -> Bool {
  [lead, next, ..] = rest else return false
  unit = rest.get(if next.shape == :number { 2 } else { 1 }) else return false
  lead.key is "/" | "PER" and measures.unit_spelled(unit.key) is not none
}

// `touching` is the shape of the piece that ends right before this character.
fn shape_at(chars: [Char], at: Size, touching: Shape?) -> Shape {
  char = chars[at]
  if char.is_digit() { return :number }
  if unicode.is_letter(char) { return :word }
  if touching == :word and (char is '\'' | '’' or unicode.char_width(char) == 0) { return :word }
  if touching == :number and is_mark_at(chars, at) { return :number }

  // An apostrophe marks the thousands in "1'299.00".
  if touching == :number and char is '\'' | '’' and digits_end(chars, at + 1) == at + 4 {
    return :number
  }

  // This is ".99" or ".5 lb", and not the last of a row of dots that leads to a price.
  is_bare_fraction = char == '.'
    and touching != :word
    and chars.get(at - 1) != '.'
    and is_digit_at(chars, at + 1)
    and (is_digit_at(chars, at + 2)
      or not (chars.get(at - 1) is some(sign) and is_currency_char(sign)))
    and not is_mark_at(chars, digits_end(chars, at + 1))
  if is_bare_fraction { :number } else { :symbol }
}

pub fn is_currency_char(char: Char) -> Bool {
  not char.is_digit() and unicode.category(char).label == "Sc"
}

fn is_dash(char: Char) -> Bool { char is '−' | '－' | '\u{2010}'..='\u{2013}' }

fn is_digit_at(chars: [Char], at: Int) -> Bool { chars.get(at) is some(char) and char.is_digit() }

// Whether a decimal mark or a mark between thousands is here.
fn is_mark_at(chars: [Char], at: Size) -> Bool {
  chars.get(at) is some('.' | ',') and is_digit_at(chars, at + 1)
}

fn digits_end(chars: [Char], from: Size) -> Size {
  var end = from
  while is_digit_at(chars, end) { end += 1 }
  end
}

// Gives the token its figure. The signs around it become part of it, so they're taken off the end
// of `before`, and `next` moves past them.
fn read_number(edit token: Token, edit before: List<Token>, pieces: [Token], edit next: Int) {
  digits = copy token.key
  var is_negative = false, currency = currency_with_sign(before.last()?.key else "")
  if currency is none
      and token.gap == 0
      and before.size >= 2
      and before[before.size - 1].key == "-" {
    currency = currency_with_sign(before[before.size - 2].key)  // As in "$-1.00".
    if currency is not none {
      is_negative = true
      token.absorb_last(edit before)
    }
  }

  if currency is not none { token.absorb_last(edit before) }
  (whole, fraction) = thousands.split_digits(digits, currency) else return
  var is_in_cents = false
  if currency is none
      and pieces.get(next) is some(sign)
      and is_suffix(pieces, next, fraction.size) {
    is_in_cents = sign.key == "¢"
    currency = currency_with_sign(sign.key) else :dollars
    token.absorb_next(pieces, edit next)
  }

  if whole.size > max_whole_digits {
    if fraction.size == 2 or currency is not none { fail TooLarge {} }
    return
  }

  number = Money.read("0{whole}.{fraction.pad_end(1, '0')}") else return
  value = if is_in_cents { number.div(100, :half_up) } else { number }
  figure = Figure { value, places: fraction.size, currency }
  if figure.looks_like_money() and absorb_minus(edit token, edit before, pieces, edit next) {
    is_negative = true
  }

  if figure.looks_like_money() and has_minus_past_code(token, before, pieces, next) {
    is_negative = true
  }

  token.figure = Figure { ..figure, value: if is_negative { -value } else { value } }
}

// Whether the piece at `at` is a currency sign that belongs to the number before it, as in "3,49
// €".
fn is_suffix(pieces: [Token], at: Size, places: Int) -> Bool {
  sign = pieces[at]
  if sign.key == "¢" { return sign.gap <= 1 and places <= 2 }
  leads_a_number = pieces.get(at + 1) is some(after) and after.gap == 0 and after.shape == :number
  currency_with_sign(sign.key) is not none
    and not leads_a_number
    and (sign.gap == 0 or (sign.gap == 1 and places >= 2))
}

// Takes in a minus that's written as -1.00, 1.00-, (1.00) or 1.00 CR, and says if there was one.
fn absorb_minus(
  edit token: Token,
  edit before: List<Token>,
  pieces: [Token],
  edit next: Int,
) -> Bool {
  opening = Text(before.last()?.key else "")
  closing = pieces.get(next)?.key else ""
  if (opening == "(" and closing == ")") or (opening == "<" and closing == ">") {
    token.absorb_last(edit before)
    token.absorb_next(pieces, edit next)
    return true
  }

  if opening == "-" and is_leading_minus(before, token.gap) {
    token.absorb_last(edit before)
    return true
  }

  if closing == "CR" or (closing == "-" and is_trailing_minus(pieces, next)) {
    token.absorb_next(pieces, edit next)
    return true
  }

  false
}

// As in "-US$1.00", "-EUR 1.00" and "1.00 EUR-". The code and the minus stay tokens of their own.
fn has_minus_past_code(token: Token, before: [Token], pieces: [Token], next: Size) -> Bool {
  if before is [.., dash, code] and dash.key == "-" and code.gap == 0 and code.shape == :word {
    is_country = token.gap == 0 and token.text.starts_with("$") and code.key.size <= 2
    if is_country or (names_a_currency(code) and token.gap <= 1) {
      return is_leading_minus(before[..before.size - 1], 0)
    }
  }

  pieces[next..] is [unit, minus, ..]
    and names_a_currency(unit)
    and unit.gap <= 1
    and minus.key == "-"
    and is_trailing_minus(pieces, next + 1)
}

pub fn names_a_currency(token: Token) -> Bool { money.currency_with_code(token.key) is not none }

// The dashes in "MILK - 3.49", "MILK-----3.49" and "8.00-22.00" aren't minus signs.
fn is_leading_minus(before: [Token], gap_after: Int) -> Bool {
  dash = before[before.size - 1]
  previous = before.get(before.size - 2) else return gap_after <= 1
  if gap_after > 0 { return gap_after == 1 and dash.gap >= 2 }
  dash.gap > 0 or (previous.shape == :symbol and previous.key != "-")
}

// Only a tax flag may follow a minus.
fn is_trailing_minus(pieces: [Token], at: Size) -> Bool {
  after = pieces.get(at + 1) else return pieces[at].gap <= 1
  if after.key == "-" or (after.shape == :number and after.text.size > 1) {
    return pieces[at].gap == 0 and after.gap > 0
  }

  pieces[at].gap == 0 or (pieces[at].gap == 1 and after.shape == :word and flags.is_short(after))
}

fn Token.absorb_last(edit self, edit before: List<Token>) {
  sign = before.pop() else panic("the caller has seen the sign")
  @text = sign.text + @text
  @gap = sign.gap
  @start = sign.start
}

fn Token.absorb_next(edit self, pieces: [Token], edit next: Int) {
  @text += pieces[next].text
  next += 1
}

// The line as it was printed, with single spaces.
pub fn quote(line: [Token]) -> Text { with_spaces(line, at => line[at].text) }

// A text for each token, with one space wherever the line had any.
pub fn with_spaces(line: [Token], text_at: fn(Size) -> Text) -> Text {
  var text = ""
  for at, token in line {
    if at > 0 and token.gap > 0 { text.push(' ') }
    text.add(text_at(at))
  }

  text
}
