// Turns a line's words into something that speech software reads well.
import unicode
import ./codes
import ./flags
import ./measures
import ./tokens { Token, quote }

const separators = ascii_set(" -:*,")

// Leaves out item codes, flags and decoration, and spells out units.
pub fn of(line: [Token]) -> Text {
  var kept = List<Token>()
  for at, token in line {
    if not codes.is_code(token) and not flags.is_beside_name(line, at) { kept.push(token) }
  }

  first = kept.find_where(token => token.shape != :symbol) else return ""
  last = kept.find_last_where(token => token.shape != :symbol or token.key is "%" | ")") else first
  words = kept[first..last + 1]
  capitalized(tokens.with_spaces(words, at => spoken(words, at)))
}

pub fn capitalized(text: Str) -> Text {
  first = unicode.first_graphemes(text, 1)
  unicode.upper(first) + text[first.size..]
}

pub fn has_word(pieces: [Token]) -> Bool { pieces.any(piece => piece.shape == :word) }

// What's left of a name's pieces without `from..to`, and without the symbols that touch those.
pub fn without(pieces: [Token], from: Size, to: Size) -> Text {
  var start = from, end = to
  while start > 0 and pieces[start].gap == 0 and pieces[start - 1].shape == :symbol { start -= 1 }
  while pieces.get(end) is some(next) and next.gap == 0 and next.shape == :symbol { end += 1 }
  capitalized("{quote(pieces[..start])} {quote(pieces[end..])}".trim_chars(separators))
}

// Puts two halves of a name together. The second loses its capital, unless it starts with initials.
pub fn merged(start: Str, rest: Str) -> Text {
  if start.is_empty() or rest.is_empty() { return "{start}{rest}" }
  word = rest.cut(' ').0
  lowered = if word == unicode.upper(word) { Text(word) } else { unicode.lower(word) }
  "{start} {lowered}{rest[word.size..]}"
}

// Speech software tends to spell out capitals, which only suits initials such as "GV".
fn spoken(words: [Token], at: Size) -> Text {
  token = words[at]
  if words.get(at - 1)?.figure is some(figure)
      and measures.unit_named(token.key) is some(unit)
      and unit != :piece {
    space = if token.gap == 0 { " " } else { "" }
    is_one = figure.value == 1 or ends_with_fraction_of_one(words[..at])
    return "{space}{if is_one { unit.one } else { unit.many }}"
  }

  is_initials = token.key is "VAT" | "EBT" | "US"
    or (token.key.is_ascii() and not token.key.bytes.any(byte => "AEIOUY".has(byte)))
  if token.shape == :word and token.text == token.key and not is_initials {
    unicode.lower(token.text)
  } else {
    token.text
  }
}

// "1/2" is below one, but "1 1/2" and "1-1/2" aren't. The 8 of "V8" is no whole number.
fn ends_with_fraction_of_one(words: [Token]) -> Bool {
  [.., top, slash, bottom] = words else return false
  is_below_one = slash.key == "/"
    and top.text.parse_digits(10) is some(part)
    and bottom.text.parse_digits(10) is some(parts)
    and 0 < part < parts
  whole_at = words.size - if words.get(words.size - 4)?.key == "-" { 5 } else { 4 }
  has_whole = words.get(whole_at) is some(whole)
    and whole.shape == :number
    and (whole.gap > 0 or words.get(whole_at - 1)?.shape != :word)
  is_below_one and not has_whole
}

expect of(tokens.split("BANANAS  000000004011KF")) == "Bananas"
expect of(tokens.split("E 1234567 KS WATER 1.5L ....")) == "KS water 1.5 liters"
expect of(tokens.split("** McCAIN CAFÉ 2%")) == "McCAIN café 2%"
expect of(tokens.split("0000312345 / 1234567")) == ""
expect of(tokens.split("OREO     NF")) == "Oreo"
