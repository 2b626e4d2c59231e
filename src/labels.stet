// Takes off the labels and marks that would pass for a name, as in "Item price: $20.00".
import ./attributes
import ./codes
import ./flags
import ./tokens { Token }
import ./wording

// The row as it would be printed plainly.
pub fn plain(take row: List<Token>, is_name_waiting: Bool) -> List<Token> {
  if flags.without_bracketed(row, is_name_waiting) is some(bare) { row = bare }
  if without_number_word(row) is some(bare) { row = bare }
  if is_name_waiting and without_price_label(row) is some(bare) { row = bare }
  row
}

// Whether the row is just a price's label, with its amount still to come.
pub fn is_price_label(row: [Token]) -> Bool {
  if not row.any(token => token.key == "PRICE") { return false }
  match row.filter(token => token.shape != :symbol).map(token => token.key) {
    ["PRICE"] | ["ITEM" | "YOUR", "PRICE"] => true
    else => false
  }
}

// The row as it would be with no label on its amount. A code, a count or a size may come first.
fn without_price_label(row: [Token]) -> List<Token>? {
  word = try row.find_where(token => token.key == "PRICE")
  from = if row.get(word - 1)?.key is some("ITEM" | "YOUR") { word - 1 } else { word }
  to = word + 1 + try row[word + 1..].find_where(token => token.key is not ":" | "-" | "." | "=")
  amount_at = if tokens.names_a_currency(row[to]) { to + 1 } else { to }
  figure = try row.get(amount_at)?.figure
  if figure.places < 2 and figure.currency is none { return none }
  if not (codes.is_detail(row[..from]) or attributes.is_attribute(row)) { return none }

  // With nothing before it, "3.00 G" would be a weight, so such a flag goes with the label.
  end = if flags.is_unit_letter_after(row, to) { to + 1 } else { row.size }

  // An amount that runs on from its label takes its place. One that stands apart is in a column.
  var rest = copy row[to..end]
  shift = if rest[0].gap <= 1 { rest[0].start - row[from].start } else { 0 }
  rest[0].gap = row[from].gap + rest[0].start - shift - row[from].start
  for edit token in rest {
    token.start -= shift
    token.end -= shift
  }

  row[..from] + rest
}

// Takes the label off "ITEM 554433", where there's no name beside it, so that it isn't heard as
// one.
pub fn without_code_label(label: [Token]) -> List<Token>? {
  code = try label.find_where(codes.is_code)
  from = try label[..code].find_last_where(token => token.shape != :symbol)
  if not codes.is_code_label(label[from]) { return none }
  rest = label[..from] + label[code..]
  words = rest.filter(token => token.shape == :word and not wording.is_void_word(token.key))
  if words.all(flags.is_short) { rest } else { none }
}

// Makes "ITEM 554433" of "ITEM NO. 554433" and "ITEM NUMBER 554433".
fn without_number_word(row: [Token]) -> List<Token>? {
  item = try row.find_where(token => token.key == "ITEM")
  if row.get(item + 1)?.key is not some("NO" | "NUMBER") { return none }
  at = item + 2 + try row[item + 2..].find_where(token => token.shape != :symbol)
  if not row[at].text.bytes.all(byte => byte.is_digit()) { return none }
  row[..=item] + [Token { ..row[at], gap: 1 }] + row[at + 1..]
}
