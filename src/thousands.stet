// Everything about the marks between thousands, in the order that it's decided.
//
// - A comma or a point is mostly settled by the figure itself, in `split_digits`. An apostrophe is
//   never a decimal mark, so tokens.stet has already dropped it.
// - A space only counts on a receipt that `are_spaced` says uses it.
// - "€1.200" is settled last, by the rest of its line.
// - A space that wasn't taken for a mark leaves a total in doubt, by `may_be_lost`.
import ./measures { Count, Measure, Quantity, Rate, SmallCount }
import ./money { Currency }
import ./tokens { Figure, Token }
import ./wording

// Returns the digits before and after the decimal mark, which may be a point or a comma. Returns
// none for what only resembles a number, such as the date 12.05.2026.
pub fn split_digits(text: Str, currency: Currency?) -> (Text, Text)? {
  groups = text.replace(",", ".").split('.').map(group => Text(group))
  marks = text.bytes.filter(byte => not byte.is_digit())
  mark = marks.last() else return (text, "")
  last = groups[groups.size - 1]

  // "1,250" is a weight in kilograms, and "$1,250" isn't. "€1,250" is left to `settle`.
  has_no_fraction = if marks.size == 1 {
    mark == ',' and last.size == 3 and currency is some(:dollars | :pounds)
  } else {
    marks[0] == mark
  }

  wholes = if has_no_fraction { groups[..] } else { groups[..groups.size - 1] }
  if wholes.size > 1 and (wholes[0].size > 3 or wholes[1..].any(group => group.size != 3)) {
    return none
  }

  (wholes.join(""), if has_no_fraction { "" } else { last })
}

// "PHONE 15 799,00" could be a name and a price, but "TOTAL 1 299,00" shows that this receipt puts
// a space after its thousands.
pub fn are_spaced(rows: [List<Token>]) -> Bool {
  var is_sum = false
  for row in rows {
    // A figure with no label is for the one above, if that had no figure.
    if row.first()?.shape == :word { is_sum = false }
    for at, token in row {
      is_sum = is_sum or wording.is_sum_word(token.key)
      if is_sum and ends_spaced_figure(row, at) { return true }
    }

    if row.any(token => token.shape == :number) { is_sum = false }
  }

  false
}

// Makes one piece of each figure such as "1 299,00".
pub fn close_up_spaced(pieces: [Token]) -> List<Token> {
  var joined = List<Token>()
  for at, piece in pieces {
    var first = at
    if ends_spaced_figure(pieces, at) {
      while continues_figure(pieces, first) { first -= 1 }
    }

    groups = pieces[first..=at]
    joined.truncate(joined.size - (groups.size - 1))
    joined.push(Token {
      ..pieces[first],
      text: groups.map(group => group.text).join(" "),
      key: groups.map(group => group.key).join(""),
      end: piece.end,
    })
  }

  joined
}

// Whether the piece at `at` could be the end of a figure such as "1 299,00".
fn ends_spaced_figure(pieces: [Token], at: Size) -> Bool {
  pieces[at].key.bytes is [_, _, _, ',', _, _] and continues_figure(pieces, at)
}

// Whether three digits are one space after a number that could be their thousands. The 5 of "PS5"
// couldn't.
fn continues_figure(pieces: [Token], at: Size) -> Bool {
  before = pieces.get(at - 1) else return false
  pieces[at].shape == :number
    and pieces[at].gap == 1
    and pieces[at].key.cut(',').0.size == 3
    and before.key.size <= 3
    and before.key.parse_digits(10) is not none
    and (before.gap > 0 or pieces.get(at - 2)?.shape != :word)
}

// Tells "€1.200", which is 1200 euros, from a unit price with three places, such as "€1.650/L".
pub fn settle(edit rows: List<List<Token>>) {
  for at in 0..rows.size {
    if not rows[at].any(may_be_thousands) { continue }
    above = rows[..at].last_where(row => not row.is_empty()) else []
    is_labeled_above = measures.find_rate(above) is none and ends_unit_label(above)
    settle_row(edit rows[at], is_labeled_above)
  }
}

// In dollars and pounds, a point never marks the thousands of a whole amount.
fn may_be_thousands(token: Token) -> Bool {
  currency = token.figure?.currency else return false
  token.figure?.places == 3
    and token.key.bytes is ['1'..='9', ..]
    and token.key.size <= "999,999".size
    and (currency == :euros or token.key.has(','))
}

// It goes backward, so that the price is settled before it's used to test the figure before it.
fn settle_row(edit row: List<Token>, is_labeled_above: Bool) {
  found = measures.find(row)
  price_at = row.find_last_where(is_money) else 0
  column_at = row[..price_at].find_last_where(is_money)
  for at in reverse 0..row.size {
    figure = row[at].figure else continue
    label_from = if found is some(span) and span.to <= at { span.to } else { 0 }
    if not may_be_thousands(row[at])
        or found?.rate_at == at
        or row.get(at - 1)?.key == "@"
        or row.get(at + 1)?.key is some("/" | "PER")
        or (if at == 0 { is_labeled_above } else { ends_unit_label(row[label_from..at]) })
        or (column_at == at and multiplies_out(row, at, price_at)) {
      continue
    }

    row[at].figure = Figure { ..figure, value: figure.value * 1000, places: 0 }
  }
}

fn is_money(token: Token) -> Bool { token.figure is some(figure) and figure.looks_like_money() }

// As in "PRICE/L", "PER LITRE:", "PRICE/KWH" and "UNIT PRICE". "M/L" is a size.
fn ends_unit_label(label: [Token]) -> Bool {
  end = label.find_last_where(token => token.shape != :symbol) else return false
  last = label[end].key
  if last == "PRICE" { return label.get(end - 1)?.key == "UNIT" }
  per_at = if label.get(end - 1)?.shape == :number { end - 2 } else { end - 1 }
  subject = label.get(per_at - 1)?.key else ""
  label.get(per_at)?.key is some("/" | "PER")
    and (subject == "PRICE" or (subject != "M" and measures.unit_spelled(last) is not none))
}

// As in a table's "DIESEL  30.00  €1.650  €49.50".
fn multiplies_out(row: [Token], at: Size, price_at: Size) -> Bool {
  rate = Rate { price: row[at].figure?.value else return false }
  price = row[price_at].figure?.value else return false
  row[..at]
    .filter_map(token => SmallCount.of(Count.units(try token.figure?.value.units)))
    .any(count => Measure { quantity: Quantity { count }, rate }.fit(price.abs()) == :fits)
}

// The price is either part of "1 299.00", "1 200€" or "€1 200".
pub fn may_be_lost(row: [Token], price_at: Size) -> Bool {
  price = row[price_at]
  is_end = row.get(price_at - 1) is some(before)
    and before.text.size <= 3
    and before.text.parse_digits(10) is not none
    and price.gap == 1
    and (price.key.find('.') == 3 or (price.key.size == 3 and price.text.starts_with(price.key)))
  is_start = row.get(price_at + 1) is some(after)
    and after.text.size == 3
    and after.text.parse_digits(10) is not none
    and after.gap == 1
    and price.key.size <= 3
    and price.text.ends_with(price.key)
  is_end or is_start
}
