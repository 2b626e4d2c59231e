// Tells "€1.200", which is 1200 euros, from a unit price with three places, such as "€1.650/L".
// Only the rest of the line can show which it is.
import ./measures { Count, Measure, Quantity, Rate, SmallCount }
import ./tokens { Figure, Token }

pub fn settle(edit rows: List<List<Token>>) {
  for at in 0..rows.size {
    if not rows[at].any(may_be_thousands) { continue }
    above = rows[..at].last_where(row => not row.is_empty()) else []
    is_labeled_above = measures.find_rate(above) is none and ends_unit_label(above)
    settle_row(edit rows[at], is_labeled_above)
  }
}

// In dollars and pounds, a point never marks the thousands of a whole amount.
fn may_be_thousands(token: Token) -> Bool {
  currency = token.figure?.currency else return false
  token.figure?.places == 3
    and token.key.bytes is ['1'..='9', ..]
    and token.key.size <= "999,999".size
    and (currency == :euros or token.key.has(','))
}

// It goes backward, so that the price is settled before it's used to test the figure before it.
fn settle_row(edit row: List<Token>, is_labeled_above: Bool) {
  found = measures.find(row)
  price_at = row.find_last_where(is_money) else 0
  column_at = row[..price_at].find_last_where(is_money)
  for at in reverse 0..row.size {
    figure = row[at].figure else continue
    label_from = if found is some(span) and span.to <= at { span.to } else { 0 }
    if not may_be_thousands(row[at])
        or found?.rate_at == at
        or row.get(at - 1)?.key == "@"
        or row.get(at + 1)?.key is some("/" | "PER")
        or (if at == 0 { is_labeled_above } else { ends_unit_label(row[label_from..at]) })
        or (column_at == at and multiplies_out(row, at, price_at)) {
      continue
    }

    row[at].figure = Figure { ..figure, value: figure.value * 1000, places: 0 }
  }
}

fn is_money(token: Token) -> Bool { token.figure is some(figure) and figure.looks_like_money() }

// As in "PRICE/L", "PER LITRE:", "PRICE/KWH" and "UNIT PRICE". "M/L" is a size.
fn ends_unit_label(label: [Token]) -> Bool {
  end = label.find_last_where(token => token.shape != :symbol) else return false
  last = label[end].key
  if last == "PRICE" { return label.get(end - 1)?.key == "UNIT" }
  per_at = if label.get(end - 1)?.shape == :number { end - 2 } else { end - 1 }
  subject = label.get(per_at - 1)?.key else ""
  label.get(per_at)?.key is some("/" | "PER")
    and (subject == "PRICE" or (subject != "M" and measures.unit_spelled(last) is not none))
}

// As in a table's "DIESEL  30.00  €1.650  €49.50".
fn multiplies_out(row: [Token], at: Size, price_at: Size) -> Bool {
  rate = Rate { price: row[at].figure?.value else return false }
  price = row[price_at].figure?.value else return false
  row[..at]
    .filter_map(token => SmallCount.of(Count.units(try token.figure?.value.units)))
    .any(count => Measure { quantity: Quantity { count }, rate }.fit(price.abs()) == :fits)
}
