// Finds a total that's only printed above the items, and the place below them where it's read.
import ./layout { Layout, Row }
import ./money { Money }
import ./scanning { Move }
import ./tenders
import ./wording

// Sums and payments that are printed with the total go along with it.
pub fn find(page: Layout) -> Move? {
  rows = page.rows
  total = try (rows.find_where(row => row.is_formally(:total)) else page.total)
  if not rows[..total].all(is_about_order) { return none }
  first_item =
    try layout.find_from(rows, total + 1, row => not is_about_order(row) and not is_paid(row))
  due = rows[total].line.value().abs()

  // A slip has no items, and its gift card wasn't bought.
  if rows[first_item].is_settlement() and rows[total + 1..].sum(payment) == due { return none }
  place = payments_start(rows, first_item, due)
  if rows[first_item..place].any(row => row.is_formally(:total))
      or rows[place..].any(row => row.is_formally(:total) and wording.says(row.line, "TOTAL")) {
    return none
  }

  first = rows[..total].find_where(row => row.is_summary()) else total
  last =
    rows[..first_item].find_last_where(row => row.is_formally(:total) or is_paid(row)) else total
  Move {
    first: rows[first].line.first_number,
    last: rows[last].line.number,
    above: rows.get(place)?.line.first_number,
  }
}

fn is_about_order(row: Row) -> Bool {
  not row.is_priced()
    or row.is_summary()
    or row.is_formally(:saving)
    or row.is_formally(:savings_total)
}

// A gift card or a "BIRTHDAY CARD" could have been bought, and store credit could be a discount.
fn is_paid(row: Row) -> Bool {
  names_a_card =
    may_be_paid(row) and tenders.of(row.line) is :visa | :mastercard | :amex | :discover
  (row.is_settlement() or names_a_card)
    and not ["GIFT", "STORE"].any(word => wording.says(row.line, word))
}

fn may_be_paid(row: Row) -> Bool {
  row.is_priced()
    and (row.topic == :payment or (not row.is_formal and wording.says(row.line, "PAY")))
}

// The rows that may be payments, right above those that are, are payments if they follow the
// summary, or if the total is then paid exactly.
fn payments_start(rows: [Row], first_item: Size, total: Money) -> Size {
  subtotal = rows.find_last_where(row => row.is_formally(:subtotal)) else 0
  end = layout.find_from(rows, max(subtotal, first_item), is_paid) else rows.size
  last_billed = rows[..end].find_last_where(row => row.is_priced() and not may_be_paid(row)) else 0
  start = max(last_billed, first_item) + 1
  has_summary = rows[first_item..start].any(row => row.is_summary())
  var paid = rows[start..].sum(payment)
  for at in start..end {
    row = rows[at]
    if may_be_paid(row) and (paid == total or (has_summary and row.line.value() >= 0)) { return at }
    paid -= payment(row)
  }

  end
}

fn payment(row: Row) -> Money {
  size = row.line.value().abs()
  if row.is_formally(:change) { -size } else if may_be_paid(row) { size } else { 0 }
}
