// Finds a receipt's price column, and where its items end and its total stands.
import ./lines { Line }
import ./reversals
import ./wording { Topic }

pub data Row { line: Line, topic: Topic, is_formal: Bool, is_in_column: Bool }

// The items are the rows before `items_end`. The summary follows, with the subtotal and the taxes,
// up to `summary_end`. That's where the total is, if there is one, and then come the payments.
pub data Layout {
  rows: List<Row>,
  items_end: Size,
  summary_end: Size,
  subtotal: Size?,
  total: Size?,
}

pub fn Layout.payments_start(self) -> Size {
  if @total is some(at) { at + 1 } else { @summary_end }
}

pub fn Layout.is_refund(self) -> Bool { @total is some(at) and @rows[at].line.value() < 0 }

pub fn Layout.has_void(self) -> Bool { @rows.any(row => row.topic == :void) }

pub fn Row.is_priced(self) -> Bool { @line.price is not none }

// Whether the row has a price, and is certainly about this topic.
pub fn Row.is_formally(self, topic: Topic) -> Bool {
  @is_priced() and @is_formal and @topic == topic
}

pub fn Row.is_reversal(self) -> Bool { @topic is :void | :returned }

pub fn Row.is_reduction(self) -> Bool {
  if not @is_priced() or @is_reversal() { return false }
  if @topic is :coupon | :saving | :discount | :savings_total { return true }
  @line.value() < 0 and not (@is_formal and @topic is :subtotal | :tax | :total | :change)
}

pub fn Row.is_plain_deduction(self) -> Bool { @line.value() < 0 and @is_in_column }

pub fn Row.is_measure_of(self, void: Row) -> Bool {
  void.topic == :void and @line.measure?.fit(void.line.value().abs()) == :fits
}

pub fn Row.is_summary(self) -> Bool {
  @is_priced() and @is_formal and @topic is :subtotal | :tax | :total | :fee
}

pub fn Row.is_settlement(self) -> Bool { @is_formally(:payment) or @is_formally(:change) }

pub fn Row.may_be_item(self) -> Bool {
  @is_priced() and not @is_reduction() and (@topic == :plain or not @is_formal)
}

// The sums may yet show "PROMO MUG" to be a product.
fn Row.may_be_bought(self) -> Bool {
  @is_priced()
    and @line.value() >= 0
    and (not @is_formal or @topic is :plain | :deposit | :fee | :payment)
}

// The line that names the row among the items, if it's bought. That may be the text beside it.
pub fn Layout.naming_line(self, at: Size) -> read Line {
  row = @rows[at]
  name_at = if row.line.is_named_below { at + 1 } else { at - 1 }
  if row.may_be_item()
      and not row.line.has_name()
      and @rows[..@items_end].get(name_at) is some(text)
      and text.line.is_only_text()
      and text.line.has_name() {
    return text.line
  }

  row.line
}

pub fn Layout.is_nothing_bought(self) -> Bool {
  not @rows[..@items_end].any(row => row.may_be_bought())
}

pub fn study(lines: [Line]) -> Layout {
  var rows = lines.map(line => Row {
    line,
    topic: wording.topic(line),
    is_formal: wording.is_formal(line),
    is_in_column: line.ends_with_price,
  })

  total = find_total(rows)
  end = total else rows.size
  last_subtotal = rows[..end].find_last_where(row => row.is_formally(:subtotal))
  limit = last_subtotal
    else total
    else rows.find_where(
      row => row.is_formally(:tax) or (row.is_settlement() and not wording.says(row.line, "GIFT"))
    )
    else rows.size
  after_items = rows[..limit]
      .find_last_where(
        row => row.may_be_item()
          or (last_subtotal is not none and reversals.topic(row.line, false) is not none)
      )
      .map(at => at + 1)
    else 0
  items_end = find_from(rows[..limit], after_items, row => row.is_summary()) else limit
  summary_end = total else find_from(rows, items_end, row => row.is_settlement()) else rows.size
  subtotal = find_from(rows[..summary_end], items_end, row => row.is_formally(:subtotal))
  mark_price_column(edit rows, summary_end)
  Layout { rows, items_end, summary_end, subtotal, total }
}

pub fn Layout.mark_reversals(edit self) {
  is_nothing_bought = @is_nothing_bought()
  for edit row in @rows[..@items_end] {
    row.topic = reversals.topic(row.line, is_nothing_bought) else continue
    row.is_formal = true
  }
}

pub fn find_from(rows: [Row], from: Size, is_wanted: fn(Row) -> Bool) -> Size? {
  from + try rows[from..].find_where(is_wanted)
}

// A receipt can print several totals, as before and after a tip. The one that was paid is the last
// before the payments, apart from restatements and the small totals of a table of taxes. One that's
// above all the items only counts if there's none below them.
fn find_total(rows: [Row]) -> Size? {
  first_item = rows.find_where(row => row.may_be_item() or row.line.value() < 0) else 0
  has_total_below = rows[first_item..].any(row => row.is_formally(:total))
  var total: Size? = none, has_subtotal = false, may_have_dropped = false
  for at, row in rows {
    if has_total_below and at < first_item { continue }
    if total is not none and row.is_settlement() { break }
    if row.is_formally(:subtotal) { has_subtotal = true }
    if row.is_formally(:subtotal) or row.is_reduction() or row.is_formally(:fee) {
      may_have_dropped = true
    }

    if row.is_priced()
        and row.topic == :total
        and (row.is_formal or (has_subtotal and total is none)) {
      if total is not some(earlier)
          or row.line.value() > rows[earlier].line.value()
          or (may_have_dropped and row.line.value() < rows[earlier].line.value()) {
        total = at
      }

      may_have_dropped = false
    }
  }

  total else rows.find_last_where(
    row => row.is_priced() and row.topic is :total | :payment and row.line.words.first() == "TOTAL"
  )
}

// Prices line up on their right edge or their left. If they do neither, as when the text has lost
// its spacing, any price that ends its line counts as being in the column.
fn mark_price_column(edit rows: List<Row>, summary_end: Size) {
  if rows.all(
    row => row.line.price_columns.gap <= 1 and row.line.ends_with_price == row.is_priced()
  ) {
    return
  }

  var starts = List<Int>(), ends = List<Int>()
  for row in rows.first_items(summary_end + 1) {
    if row.may_be_item() or row.is_summary() {
      starts.push(row.line.price_columns.start)
      ends.push(row.line.price_columns.end)
    }
  }

  left = majority(starts)
  right = majority(ends)
  if left is none and right is none { return }
  for edit row in rows {
    row.is_in_column = row.is_priced()
      and (is_near(row.line.price_columns.start, left)
        or is_near(row.line.price_columns.end, right))
  }
}

// A sign can push a price one column out.
fn is_near(column: Int, edge: Int?) -> Bool { edge is some(at) and (column - at).abs() <= 1 }

// The column that most of these are in, if at least two are.
pub fn majority(columns: [Int]) -> Int? {
  var counts = Map<Int, Int>()
  for column in columns { counts.increment(column) }
  for column, count in counts {
    if count >= 2 and count * 2 > columns.size { return column }
  }

  none
}
