// What each row looks like by its sign, wording and place, and so the ways that it could count
// toward the bill. treatments.stet chooses among those by the sums.
import ./layout { Layout, Row }
import ./regular { Matches }
import ./treatments { Treatment }
import ./voids { Outcome }
import ./wording

type Look =
  | purchase
  | charge
  | remark  // It seems to restate or mention an amount, but could be a charge.
  | deduction
  | report                // It seems to tell of a deduction that's already allowed for.
  | deduction_or_product  // As "PROMO MUG" is.
  | report_or_product
  | empty_discount
  | outside_bill

// The likeliest way is first. An offer that's tucked under a purchase is never one itself, whatever
// the sums say.
table ways(look: Look, is_tucked_offer: Bool) -> List<Treatment> {
  :purchase                           | false => [:add]
  :charge                             | false => [:add, :skip]
  :remark                             | false => [:skip, :add]
  :purchase or :charge or :remark     | true  => [:skip]
  :deduction_or_product               | false => [:subtract, :skip, :add]
  :report_or_product                  | false => [:skip, :subtract, :add]
  :deduction or :deduction_or_product | _     => [:subtract, :skip]
  :report or :report_or_product       | _     => [:skip, :subtract]
  :empty_discount                     | _     => [:subtract]
  :outside_bill                       | _     => [:skip]
}

fn Look.may_be_bought(self) -> Bool {
  self is :purchase | :charge | :remark | :deduction_or_product | :report_or_product
}

// The ways that each row could count.
pub fn options(layout: Layout, matches: Matches, outcome: Outcome) -> List<List<Treatment>> {
  tax_count = layout.rows[..layout.summary_end].count(row => row.is_formally(:tax))
  looks = List.filled_by(layout.rows.size, at => look_at(layout, at, tax_count, matches, outcome))
  tucked = tucked_offers(layout, looks)
  List.filled_by(looks.size, at => ways(looks[at], tucked.has(at)))
}

// The rows of the discounts and regular prices that are indented under a purchase. `margin` is the
// least indent of what may have been bought since the last heading.
fn tucked_offers(layout: Layout, looks: [Look]) -> Set<Size> {
  var found = Set<Size>(), margin: Int? = none, text_indent: Int? = none
  for at, row in layout.rows[..layout.items_end] {
    if row.line.is_only_text() and row.line.has_name() { text_indent = row.line.indent }
    if not looks[at].may_be_bought() { continue }
    line = layout.naming_line(at)
    is_below_heading = text_indent.take() is some(heading)
      and heading < line.indent
      and line.has_name()
      and row.topic != :deposit
    is_tucked = margin is some(least) and least < line.indent
    if is_tucked and (wording.says_offer(line) or wording.is_regular_price(line)) {
      found.add(at)
    } else if is_below_heading or not is_tucked {
      margin = line.indent
    }
  }

  found
}

fn look_at(layout: Layout, at: Size, tax_count: Int, matches: Matches, outcome: Outcome) -> Look {
  row = layout.rows[at]
  is_item = at < layout.items_end
  if not row.is_priced() or at >= layout.summary_end { return :outside_bill }

  // What's decided here doesn't change whether it comes off, only which other lines are blamed.
  if row.is_reversal() {
    is_unexplained = row.line.value() >= 0 and outcome.is_unmatched(row, at)
    return if is_unexplained { :report } else { :deduction }
  }

  if row.is_reduction() {
    return if matches.has(at) { :report } else { reduction_look(row, is_item) }
  }

  if row.is_formal and formal_look(row, is_item, tax_count) is some(look) { return look }
  if is_item and may_restate_a_price(layout.rows, at) { return :remark }
  if not row.is_in_column and not row.line.ends_with_price { return :remark }
  is_surely_bought =
    is_item and row.is_in_column and row.line.has_name() and row.topic is not :subtotal | :total
  if is_surely_bought { :purchase } else { :charge }
}

// "YOU SAVED 0.50" mostly reports what a price already allows for, where a coupon comes off it.
fn reduction_look(row: Row, is_item: Bool) -> Look {
  // "SAVINGS 20%  0.00" below the items reports nothing. It's a discount that came to nothing.
  if not is_item and row.line.value() == 0 and (row.line.percent() else 0) > 0 {
    return :empty_discount
  }

  is_report = match row.topic {
    :savings_total => is_item or not row.is_plain_deduction()
    :saving => not row.is_plain_deduction()
    else => not row.is_in_column and not row.line.ends_with_price
  }

  may_be_product = is_item and row.line.value() > 0 and not row.is_formal
  match (is_report, may_be_product) {
    (true, true) => :report_or_product
    (true, false) => :report
    (false, true) => :deduction_or_product
    (false, false) => :deduction
  }
}

// What a register's own words show, if anything.
fn formal_look(row: Row, is_item: Bool, tax_count: Int) -> Look? {
  match row.topic {
    :tax => {
      is_restated =
        wording.says_included(row.line) or (tax_count > 1 and wording.says(row.line, "TOTAL"))
      if is_restated { :remark } else { :charge }
    }
    :total | :regular_price | :net_price if is_item and row.line.value() > 0 => :remark
    :total | :regular_price | :net_price | :subtotal | :change => :outside_bill
    :payment if not is_item => :report
    else => none
  }
}

// A measure with no name may print the price of the item beside it a second time.
fn may_restate_a_price(rows: [Row], at: Size) -> Bool {
  line = rows[at].line
  line.measure is not none
    and not line.has_name()
    and (rows.get(at - 1) is not some(above) or not above.line.is_only_text())
    and [at - 1, at + 1].any(
      side => rows.get(side) is some(row)
        and row.may_be_item()
        and row.line.has_name()
        and row.line.value() == line.value()
    )
}
