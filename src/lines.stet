// Reads a receipt's text into lines, and lists every amount that's printed on it.
import ./amounts { Amount, is_amount }
import ./attributes
import ./flags
import ./items
import ./labels
import ./measures { Count, Found, Measure }
import ./money { Currency, Money }
import ./names
import ./naming
import ./reversals
import ./scanning { Move }
import ./thousands
import ./tokens { Token }
import ./wording { Topic }

pub data Line {
  number: Int,
  first_number: Int,  // It differs if lines above were joined to this one.
  indent: Int,
  follows_break: Bool,  // A blank line or a rule comes before it.
  name: Text,
  words: List<Text>,  // The words of its name, in capitals, with a phone as "DEBIT".
  codes: List<Text>,  // Its item codes, without leading zeros.
  percents: List<Count>,
  measure: Measure?,
  may_be_fuel: Bool,  // Nothing in its measure shows that a G is a gram.
  rate: Amount?,      // The measure's unit price.
  price: Amount?,     // The last amount, apart from the rate.
  others: List<Amount>,
  price_gap: Int,  // The blank columns before the price.
  price_start: Int,
  price_end: Int,
  ends_with_price: Bool,
  has_fraction: Bool,        // It has something like 3.4, which may be what's left of a price.
  may_lack_thousands: Bool,  // Its price is printed like a part of "1 299.00" or "€1 200".
  // Apart from amounts and a measure, it has at most a code, a count or a percentage.
  is_detail: Bool,
  item_count: Int?,  // It's a line such as "ITEMS SOLD 8".
  may_be_flag: Bool,
  is_price_label: Bool,           // It only says "Price", "Item price" or "Your price".
  is_attribute: Bool,             // It gives a size or a color.
  may_be_flagged_price: Bool,     // What reads as the name for its price may be a flag.
  is_named_below: Bool = false,   // The next line has the name for its price.
  count: Int? = none,             // From a line such as "QTY 3" between its name and its price.
  announced: Topic? = none,       // What a line such as "VOID" right above it says that it is.
  may_be_returned: Bool = false,  // Nothing on its receipt was bought.
}

// Lines are numbered in the order that they're read. `printed_numbers` has the number to say for
// each.
pub data Receipt {
  printed_numbers: List<Int>,
  currency: Currency,
  amounts: List<Amount>,
  lines: List<Line>,           // Blank lines, rules and tax flags are left out.
  quotes: List<Text>,          // The text of every line, for quoting.
  unreadable: List<Int> = [],  // The lines where a currency sign has a figure that isn't an amount.
}

pub fn Line.value(self) -> Money { @price?.value else 0 }

pub fn Line.percent(self) -> Count? { @percents.first() }

// The amounts other than the price.
pub fn Line.side_amounts(self) -> List<Amount> { @others + [@rate].filter_map(rate => rate) }

pub fn Line.has_name(self) -> Bool { not @words.is_empty() and not @name.is_empty() }

pub fn Line.is_only_text(self) -> Bool {
  @price is none and @measure is none and @others.is_empty()
}

pub fn read(text: Str, currency: Currency? = none, move: Move? = none) -> Receipt {
  scan = scanning.scan(text, currency, move)
  var rows = take scan.rows
  var receipt = Receipt {
    printed_numbers: scan.printed_numbers,
    currency: scan.currency,
    amounts: [],
    lines: [],
    quotes: rows.map(row => names.quote(row)),
  }

  var follows_break = false, is_name_waiting = false
  for at in 0..rows.size {
    if amounts.has_unreadable_amount(rows[at]) { receipt.unreadable.push(at + 1) }
    is_blank = rows[at].is_empty()
    rows[at] = labels.plain(replace(edit rows[at], []), is_name_waiting)
    row = rows[at]
    if row.is_empty() and not is_blank { continue }  // It only had a flag.
    is_break = row.all(token => token.shape == :symbol)
    if receipt.tax_awaiting(rows, at) is some(tax) {
      receipt.lines.truncate(tax + 1)  // There are only flags in between.
      receipt.extend_last_line(rows, row, flags.count_at_start(row))
    } else if receipt.ends_quantity(rows, at) {
      receipt.extend_last_line(rows, row)
    } else if not is_break {
      receipt.add_line(row, at + 1, follows_break)
    }

    follows_break = is_break
    if receipt.lines.last() is some(line) and not is_break {
      is_name_waiting = naming.is_waiting_after(line, is_name_waiting)
    }
  }

  naming.close_up(edit receipt.lines)
  reversals.mark_announced(edit receipt.lines)
  amounts.refuse_if_too_large(receipt.amounts)
  receipt
}

// Whether `rest` is just an amount with its flags or its currency, when it's read after a tax's
// row. At the start of a line, "0.37 G" would be a weight.
fn is_lone_amount(tax: [Token], rest: [Token]) -> Bool {
  is_amount(on_one_row(tax, rest), tax.size)
    and flags.may_follow_price(rest[1..])
    and not rest[1..].any(token => token.figure is some(figure) and figure.looks_like_money())
    and measures.find_rate(rest) is none
}

// If the row at `at` is the amount of a tax above it, returns that line's position. It has to show
// no amount, or only the one that was taxed, and only blank lines and flags may come between.
fn Receipt.tax_awaiting(self, rows: [List<Token>], at: Size) -> Size? {
  rest = rows[at][flags.count_at_start(rows[at])..]
  if rest.first()?.figure is none { return none }
  above = try rows[..at].find_last_where(row => not row.is_empty() and not flags.is_alone(row))
  tax = try @lines.find_last_where(line => not line.may_be_flag)
  line = @lines[tax]
  if line.number != above + 1 or wording.topic(line) != :tax { return none }
  count = @amounts_on(line)
  is_waiting =
    (count == 0 and wording.is_formal(line)) or (count == 1 and has_taxed_amount(rows[above]))
  if is_waiting and is_lone_amount(rows[above], rest) { tax } else { none }
}

// Whether the row at `at` begins with the unit price for a quantity that's alone on the row above.
fn Receipt.ends_quantity(self, rows: [List<Token>], at: Size) -> Bool {
  @lines.last()?.number == at
    and measures.is_lone_quantity(rows[at - 1])
    and measures.find_rate(rows[at - 1] + rows[at])?.from == 0
}

// As in "TAX 7.5% on $4.94" and "TAX $2.18 @ 9.25%".
fn has_taxed_amount(row: [Token]) -> Bool {
  for at in 0..row.size {
    is_before_percent = row[at + 1..] is [sign, number, percent, ..]
      and sign.key == "@"
      and number.shape == :number
      and percent.key == "%"
    if is_amount(row, at) and (row.get(at - 1)?.key == "ON" or is_before_percent) { return true }
  }

  false
}

fn Receipt.amounts_on(self, last: Line) -> Size {
  @amounts.size - @amounts.partition_point(amount => amount.line < last.number)
}

// Reads the last line again, as if `rest` had been printed at the end of its row. The flags that
// `rest` begins with are only quoted.
fn Receipt.extend_last_line(edit self, rows: [List<Token>], rest: [Token], flag_count: Size = 0) {
  line = @lines.pop() else panic("the caller has seen the line")
  row = rows[line.number - 1]
  @amounts.truncate(@amounts.size - @amounts_on(line))
  @quotes[line.number - 1] = names.quote(on_one_row(row, rest))
  @add_line(on_one_row(row, rest[flag_count..]), line.number, line.follows_break)
}

fn on_one_row(row: [Token], rest: [Token]) -> List<Token> {
  var whole = row + rest
  whole[row.size].gap = max(rest[0].gap, 1)
  whole
}

// A row's amounts, by what each is to its line. `price_at` is the price's position in the row.
data Figures {
  rate: Amount? = none,
  price: Amount? = none,
  others: List<Amount> = [],
  price_at: Size,
}

// Adds the row's amounts to `listed`, and sorts those that are in the receipt's currency. The rest
// can't be added to them, so they stay unexplained.
fn list_amounts(
  row: [Token],
  number: Int,
  found: Found?,
  usual: Currency,
  edit listed: List<Amount>,
) -> Figures {
  var figures = Figures { price_at: row.size }
  for at, token in row {
    figure = token.figure else continue
    is_rate = found?.rate_at == at
    if not is_rate and (is_in_measure(found, at) or not is_amount(row, at)) { continue }
    currency = amounts.currency_at(row, at) else usual
    amount = Amount { id: listed.size, line: number, value: figure.value, currency }
    listed.push(amount)
    if currency != usual { continue }
    if is_rate {
      figures.rate = amount
    } else if money.is_whole_cents(amount.value) {
      if figures.price is some(earlier) { figures.others.push(earlier) }
      figures.price = amount
      figures.price_at = at
    } else {
      figures.others.push(amount)
    }
  }

  figures
}

fn is_in_measure(found: Found?, at: Size) -> Bool { found is some(span) and span.has(at) }

// What's left of a row without its amounts and its measure.
fn label_of(row: [Token], found: Found?, price_at: Size, ends_with_price: Bool) -> List<Token> {
  var label = List<Token>()
  for at, token in row[..if ends_with_price { price_at } else { row.size }] {
    // A round sum can be part of a name, as in "$25 GIFT CARD".
    is_figure = at == price_at or (is_amount(row, at) and token.figure?.places != 0)
    leads_to_figure = token.key == "ON" and at + 1 < price_at and is_amount(row, at + 1)
    if not is_figure and not leads_to_figure and not is_in_measure(found, at) { label.push(token) }
  }

  if found is not none and label.all(measures.is_filler) { return [] }
  if price_at < row.size and label is [only] and tokens.names_a_currency(only) { return [] }
  labels.without_code_label(label) else label
}

fn Receipt.add_line(edit self, row: [Token], number: Int, follows_break: Bool) {
  found = measures.find(row)
  Figures { rate, price, others, price_at } =
    list_amounts(row, number, found, @currency, edit @amounts)
  ends_with_price = price is not none and flags.may_follow_price(row[price_at + 1..])
  label = label_of(row, found, price_at, ends_with_price)
  line = Line {
    number,
    first_number: number,
    indent: row[0].start,
    follows_break,
    name: names.name(label),
    words: wording.words_in(label),
    codes: label.filter(names.is_code).map(token => without_leading_zeros(token.text)),
    percents: percents_in(row),
    measure: if found?.rate_at is not none and rate is none { none } else { found?.measure },
    may_be_fuel: found is not some(span) or span.may_be_fuel(row),
    rate,
    price,
    others,
    price_gap: row.get(price_at)?.gap else 0,
    price_start: row.get(price_at)?.start else 0,
    price_end: row.get(price_at)?.end else 0,
    ends_with_price,
    has_fraction: label.last_items(3)
      .any(token => token.figure is some(figure) and figure.places > 0),
    may_lack_thousands: price is not none and thousands.may_be_lost(row, price_at),
    is_detail: names.is_detail(label) or (row.size > 1 and flags.is_flag_and_codes(row)),
    item_count: items.read_printed(row),
    may_be_flag: flags.is_alone(row),
    is_price_label: labels.is_price_label(row),
    is_attribute: attributes.is_attribute(row),
    may_be_flagged_price: price is not none and flags.is_flag_and_codes(label),
  }

  @lines.push(line)
}

fn without_leading_zeros(code: Str) -> Text { code[code.skip(0, "0")..] }

fn percents_in(row: [Token]) -> List<Count> {
  var percents = List<Count>()
  for at, token in row {
    if token.key == "%" and row.get(at - 1)?.figure is some(figure) {
      percents.push(Count.units(figure.value.abs().units))
    }
  }

  percents
}
