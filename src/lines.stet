// What one line of a receipt says: its name, codes, measure and amounts, and where they stand.
import ./amounts { Amount, is_amount }
import ./codes
import ./flags
import ./labels
import ./measures { Count, Found, Measure }
import ./money { Currency, Money }
import ./spoken_names
import ./thousands
import ./tokens { Token }
import ./wording { Topic }

// The columns that a price stands in, and the blank ones before it. All are 0 if there's no price.
pub data Columns { gap: Int = 0, start: Int = 0, end: Int = 0 }

pub data Line {
  // Where it stands.
  number: Int,
  first_number: Int,  // It differs if lines above were merged into this one.
  indent: Int,
  follows_break: Bool,  // A blank line or a rule comes before it.

  // What it says.
  name: Text,
  words: List<Text>,  // The words of its name, in capitals, with a phone as "DEBIT".
  codes: List<Text>,  // Its item codes, without leading zeros.
  percents: List<Count>,
  is_detail: Bool,     // In place of a name, it has at most a code, a count or a percentage.
  has_fraction: Bool,  // It has something like 3.4, which may be what's left of a price.

  // Its measure and its amounts.
  measure: Measure?,
  may_be_fuel: Bool,  // Nothing in its measure shows that a G is a gram.
  rate: Amount?,      // The measure's unit price.
  price: Amount?,     // The last amount, apart from the rate.
  others: List<Amount>,
  price_columns: Columns,
  ends_with_price: Bool,
  may_lack_thousands: Bool,  // Its price is printed like a part of "1 299.00" or "€1 200".

  // What the lines around it show.
  is_named_below: Bool = false,  // The next line has the name for its price.
  count: Int? = none,            // From a line such as "QTY 3" between its name and its price.
  announced: Topic? = none,      // What a line such as "VOID" right above it says that it is.
}

pub fn Line.value(self) -> Money { @price?.value else 0 }

pub fn Line.percent(self) -> Count? { @percents.first() }

// The amounts other than the price.
pub fn Line.side_amounts(self) -> List<Amount> { @others + [@rate].filter_map(rate => rate) }

pub fn Line.has_name(self) -> Bool { not @words.is_empty() and not @name.is_empty() }

pub fn Line.is_name(self) -> Bool { @price is none and @has_name() and not @is_detail }

pub fn Line.lacks_name(self) -> Bool { @price is not none and (@is_detail or not @has_name()) }

pub fn Line.is_only_text(self) -> Bool {
  @price is none and @measure is none and @others.is_empty()
}

// Returns the row's line and its label, and adds its amounts to `listed`.
pub fn read(
  row: [Token],
  number: Int,
  follows_break: Bool,
  currency: Currency,
  edit listed: List<Amount>,
) -> (Line, List<Token>) {
  found = measures.find(row)
  Figures { rate, price, others, price_at } =
    list_amounts(row, number, found, currency, edit listed)
  ends_with_price = price is not none and flags.may_follow_price(row[price_at + 1..])
  label = label_of(row, found, price_at, ends_with_price)
  line = Line {
    number,
    first_number: number,
    indent: row[0].start,
    follows_break,
    name: spoken_names.of(label),
    words: wording.words_in(label),
    codes: label.filter(codes.is_code).map(token => without_leading_zeros(token.text)),
    percents: percents_in(row),
    measure: if found?.rate_at is not none and rate is none { none } else { found?.measure },
    may_be_fuel: found is not some(span) or span.may_be_fuel(row),
    rate,
    price,
    others,
    price_columns: row.get(price_at).map(columns_of) else Columns {},
    ends_with_price,
    has_fraction: label.last_items(3)
      .any(token => token.figure is some(figure) and figure.places > 0),
    may_lack_thousands: price is not none and thousands.may_be_lost(row, price_at),
    is_detail: codes.is_detail(label) or (row.size > 1 and flags.is_flag_and_codes(row)),
  }

  (line, label)
}

// A row's amounts, by what each is to its line. `price_at` is the price's position in the row.
data Figures {
  rate: Amount? = none,
  price: Amount? = none,
  others: List<Amount> = [],
  price_at: Size,
}

// Adds the row's amounts to `listed`, and sorts those that are in the receipt's currency. The rest
// can't be added to them, so they stay unexplained.
fn list_amounts(
  row: [Token],
  number: Int,
  found: Found?,
  usual: Currency,
  edit listed: List<Amount>,
) -> Figures {
  var figures = Figures { price_at: row.size }
  for at, token in row {
    figure = token.figure else continue
    is_rate = found?.rate_at == at
    if not is_rate and (is_in_measure(found, at) or not is_amount(row, at)) { continue }
    currency = amounts.currency_at(row, at) else usual
    amount = Amount { id: listed.size, line: number, value: figure.value, currency }
    listed.push(amount)
    if currency != usual { continue }
    if is_rate {
      figures.rate = amount
    } else if money.is_whole_cents(amount.value) {
      if figures.price is some(earlier) { figures.others.push(earlier) }
      figures.price = amount
      figures.price_at = at
    } else {
      figures.others.push(amount)
    }
  }

  figures
}

fn is_in_measure(found: Found?, at: Size) -> Bool { found is some(span) and span.has(at) }

// What's left of a row without its amounts and its measure.
fn label_of(row: [Token], found: Found?, price_at: Size, ends_with_price: Bool) -> List<Token> {
  var label = List<Token>()
  for at, token in row[..if ends_with_price { price_at } else { row.size }] {
    // A round sum can be part of a name, as in "$25 GIFT CARD".
    is_figure = at == price_at or (is_amount(row, at) and token.figure?.places != 0)
    leads_to_figure = token.key == "ON" and at + 1 < price_at and is_amount(row, at + 1)
    if not is_figure and not leads_to_figure and not is_in_measure(found, at) { label.push(token) }
  }

  if found is not none and label.all(measures.is_filler) { return [] }
  if price_at < row.size and label is [only] and tokens.names_a_currency(only) { return [] }
  labels.without_code_label(label) else label
}

fn columns_of(token: Token) -> Columns {
  Columns { gap: token.gap, start: token.start, end: token.end }
}

fn without_leading_zeros(code: Str) -> Text { code[code.skip(0, "0")..] }

fn percents_in(row: [Token]) -> List<Count> {
  var percents = List<Count>()
  for at, token in row {
    if token.key == "%" and row.get(at - 1)?.figure is some(figure) {
      percents.push(Count.units(figure.value.abs().units))
    }
  }

  percents
}
