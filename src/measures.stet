// Weights, counts and unit prices, such as "2.14 lb @ 0.58/lb", and the multiplication that tests
// them against a price.
import ./amounts
import ./codes
import ./flags
import ./money { Currency, Money }
import ./rules
import ./tokens { Token }

pub type Count = Decimal(4)
type Scale = none_given | avoirdupois | metric_weight | metric_volume | gallons

// `parts` is the unit's size in the smallest unit of its scale. `is_for_packs` says whether the
// size in a pack, such as "12 x 0.33L", is given in it.
pub table Unit | one: Str     | many: Str     | scale: Scale   | parts: u16 | is_for_packs: Bool {
  piece        | ""           | ""            | :none_given    | 1          | false
  ounce        | "ounce"      | "ounces"      | :avoirdupois   | 1          | true
  pound        | "pound"      | "pounds"      | :avoirdupois   | 16         | false
  gram         | "gram"       | "grams"       | :metric_weight | 1          | true
  kilogram     | "kilogram"   | "kilograms"   | :metric_weight | 1000       | false
  milliliter   | "milliliter" | "milliliters" | :metric_volume | 1          | true
  liter        | "liter"      | "liters"      | :metric_volume | 1000       | true
  gallon       | "gallon"     | "gallons"     | :gallons       | 1          | false
}

pub table unit_named(key: Str) -> Unit? {
  "EA" or "EACH" or "PC" or "PCS" => :piece
  "OZ"                            => :ounce
  "LB" or "LBS"                   => :pound
  "G"                             => :gram
  "KG" or "KGS"                   => :kilogram
  "ML"                            => :milliliter
  "L" or "LTR"                    => :liter
  "LITRE" or "LITRES"             => :liter
  "LITER" or "LITERS"             => :liter
  "GAL"                           => :gallon
  else                            => none
}

// In a measure, a unit may also be spelled out. Elsewhere, "POUNDS" may be money or a cake.
pub fn unit_spelled(key: Str) -> Unit? {
  unit_named(key) else Unit.all.first_where(
    unit => unit != :piece and [unit.one, unit.many].any(word => word.equals_no_case_ascii(key))
  )
}

pub type SmallCount = Count where 0 < it < 100_000

pub data Quantity { count: SmallCount, unit: Unit = :piece }

// "3 for 1.00" is a price of 1.00 per 3 pieces.
pub data Rate { price: Money, per: Quantity = Quantity { count: 1 } }

pub data Measure { quantity: Quantity? = none, rate: Rate? = none }

// A measure, and the tokens `from..to` that spell it.
pub data Found { measure: Measure, from: Int, to: Int, rate_at: Int? = none }

pub fn Found.has(self, at: Int) -> Bool { @from <= at < @to }

// What multiplication says about a price.
pub type Fit = fits | misses | untested

// Whether `count` at `rate` per `per` comes to the price. Stores round either way, so the price may
// be anything less than a cent from the exact product.
fn multiplies_to(count: i128, rate: Money, per: i128, price: Money) -> Bool {
  require 0 <= count <= Int.max_value(), 0 < per <= 1_000_000_000_000
  claim result == ((price.units - 100) * per < rate.units * count < (price.units + 100) * per)

  error = i128(rate.units) * count - i128(price.units) * per
  -per * money.units_per_cent < error < per * money.units_per_cent
}

// Whether `part` is that percentage of `whole`, rounded either way.
pub fn is_share_of(percent: Count, whole: Money, part: Money) -> Bool {
  percent >= 0 and multiplies_to(percent.units, whole, Count(100).units, part)
}

// The same, as evidence that the two belong together. Zero percent would fit any whole.
pub fn is_percent_of(percent: Count, whole: Money, part: Money) -> Bool {
  claim result == rules.is_percent_of(percent, whole, part)

  0 < percent <= 100 and is_share_of(percent, whole, part)
}

// Returns both quantities in one unit, or none if they're on different scales. Where only one names
// a unit, the other is taken to mean the same.
fn in_one_unit(a: Quantity, b: Quantity) -> (Int, Int)? {
  if a.unit == :piece or b.unit == :piece { return (a.count.units, b.count.units) }
  if a.unit.scale != b.unit.scale { return none }
  (a.count.units * a.unit.parts, b.count.units * b.unit.parts)
}

pub fn Measure.fit(self, price: Money) -> Fit {
  claim (result == :fits) == rules.fits(self, price)
  claim (result == :misses) == (rules.multiplies_out(self, price) == false)

  rate = @rate else return :untested
  quantity = @quantity else {
    // An offer such as "2 for 5.00" doesn't say how many were bought, so it can't be shown wrong.
    is_multiple = rate.price > 0 and price % rate.price == 0
    is_one_piece = multiplies_to(Count(1).units, rate.price, rate.per.count.units, price)
    return if rate.per.unit == :piece and (is_multiple or is_one_piece) { :fits } else { :untested }
  }

  (count, per) = in_one_unit(quantity, rate.per) else return :untested
  if multiplies_to(count, rate.price, per, price) { :fits } else { :misses }
}

// The product to the nearest cent, or none if it can't be worked out.
pub fn Measure.product(self) -> Money? {
  rate = try @rate
  (count, per) = try in_one_unit(try @quantity, rate.per)
  (try rate.price.mul_div(count, per, :down)).round(2, :half_up)
}

// How many were bought, unless it's a weight, as "2.00 @ 1.49/lb" and "1.5 @ 2.00" are.
pub fn Measure.pieces(self) -> Int? {
  quantity = try @quantity
  whole = quantity.count.to_int(:down)
  is_counted = quantity.unit == :piece and @is_priced_by_piece() and Count(whole) == quantity.count
  if is_counted { whole } else { none }
}

pub fn Measure.is_priced_by_piece(self) -> Bool { @rate?.per.unit == :piece }

pub fn Quantity.say(self) -> Text {
  count = @count.text().without_trailing_zeros()
  if @unit == :piece { count } else { "{count} {if @count == 1 { @unit.one } else { @unit.many }}" }
}

pub fn Measure.say(self, currency: Currency) -> Text {
  quantity = @quantity.map(given => given.say()) else ""
  rate = @rate else return quantity
  price = currency.say(rate.price)
  unit = if rate.per.unit == :piece { @quantity?.unit else :piece } else { rate.per.unit }
  terms = if rate.per.count != 1 {
    "{rate.per.say()} for {price}"
  } else if unit == :piece {
    "{price} each"
  } else {
    "{price} per {unit.one}"
  }

  "{quantity} at {terms}".trim()
}

// Finds the row's measure, if it has one that isn't just its price or the size in its name.
pub fn find(row: [Token]) -> Found? {
  if find_rate(row) is some(found) {
    // In "LEMON 0.50 EACH" and "SOUP 2 FOR 5.00", the only amount is what was charged.
    is_price = found.measure.rate?.per.unit == :piece
      and row[..found.from].any(token => token.shape == :word and not is_filler(token))
      and not row[found.from..found.to].any(token => token.key == "@")
      and row.count(token => token.figure is some(figure) and figure.looks_like_money()) == 1
    return if is_price { none } else { found }
  }

  // Beside a name, a weight with no unit price is the size of the package.
  weight = try find_weight(row)
  for at, token in row {
    if not (weight.has(at) or is_filler(token) or amounts.is_amount(row, at)) { return none }
  }

  if amounts.is_amount(row, weight.from) { none } else { weight }
}

// These say nothing when they stand beside a measure.
pub fn is_filler(token: Token) -> Bool {
  token.shape == :symbol
    or token.key is "WT" | "WEIGHT" | "NET" | "QTY" | "QUANTITY" | "MANUAL"
    or flags.is_one_letter(token)
}

// Finds the first unit price in a line, with its quantity if there is one.
pub fn find_rate(line: [Token]) -> Found? {
  for from in 0..line.size {
    var at = from
    is_labeled = skip_count_label(line, edit at)
    quantity = read_quantity(line, edit at)
    if is_labeled and quantity is none { continue }
    may_be_size = quantity is not none and is_long_size(line[at - 1])
    skip_net(line, edit at)
    is_joined =
      skip(line, edit at, if quantity is none { ["@"] } else { ["@", "AT", "X", "×", "*"] })
    is_weight = quantity is some(weight) and weight.unit != :piece
    is_count = is_labeled or (from == 0 and small_number_at(line, from) is not none)
    if (is_joined or is_weight or is_count)
        and read_rate(line, edit at) is some((rate, rate_at))
        and not (may_be_size and rate.per.unit == :piece)
        and (is_joined
          or (is_weight and rate.per.unit != :piece)
          or (is_count and line[rate_at..at].any(token => token.key is "EA" | "EACH"))) {
      measure = Measure { quantity: quantity else read_weight_after(line, edit at, rate), rate }
      return Found { measure, from, to: at, rate_at }
    }

    // Without an "@", an amount is only a unit price if it says what it's per.
    at = from
    if read_rate(line, edit at) is some((rate, rate_at))
        and line[from..at].any(token => token.key is "/" | "PER" | "FOR" | "EA" | "EACH") {
      measure = Measure { quantity: read_weight_after(line, edit at, rate), rate }
      return Found { measure, from, to: at, rate_at }
    }
  }

  none
}

// Fuel is priced to three places, for each gallon, and has no other unit beside its capital G.
pub fn Found.may_be_fuel(self, line: [Token]) -> Bool {
  line[@from..@to].all(
    token => token.text == "G" or (unit_spelled(token.key) else :gallon) == :gallon
  )
    and (@rate_at is not some(at)
      or (line[at].figure?.places == 3 and @measure.rate?.per.count == 1))
}

// The measure with each G read as a gallon.
pub fn Measure.as_fuel(self) -> Measure {
  Measure {
    quantity: @quantity.map(quantity => quantity.as_fuel()),
    rate: @rate.map(rate => Rate { ..rate, per: rate.per.as_fuel() }),
  }
}

fn Quantity.as_fuel(self) -> Quantity {
  if @unit == :gram { Quantity { ..self, unit: :gallon } } else { self }
}

// Whether the line is just a quantity that it takes a unit price to read, as "Qty: 3" and "2.00
// POUNDS" are.
pub fn is_lone_quantity(line: [Token]) -> Bool {
  var at = 0
  (skip_count_label(line, edit at) or line.any(is_long_unit))
    and read_quantity(line, edit at) is not none
    and at == line.size
}

fn is_long_unit(token: Token) -> Bool { unit_spelled(token.key) != unit_named(token.key) }

// Unless a price per weight goes with it, "500 GRAMS" or "1 GALLON" is the size in a name.
fn is_long_size(token: Token) -> Bool { is_long_unit(token) and unit_spelled(token.key) != :pound }

// Finds a weight that has no unit price. "004011 G" is a code and a flag.
fn find_weight(line: [Token]) -> Found? {
  for from in 0..line.size {
    if codes.is_code(line[from]) { continue }
    var at = from
    if read_quantity(line, edit at) is some(quantity)
        and quantity.unit != :piece
        and not is_long_size(line[at - 1]) {
      return Found { measure: Measure { quantity }, from, to: at }
    }
  }

  none
}

fn skip(line: [Token], edit at: Int, keys: [Str]) -> Bool {
  if line.get(at) is not some(token) or not keys.has(token.key) { return false }
  at += 1
  true
}

fn skip_currency_code(line: [Token], edit at: Int) {
  if line.get(at) is some(token) and money.is_currency_code(token.key) { at += 1 }
}

fn skip_count_label(line: [Token], edit at: Int) -> Bool {
  if not skip(line, edit at, ["QTY", "QUANTITY"]) { return false }
  _ = skip(line, edit at, [":"])
  true
}

fn skip_net(line: [Token], edit at: Int) {
  var next = at
  is_bracketed = skip(line, edit next, ["("])
  if skip(line, edit next, ["NET"]) and (not is_bracketed or skip(line, edit next, [")"])) {
    at = next
  }
}

// Each of these readers moves `at` only if it finds what it reads.
fn read_unit(line: [Token], edit at: Int) -> Unit? {
  unit = try unit_spelled((try line.get(at)).key)
  at += 1
  _ = skip(line, edit at, ["."])
  unit
}

fn read_quantity(line: [Token], edit at: Int) -> Quantity? {
  read_fraction(line, edit at)
    else read_pounds_and_ounces(line, edit at)
    else read_plain_quantity(line, edit at)
}

// The weight comes last in "1.50/lb x 2.00 lb".
fn read_weight_after(line: [Token], edit at: Int, rate: Rate) -> Quantity? {
  var next = at
  if rate.per.unit == :piece or not skip(line, edit next, ["X", "×", "*"]) { return none }
  weight = try read_quantity(line, edit next)
  if weight.unit == :piece { return none }
  at = next
  weight
}

// As in "1/2 lb" and "1 1/2 lb". With no unit, "2/5" is an offer or a date.
fn read_fraction(line: [Token], edit at: Int) -> Quantity? {
  first = try small_number_at(line, at)
  (whole, top_at) = if line.get(at + 1)?.key == "/" { (0, at) } else { (first, at + 1) }

  // The 8 of "V8 1/2 GAL" is part of the name.
  before = line.get(at - 1)
  if top_at > at and line[at].gap == 0 and before?.shape == :word and before?.key != "X" {
    return none
  }

  top = try small_number_at(line, top_at)
  bottom = try small_number_at(line, top_at + 2)
  if line[top_at + 1].key != "/" or not 0 < top < bottom <= Unit.pound.parts { return none }
  var next = top_at + 3
  unit = try read_unit(line, edit next)
  if unit == :piece { return none }
  at = next
  Quantity { count: Count(whole * bottom + top).div(bottom, :half_up), unit }
}

// "1 lb 8 oz" is 24 ounces.
fn read_pounds_and_ounces(line: [Token], edit at: Int) -> Quantity? {
  pounds = try small_number_at(line, at)
  var next = at + 1
  if read_unit(line, edit next) != :pound { return none }
  rest = try read_plain_quantity(line, edit next)
  if rest.unit != :ounce or rest.count >= Count(Unit.pound.parts) { return none }
  at = next
  Quantity { count: Count(pounds * Unit.pound.parts) + rest.count, unit: :ounce }
}

// A whole number of one or two digits.
pub fn small_number_at(line: [Token], at: Int) -> Int? {
  digits = try line.get(at)?.text
  if digits.size <= 2 { digits.parse_digits(10) } else { none }
}

fn read_plain_quantity(line: [Token], edit at: Int) -> Quantity? {
  figure = try line.get(at)?.figure
  if figure.currency is not none { return none }
  count = try SmallCount.of(Count.units(figure.value.units))
  at += 1
  Quantity { count, unit: read_unit(line, edit at) else :piece }
}

fn unit_price_at(line: [Token], at: Int) -> Money? {
  figure = try line.get(at)?.figure
  following = line.get(at + 1)
  if following?.key == "%" or (figure.places < 2 and figure.currency is none) { return none }
  if following is some(unit) and ends_pack_size(unit) { none } else { figure.value }
}

// The second number of "12 x 0.33L" is a size. That of "12 x 0.33LTR" is a unit price, which
// README.md gives as a limit.
fn ends_pack_size(unit: Token) -> Bool {
  unit.gap == 0 and unit_named(unit.key)?.is_for_packs == true and unit.key != "LTR"
}

// Returns the rate, and the position of its price.
fn read_rate(line: [Token], edit at: Int) -> (Rate, Int)? {
  // The quantity comes first in "2 for 5.00" and "1 lb / 0.58".
  var next = at
  if read_quantity(line, edit next) is some(per)
      and (per.unit != :piece or line[at].text.size <= 2)
      and skip(line, edit next, ["/", "FOR"])
      and unit_price_at(line, next) is some(price) {
    at = next + 1
    return (Rate { price, per }, next)
  }

  var price_at = at
  if (line.get(at + 1)?.gap else 0) <= 1 { skip_currency_code(line, edit price_at) }
  price = try unit_price_at(line, price_at)
  at = price_at + 1
  skip_currency_code(line, edit at)
  (Rate { price, per: read_per(line, edit at) else Quantity { count: 1 } }, price_at)
}

fn read_per(line: [Token], edit at: Int) -> Quantity? {
  var next = at
  if not skip(line, edit next, ["/", "PER"]) {
    // A lone letter is a tax flag, and "POUND" may begin a name.
    word = try line.get(at)
    if flags.is_unit_letter(word) or is_long_unit(word) { return none }
    return Quantity { count: 1, unit: try read_unit(line, edit at) }
  }

  per = read_quantity(line, edit next)
    else Quantity { count: 1, unit: try read_unit(line, edit next) }
  at = next
  per
}
