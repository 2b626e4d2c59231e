// Tells which of a row's figures are amounts, and what currency they're in.
import ./attributes
import ./codes
import ./flags
import ./measures
import ./money { Currency, Money, Printed, currency_with_code }
import ./tokens { Token }

// All of a receipt's amounts together stay below this, so that no sum of them can overflow.
const max_sum: Money = 10_000_000_000_000

// `id` is the amount's position in the receipt's list, and `line` is its line number.
pub data Amount { id: Size, line: Int, value: Printed, currency: Currency }

pub type TooLarge { pub line: Int }

pub fn refuse_if_too_large(found: [Amount]) {
  var sum: Money = 0
  for amount in found {
    sum += amount.value.abs()
    if sum > max_sum { fail TooLarge { line: amount.line } }
  }
}

// Percentages and sizes, such as 8.25% and 1.50 LB, only look like amounts.
pub fn is_amount(row: [Token], at: Size) -> Bool {
  figure = row[at].figure else return false
  if figure.currency is not none { return true }
  if figure.places != 2 { return false }
  next = row.get(at + 1) else return true
  if next.key is "%" | "FL" { return false }
  if (measures.unit_named(next.key) else :piece) == :piece { return true }

  is_size = at == 2 and attributes.is_attribute(row)  // As in "Size: 0.75 L".
  not is_size and flags.is_unit_letter_after(row, at)
}

// The currency that most of the amounts show, or failing that, one whose code is printed anywhere.
pub fn usual_currency(rows: [List<Token>]) -> Currency {
  var signs = List<Currency>()
  for row in rows {
    for at in 0..row.size {
      if is_amount(row, at) and currency_at(row, at) is some(sign) { signs.push(sign) }
    }
  }

  if signs.is_empty() {
    return Currency.all.first_where(
      currency => rows.any(row => row.any(token => token.key == currency.code))
    ) else :dollars
  }

  Currency.all.max_by(currency => signs.count(sign => sign == currency))
    else panic("there are currencies")
}

// The currency that a figure's sign shows, or a code right beside it, as in "EUR 3.00" and "3.00
// EUR".
pub fn currency_at(row: [Token], at: Size) -> Currency? {
  if row[at].figure?.currency is some(currency) { return currency }

  // The code in "2.00 USD 1.85 EUR" goes with the figure before it.
  is_led = row[at].gap <= 1 and (row.get(at - 2)?.shape != :number or row[at - 1].gap > 1)
  if is_led and currency_with_code(row.get(at - 1)?.key else "") is some(currency) {
    return currency
  }

  after = try row.get(at + 1)
  if after.gap <= 1 { currency_with_code(after.key) } else { none }
}

// As in "$1.23456", "$1,23,456.00", "$.5", "¥500" and "5 €".
pub fn has_unreadable_amount(row: [Token]) -> Bool {
  for at, token in row {
    if token.shape != :number or is_amount(row, at) { continue }
    start = if token.gap == 0 and row.get(at - 1)?.key is some("." | "-") { at - 1 } else { at }
    follows_sign =
      row[start].gap <= 1 and row.get(start - 1) is some(before) and is_currency_sign(before)

    // In "MILK 554433 $", the sign is for a price on the next line.
    precedes_sign = row.get(at + 1) is some(after)
      and is_currency_sign(after)
      and after.gap <= if codes.is_code(token) { 0 } else { 1 }
    if follows_sign or precedes_sign or has_currency_sign(token) { return true }
  }

  false
}

fn is_currency_sign(token: Token) -> Bool { token.shape == :symbol and has_currency_sign(token) }

fn has_currency_sign(token: Token) -> Bool { token.text.chars.any(tokens.is_currency_char) }
