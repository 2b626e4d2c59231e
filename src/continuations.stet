// Finds the rows that only finish a line above them: a tax's amount below its label, and a unit
// price below its quantity.
import ./amounts { is_amount }
import ./drafts { Draft }
import ./flags
import ./measures
import ./tokens { Token }
import ./wording

// The row finishes the draft at this position, apart from the flags that it begins with.
pub data Continuation { draft: Size, flag_count: Size = 0 }

// `above` has the drafts of the rows before the one at `at`.
pub fn find(rows: [List<Token>], at: Size, above: [Draft]) -> Continuation? {
  find_tax(rows, at, above) else find_quantity(rows, at, above)
}

// The tax has to show no amount, or only the one that was taxed, and only blank lines and flags may
// come between.
fn find_tax(rows: [List<Token>], at: Size, above: [Draft]) -> Continuation? {
  flag_count = flags.count_at_start(rows[at])
  rest = rows[at][flag_count..]
  if rest.first()?.figure is none { return none }
  tax_at = try rows[..at].find_last_where(row => not row.is_empty() and not flags.is_alone(row))
  draft = try above.find_last_where(each => each.kind != :flag)
  tax = above[draft]
  if tax.line.number != tax_at + 1 or wording.topic(tax.line) != :tax { return none }
  lacks_amount = (tax.amount_count == 0 and wording.is_formal(tax.line))
    or (tax.amount_count == 1 and has_taxed_amount(rows[tax_at]))
  if not lacks_amount or not is_lone_amount(rows[tax_at], rest) { return none }
  Continuation { draft, flag_count }
}

// As in "TAX 7.5% on $4.94" and "TAX $2.18 @ 9.25%".
fn has_taxed_amount(row: [Token]) -> Bool {
  for at in 0..row.size {
    is_before_percent = row[at + 1..] is [sign, number, percent, ..]
      and sign.key == "@"
      and number.shape == :number
      and percent.key == "%"
    if is_amount(row, at) and (row.get(at - 1)?.key == "ON" or is_before_percent) { return true }
  }

  false
}

// Whether `rest` is just an amount with its flags or its currency, when it's read after a tax's
// row. At the start of a line, "0.37 G" would be a weight.
fn is_lone_amount(tax: [Token], rest: [Token]) -> Bool {
  is_amount(on_one_row(tax, rest), tax.size)
    and flags.may_follow_price(rest[1..])
    and not rest[1..].any(token => token.figure is some(figure) and figure.looks_like_money())
    and measures.find_rate(rest) is none
}

// The quantity has to be alone on the row right above.
fn find_quantity(rows: [List<Token>], at: Size, above: [Draft]) -> Continuation? {
  is_its_unit_price = above.last()?.line.number == at
    and measures.is_lone_quantity(rows[at - 1])
    and measures.find_rate(rows[at - 1] + rows[at])?.from == 0
  if is_its_unit_price { Continuation { draft: above.size - 1 } } else { none }
}

pub fn on_one_row(row: [Token], rest: [Token]) -> List<Token> {
  var whole = row + rest
  whole[row.size].gap = max(rest[0].gap, 1)
  whole
}
