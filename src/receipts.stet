// Reads a receipt's text into lines, and lists every amount that's printed on it.
import ./amounts { Amount }
import ./continuations { Continuation, on_one_row }
import ./drafts { Draft, Wait }
import ./items { CountLine }
import ./labels
import ./lines { Line }
import ./money { Currency }
import ./reversals
import ./scanning { Move, Scan }
import ./tokens { Token }

// Lines are numbered in the order that they're read. `printed_numbers` has the number to say for
// each.
pub data Receipt {
  printed_numbers: List<Int>,
  currency: Currency,
  amounts: List<Amount>,
  lines: List<Line>,   // Blank lines, rules and tax flags are left out.
  quotes: List<Text>,  // The text of every line, for quoting.
  count_lines: List<CountLine>,
  unreadable: List<Int>,  // The lines where a currency sign has a figure that isn't an amount.
}

// What has been read so far. Each row loses its labels once it's reached.
data Reader {
  currency: Currency,
  rows: List<List<Token>>,
  quotes: List<Text>,
  amounts: List<Amount> = [],
  drafts: List<Draft> = [],
  wait: Wait = Wait(),
  follows_break: Bool = false,
}

pub fn read(text: Str, given: Currency? = none, move: Move? = none) -> Receipt {
  Scan { printed_numbers, currency, rows } = scanning.scan(text, given, move)
  unreadable = unreadable_lines(rows)
  quotes = rows.map(row => tokens.quote(row))
  var reader = Reader { currency, rows, quotes }
  for at in 0..reader.rows.size { reader.read_row(at) }
  amounts.refuse_if_too_large(reader.amounts)

  count_lines = reader.drafts.filter_map(draft => draft.count_line)
  var found = drafts.close_up(take reader.drafts)
  reversals.mark_announced(edit found)
  Receipt {
    printed_numbers,
    currency,
    amounts: take reader.amounts,
    lines: found,
    quotes: take reader.quotes,
    count_lines,
    unreadable,
  }
}

fn unreadable_lines(rows: [List<Token>]) -> List<Int> {
  var numbers = List<Int>()
  for at, row in rows {
    if amounts.has_unreadable_amount(row) { numbers.push(at + 1) }
  }

  numbers
}

fn Reader.read_row(edit self, at: Size) {
  is_blank = @rows[at].is_empty()
  @rows[at] = labels.plain(replace(edit @rows[at], []), @wait.takes_labels)
  if @rows[at].is_empty() and not is_blank { return }  // It only had a flag.
  is_break = @rows[at].all(token => token.shape == :symbol)
  if continuations.find(@rows, at, @drafts) is some(continuation) {
    @read_again(continuation, at)
  } else if not is_break {
    @add(Draft(@rows[at], at + 1, @follows_break, @currency, edit @amounts))
  }

  @follows_break = is_break
}

fn Reader.add(edit self, take draft: Draft) {
  @wait.pass(edit draft, @drafts.size)
  @drafts.push(draft)
}

// Reads a line again, as if the row at `at` had been printed at the end of it. The flags that the
// row begins with are only quoted.
fn Reader.read_again(edit self, continuation: Continuation, at: Size) {
  @drafts.truncate(continuation.draft + 1)  // There are only flags in between.
  half = @drafts.pop() else panic("a continuation has a draft")
  @amounts.truncate(@amounts.size - half.amount_count)
  @wait.take_back(half)

  number = half.line.number
  @quotes[number - 1] = tokens.quote(on_one_row(@rows[number - 1], @rows[at]))
  whole = on_one_row(@rows[number - 1], @rows[at][continuation.flag_count..])
  @add(Draft(whole, number, half.line.follows_break, @currency, edit @amounts))
}
