// Turns a receipt's text into rows of tokens, in the currency and the notation that it uses.
import ./amounts { TooLarge }
import ./money { Currency }
import ./thousands
import ./tokens { Notation, Token }

// The printed lines `first..=last` are read right above a later one, or else at the end.
pub data Move { first: Int, last: Int, above: Int? }

// The rows are in the order that they're read. `printed_numbers` has the line number of each.
pub data Scan { printed_numbers: List<Int>, currency: Currency, rows: List<List<Token>> }

pub fn scan(text: Str, given: Currency?, move: Move?) -> Scan {
  unified = text.replace("\r\n", "\n").replace("\r", "\n")
  in_print = unified.lines()
  printed_numbers = reading_order(in_print.size, move)
  printed = printed_numbers.map(number => in_print[number - 1])
  var rows = split_rows(printed, Notation {})
  currency = given else amounts.usual_currency(rows)

  // Pence don't show what currency a receipt is in, so they're read once that's known.
  notation = Notation {
    has_pence: currency == :pounds and rows.any(row => row.any(tokens.may_mark_pence)),
    has_spaced_thousands: thousands.are_spaced(rows),
  }

  if notation != Notation {} { rows = split_rows(printed, notation) }
  thousands.settle(edit rows)
  Scan { printed_numbers, currency, rows }
}

fn reading_order(count: Size, move: Move?) -> List<Int> {
  numbers = List.filled_by(count, at => at + 1)
  Move { first, last, above } = move else return numbers
  place = above.map(number => number - 1) else count
  numbers[..first - 1] + numbers[last..place] + numbers[first - 1..last] + numbers[place..]
}

fn split_rows(printed: [Str], notation: Notation) -> List<List<Token>> {
  List.filled_by(printed.size, at => tokens.split(printed[at], notation) catch _ {
    fail TooLarge { line: at + 1 }
  })
}
