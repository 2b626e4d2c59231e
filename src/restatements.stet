// Checks the amounts that are filed as restatements. They aren't spoken, so each has to be borne
// out by the rest of the ledger.
import ./ledger { Entry, Ledger }
import ./measures { Count, Measure }
import ./money { Money }
import ./rules

// What an amount is said to restate. Another is given by its position in the receipt's list.
pub type Original =
  | amount(Size)
  | savings_total(Size)        // It may have the other sign.
  | change(Size)               // Or cash back. It may have the other sign too.
  | cost(Size)                 // The final cost of this purchase.
  | sum(Size)                  // Of all the amounts above, or of a department that starts here.
  | taxes                      // Those that were added, and the included ones above.
  | amount_due                 // The total, or what the payments above leave of it.
  | taxed(Count, Size)         // What this tax is that percentage of.
  | unit_price(Measure, Size)  // Of this deposit.

// Every sum that a restatement can be tested against, so that a long receipt is only added up once.
// Each list of sums has, at each position, what the amounts above it come to.
pub type Checker {
  pub readonly entries: [Entry],
  costs: List<Money>,
  bill: List<Money>,
  paid: List<Money>,
  included_tax: List<Money>,
  total: Money?,
  late_charges: Money,
  change: Money,
  added_tax: Money,
  added: Money,
  taken_off: Money,
}
  claim @bill.size == @entries.size
    and @paid.size == @entries.size
    and @included_tax.size == @entries.size
  claim every at, sum in @bill { sum == rules.bill(@entries[..at]) }
  claim every at, sum in @paid { sum == rules.sizes(@entries[..at], :payment) }
  claim every at, sum in @included_tax { sum == rules.values(@entries[..at], :included_tax) }
  claim every at, cost in @costs { cost == rules.bill(rules.parts(@entries, at)) }
  claim @total == rules.total(@entries)
  claim @late_charges == rules.values(@entries, :late_charge)
  claim @change == rules.sizes(@entries, :change)
  claim @added_tax == rules.values(@entries, :tax)
  claim @added == rules.added(@entries) and @taken_off == rules.taken_off(@entries)

pub fn Checker.new(books: Ledger) -> Checker {
  claim result.entries == books.entries

  entries = books.entries
  Checker {
    entries,
    costs: books.purchases.map(parts => ledger.cost(parts)),
    bill: sums_above(entries, entry => entry.effect()),
    paid: sums_above(entries, entry => entry.value_as(:payment).abs()),
    included_tax: sums_above(entries, entry => entry.value_as(:included_tax)),
    total: books.total(),
    late_charges: entries.sum(entry => entry.value_as(:late_charge)),
    change: entries.sum(entry => entry.value_as(:change).abs()),
    added_tax: entries.sum(entry => entry.value_as(:tax)),
    added: entries.sum(entry => entry.addition()),
    taken_off: entries.sum(entry => entry.effect() - entry.addition()),
  }
}

fn sums_above(entries: [Entry], value: fn(Entry) -> Money) -> List<Money> {
  var sums = List<Money>(), sum: Money = 0
  for at, entry in entries {
    invariant sum == entries[..at].sum(value) and sums.size == at
    invariant every above, each in sums { each == entries[..above].sum(value) }

    sums.push(sum)
    sum += value(entry)
  }

  sums
}

pub fn Checker.is_borne_out(self, at: Size, original: Original) -> Bool {
  require at < @entries.size
  claim if result { rules.restates(@entries, at, original) }

  value = @entries[at].amount.value
  match original {
    :amount(other) =>
      @entries[other].role is not :restatement(_) and @entries[other].amount.value == value
    :savings_total(other) =>
      @entries[other].role == :savings_total and @entries[other].amount.value.abs() == value.abs()
    :change(other) =>
      @entries[other].role == :change and @entries[other].amount.value.abs() == value.abs()
    :cost(purchase) => @costs[purchase] == value
    :sum(from) => value == @bill[at] or (from <= at and value == @bill[at] - @bill[from])
    :taxes => value == @added_tax + @included_tax[at]
    :amount_due => @is_amount_due(at, value)
    :taxed(percent, tax) => @was_taxed(value, percent, @entries[tax])
    :unit_price(measure, deposit) => measure.rate?.price == value
      and @entries[deposit].role is :part(_, :deposit)
      and measure.fit(@entries[deposit].amount.value) == :fits
  }
}

fn Checker.is_amount_due(self, at: Size, value: Money) -> Bool {
  total = @total else return false
  due = total + @late_charges

  // On a refund, the money goes the other way.
  (paid, change) = if due < 0 { (-@paid[at], -@change) } else { (@paid[at], @change) }
  is_paid_up = @paid[at] >= due.abs()
  value == total
    or value == due
    or value == due - paid
    or (is_paid_up and value == due - paid + change)
}

// Not every item is taxed, so a taxed amount may be any part of the bill, but no more than all of
// it.
fn Checker.was_taxed(self, value: Money, percent: Count, tax: Entry) -> Bool {
  measures.is_percent_of(percent, value, tax.amount.value)
    and @taken_off - min(tax.effect(), 0) <= value <= @added - max(tax.effect(), 0)
}
