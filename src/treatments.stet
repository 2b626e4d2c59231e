// Decides which printed prices count toward the bill. A line's sign, wording and column suggest how
// it counts, and the printed subtotal and total test that. No amount is ever altered.
import ./appearances
import ./layout { Layout, Row }
import ./ledger { Reason }
import ./money { Money }
import ./regular { Matches }
import ./voids { Outcome }
import ./wording { Topic }

pub type Treatment = add | subtract | skip

// `doubts` has the reductions whose treatment the sums couldn't settle. Both go by row.
pub data Tally {
  treatments: List<Treatment>,
  doubts: Map<Size, Reason> = Map(),
  subtotal: Size? = none,  // The row that sums up all the items.
  is_subtotal_before_discounts: Bool = false,
}

// A register treats lines that look alike in the same way, so they're tested together.
data Style { topic: Topic, usual: Treatment, is_negative: Bool, is_in_column: Bool, has_name: Bool }

// Another way to count some rows. It's lone if it sets one row apart from those that look like it.
data Revision { changes: List<(Size, Treatment)>, difference: Money, is_lone: Bool = false }

// `options` has the ways that each row could count, with the likeliest first.
data Question { rows: [Row], options: List<List<Treatment>>, matches: read Matches }

pub fn effect(row: Row, treatment: Treatment) -> Money {
  match treatment {
    :add => row.line.value()
    :subtract => -row.line.value().abs()
    :skip => 0
  }
}

// How each row counts by its wording and its place alone.
pub fn guess(layout: Layout, matches: Matches) -> Tally { ask(layout, matches, Outcome {}).usual() }

fn ask(layout: Layout, matches: Matches, outcome: Outcome) -> Question {
  Question { rows: layout.rows, options: appearances.options(layout, matches, outcome), matches }
}

fn Question.usual(self) -> Tally { Tally { treatments: @options.map(each => each[0]) } }

pub fn decide(layout: Layout, matches: Matches, outcome: Outcome = Outcome {}) -> Tally {
  question = ask(layout, matches, outcome)
  var usual = question.usual()
  end = layout.summary_end
  total = layout.total.map(at => layout.rows[at].line.value())
  var as_whole = copy usual
  whole = question.settle(edit as_whole, 0, end, total)
  subtotal_at = question.whole_subtotal(layout, as_whole) else return as_whole
  usual.subtotal = subtotal_at
  as_whole.subtotal = subtotal_at
  subtotal = layout.rows[subtotal_at].line.value()

  // Some stores add up the full prices first, and take the discounts off further down.
  var gross = Tally { ..usual, is_subtotal_before_discounts: true }
  var reversed = -outcome.discounts
  for at, row in layout.rows[..subtotal_at] {
    if row.is_reversal() { reversed += effect(row, usual.treatments[at]) }
  }

  full_prices = question.sum(usual, 0, subtotal_at, treatment => treatment == :add) + reversed
  discounts = question.sum(usual, 0, subtotal_at, treatment => treatment == :subtract) - reversed
  if discounts != 0 and full_prices == subtotal {
    rest = total.map(sum => sum - subtotal - discounts)
    if question.settle(edit gross, subtotal_at, end, rest).is_explained { return gross }
  }

  var in_stages = copy usual
  first_stage = question.settle(edit in_stages, 0, subtotal_at, subtotal)
  _ = question.settle(edit in_stages, subtotal_at, end, total.map(sum => sum - subtotal))
  if whole.is_explained and not first_stage.is_explained { as_whole } else { in_stages }
}

// The first subtotal below the items may be the last department's, and then it's the next one.
fn Question.whole_subtotal(self, layout: Layout, tally: Tally) -> Size? {
  first = try layout.subtotal
  above = @rows[..first].find_last_where(row => row.is_formally(:subtotal)) else return first
  value = @rows[first].line.value()
  if value != @sum(tally, above, first, _ => true) or value == @sum(tally, 0, first, _ => true) {
    return first
  }

  first + 1 + try @rows[first + 1..layout.summary_end].find_where(row => row.is_formally(:subtotal))
}

fn Question.sum(
  self,
  tally: Tally,
  from: Size,
  to: Size,
  is_wanted: fn(Treatment) -> Bool,
) -> Money {
  var sum: Money = 0
  for at in from..to {
    if is_wanted(tally.treatments[at]) { sum += effect(@rows[at], tally.treatments[at]) }
  }

  sum
}

// What came of testing some rows against a printed sum.
table Settlement  | is_explained: Bool {
  met             | true
  forgot_reversal | true  // The sum is off by just a void or a return, and that's reported.
  missed          | false
}

// Tests the rows `from..to` against what they should come to. They're revised only if exactly one
// revision fits, since a choice between two would be a guess.
fn Question.settle(self, edit tally: Tally, from: Size, to: Size, target: Money?) -> Settlement {
  gap = target.map(sum => sum - @sum(tally, from, to, _ => true))
  if gap == 0 { return :met }
  fitting = gap.map(difference => @revisions_by(difference, from, to)) else []

  // A void or a return always comes off, so a sum that lacks one is wrong, and blames no discount.
  if fitting.any(revision => revision.changes.all(change => @rows[change.0].is_reversal())) {
    return :forgot_reversal
  }

  if fitting is [revision] {
    @revise(edit tally, revision)
    return :met
  }

  @doubt_reductions(edit tally, from, to, fitting)
  :missed
}

fn Question.revise(self, edit tally: Tally, revision: Revision) {
  for (at, treatment) in revision.changes {
    tally.treatments[at] = treatment
    if doubt_after(@rows[at], treatment, revision.is_lone) is some(reason) {
      tally.doubts[at] = reason
    }
  }
}

// With no sum to show how they count, only the clear reductions that no rival revision would change
// are certain.
fn Question.doubt_reductions(self, edit tally: Tally, from: Size, to: Size, rivals: [Revision]) {
  disputed = Set.of(rivals.flat_map(revision => revision.changes.map(change => change.0)))
  for at in from..to {
    row = @rows[at]
    is_clear = row.is_plain_deduction() or @matches.has(at)
    if row.is_reduction() and row.line.value() != 0 and (disputed.has(at) or not is_clear) {
      tally.doubts[at] = :maybe_in_price
    }
  }
}

// A coupon that the sums leave out may be one that the store forgot, so the shopper has to hear it.
fn doubt_after(row: Row, treatment: Treatment, is_lone: Bool) -> Reason? {
  if not row.is_reduction() { return none }
  match treatment {
    :skip => if is_lone or row.topic is not :saving | :savings_total {
      :not_taken_off
    } else {
      none
    }
    :subtract => if is_lone { :maybe_in_price } else { none }
    :add => none
  }
}

// Tries each style and each single row, and failing that, each pair of styles. A wider search would
// find some mixture to fit almost any gap, and so hide a real mistake. A style may count the other
// way, or its rows may be products, as "PROMO MUG" is.
fn Question.revisions_by(self, gap: Money, from: Size, to: Size) -> List<Revision> {
  var styles = Map<Style, List<Size>>()
  for at in from..to {
    if @options[at].size > 1 and @rows[at].line.value() != 0 {
      styles.get_or_insert(@style(at), []).push(at)
    }
  }

  first_item = @rows.first_where(row => row.may_be_item())
  var by_style = List<List<Revision>>(), singles = List<Revision>()
  for _, members in styles {
    var ways: List<Revision> = [@revision(members.map(at => (at, @options[at][1])))]
    products = members.filter(
      at => @options[at].get(2) == :add and stands_like_an_item(@rows[at], first_item)
    )
    if not products.is_empty() {
      ways.push(@revision(products.map(at => (at, Treatment.add))))
    }

    by_style.push(ways)
    for at in members {
      for treatment in @options[at][1..] {
        single = @revision([(at, treatment)])
        if not ways.any(way => way.changes == single.changes) {
          singles.push(Revision { ..single, is_lone: true })
        }
      }
    }
  }

  var fitting =
    (by_style.flat_map(ways => ways) + singles).filter(revision => revision.difference == gap)
  if not fitting.is_empty() { return fitting }
  for at, ways in by_style {
    later = by_style[at + 1..].flat_map(others => others)
    for first in ways {
      for second in later {
        if first.difference + second.difference == gap {
          fitting.push(@revision(first.changes + second.changes))
        }
      }
    }
  }

  fitting
}

fn stands_like_an_item(row: Row, item: read Row?) -> Bool {
  row.is_in_column and row.line.indent <= (item?.line.indent else row.line.indent)
}

fn Question.style(self, at: Size) -> Style {
  row = @rows[at]
  is_one_style = row.is_reversal()
  Style {
    topic: row.topic,
    usual: @options[at][0],
    is_negative: is_one_style or row.line.value() < 0,
    is_in_column: is_one_style or row.is_in_column,
    has_name: is_one_style or row.line.has_name(),
  }
}

fn Question.revision(self, take changes: List<(Size, Treatment)>) -> Revision {
  difference = changes.sum(
    ((at, treatment)) => effect(@rows[at], treatment) - effect(@rows[at], @options[at][0])
  )
  Revision { changes, difference }
}
