// Decides whose each discount is. A mention of an item, a percentage that multiplies out and the
// layout all give evidence. Where they give none, or disagree, the discount is left uncertain.
import ./layout { Layout, Row }
import ./ledger { Doubt, Reason }
import ./measures { Count }
import ./mentions { Index, Mention }
import ./money { Money }
import ./neighbors { Habit, Neighbors }
import ./plan { Plan, Purchase, percent_off }
import ./regular { Matches }
import ./treatments { Tally }
import ./voids { Outcome }

type Verdict =
  | shown(Size)     // Its wording or its arithmetic shows whose it is.
  | laid_out(Size)  // Only its place does.
  | whole_order(is_percent_wrong: Bool)
  | unsure(Reason, List<Size>)

// One discount, and what's known about it. `sum_above` is what the lines above it come to.
data Case {
  row: read Row,
  sides: Neighbors,
  mention: Mention?,
  marked_down: List<Size>,  // The neighbors whose regular price it accounts for.
  sum_above: Money,
  subtotal: Money?,
  is_counted: Bool,
  at: Size,
}

pub fn attach(
  edit plan: Plan,
  layout: Layout,
  tally: Tally,
  around: [Neighbors],
  matches: Matches,
  outcome: Outcome,
) {
  index = Index(layout, plan.purchases)
  subtotal = tally.subtotal.map(at => layout.rows[at].line.value())
  var markdowns = Map<Size, Money>()
  var cases = List<Case>(), sum_above: Money = 0
  for at, row in layout.rows[..layout.summary_end] {
    is_among_items = at < layout.items_end
    if is_discount(row, tally, at, is_among_items) {
      mention = index.find(row.line, at, around[at])
      marked_down = around[at].both()
        .filter(owner => matches.get(at) is some(items) and items.has(plan.purchases[owner].row))
      if marked_down is [owner] { markdowns.get_or_insert(owner, 0) += row.line.value().abs() }
      is_counted = tally.treatments[at] == :subtract
      cases.push(Case {
        row,
        sides: around[at],
        mention,
        marked_down,
        sum_above,
        subtotal,
        is_counted,
        at,
      })
    }

    sum_above += treatments.effect(row, tally.treatments[at])
  }

  // Lines that are set in from the items may go one way, and those that are level another.
  var habits = Map.of_pairs([(true, Habit {}), (false, Habit {})])
  for case in cases {
    is_set_in = case.is_set_in(plan.purchases)
    match case.judge(plan.purchases, markdowns, Habit {}) {
      :shown(owner) => habits[is_set_in].learn(case.sides, owner)
      :laid_out(owner) => if case.sides.both().size == 1 {
        habits[is_set_in].learn(case.sides, owner)
      }
      :whole_order(_) | :unsure(_, _) => {}
    }
  }

  for case in cases {
    var verdict = case.judge(plan.purchases, markdowns, habits[case.is_set_in(plan.purchases)])

    // It mustn't change the cost of something that was already voided.
    if verdict is :shown(owner) | :laid_out(owner)
        and case.is_counted
        and outcome.may_have_voided(plan.purchases[owner], case.at) {
      verdict = :unsure(:owner_unknown, [owner])
    }

    record(edit plan, case.row, verdict, case.is_counted, tally.doubts.get(case.at))
  }
}

// What's left out here is a product, a sum of other discounts or an advertisement.
fn is_discount(row: Row, tally: Tally, at: Size, is_among_items: Bool) -> Bool {
  if row.is_reversal() { return false }

  // "STORE CREDIT 10%" reads like a payment, but has a percentage to test.
  if not row.is_reduction() {
    return tally.treatments[at] == :subtract and row.line.percent() is not none
  }

  match tally.treatments[at] {
    :subtract => true
    :add => false
    :skip =>
      is_among_items and row.topic != :savings_total and (row.is_formal or row.line.ends_with_price)
  }
}

// An amount that's out of the price column marks a remark, just as indentation does.
fn Case.is_set_in(self, purchases: [Purchase]) -> Bool {
  @sides.is_indented(@row.line.indent, purchases) or not @row.is_in_column
}

// `markdowns` has how far each purchase's regular price was brought down in all.
fn Case.judge(self, purchases: [Purchase], markdowns: Map<Size, Money>, habit: Habit) -> Verdict {
  if @row.topic is :refund | :savings_total or purchases.is_empty() { return @for_order(purchases) }
  suspects = @mention?.owners else @sides.both()
  stated = @percent(purchases)
  size = @row.line.value().abs()
  if @marked_down is [owner] {
    is_wrong = stated is some(percent)
      and not @bases(purchases[owner], markdowns[owner])
        .any(base => measures.is_percent_of(percent, base, size))
    return if is_wrong { :unsure(:percent_misses, [owner]) } else { :shown(owner) }
  }

  if stated is some(percent) {
    fits = suspects.filter(
      at => [purchases[at].price.value, purchases[at].cost].any(
        base => measures.is_percent_of(percent, base, size)
      )
    )
    if fits is [owner] { return :shown(owner) }
    if not fits.is_empty() { return @choose(fits, purchases, habit) }
    if measures.is_percent_of(percent, @sum_above, size) { return @for_order(purchases) }
    if not suspects.is_empty() { return :unsure(:percent_misses, suspects) }
  }

  mention = @mention else {
    return if suspects.is_empty() {
      @for_order(purchases)
    } else {
      @choose(suspects, purchases, habit)
    }
  }

  [owner] = suspects else return @choose(suspects, purchases, habit)

  // One shared word isn't enough to overrule the indentation.
  if not mention.is_exact
      and @is_set_in(purchases)
      and @favored(purchases, habit) is some(other)
      and other != owner {
    return :unsure(:owner_unknown, [min(owner, other), max(owner, other)])
  }

  :shown(owner)
}

fn Case.percent(self, purchases: [Purchase]) -> Count? {
  percent_off(@row.line, purchases, @mention?.owners else [])
}

// A percentage off the order is one of the subtotal, or of what the lines above come to.
fn Case.for_order(self, purchases: [Purchase]) -> Verdict {
  // The percentage in "RETURN 2% MILK" is the milk's.
  is_returned_item = not @row.is_formal
    and (@row.topic == :refund or (@row.topic == :plain and purchases.is_empty()))
  is_percent_wrong = not is_returned_item
    and @percent(purchases) is some(percent)
    and not [@sum_above, @subtotal else @sum_above].any(
      base => measures.is_share_of(percent, base.abs(), @row.line.value().abs())
    )
  :whole_order(is_percent_wrong)
}

// What a discount beside a regular price may be a percentage of. One that's already in the price
// came off the regular price, or off what the other savings left of it.
fn Case.bases(self, purchase: Purchase, markdown: Money) -> List<Money> {
  price = purchase.price.value
  if @is_counted { return [price, purchase.cost] }
  [price + markdown, price + markdown - purchase.saved, price + @row.line.value().abs()]
}

fn Case.choose(self, suspects: [Size], purchases: [Purchase], habit: Habit) -> Verdict {
  if @favored(purchases, habit) is some(owner) and suspects.has(owner) { return :laid_out(owner) }
  :unsure(:owner_unknown, suspects)
}

// Coupons are often scanned last, so one at the end that isn't tucked under an item could be for
// anything. Even if there's only one purchase, "SHIRT -20.00" could be something that was returned.
fn Case.favored(self, purchases: [Purchase], habit: Habit) -> Size? {
  is_set_in = @is_set_in(purchases)
  is_apart = match (@sides.above, @sides.below) {
    (some(_), some(_)) => false
    (some(_), none) => not is_set_in or @sides.is_above_cut_off
    (none, _) => not is_set_in or @sides.is_below_cut_off
  }

  may_be_return = @row.topic == :plain and not @row.is_formal
  if is_apart and (purchases.size > 1 or may_be_return) { return none }
  @sides.favored(is_set_in, habit)
}

// `sum_doubt` is set if the sums couldn't show whether the discount comes off.
fn record(edit plan: Plan, row: Row, verdict: Verdict, is_counted: Bool, sum_doubt: Reason?) {
  amount = row.line.price else panic("a discount has an amount")
  var reasons = List<Reason>(), candidates = List<Size>()
  match verdict {
    :shown(owner) | :laid_out(owner) => {
      candidates = [owner]
      if is_counted and amount.value.abs() > plan.purchases[owner].cost {
        reasons.push(:larger_than_price)
      }
    }
    :whole_order(is_percent_wrong) => {
      if not is_counted and sum_doubt is none { return }
      if is_percent_wrong { reasons.push(:percent_misses) }
    }
    :unsure(reason, suspects) => {
      candidates = suspects
      reasons.push(reason)
    }
  }

  if sum_doubt is some(reason) { reasons.push(reason) }
  if not reasons.is_empty() {
    plan.assign(amount, :uncertain_discount(Doubt { reasons, candidates, is_counted }))
  } else if candidates is [owner] {
    plan.attach(amount, owner, if is_counted { :discount } else { :saving })
  } else {
    plan.assign(amount, :order_discount)
  }

  for figure in row.line.side_amounts() {
    if not plan.is_used(figure) { plan.assign(figure, :quoted) }
  }
}
