// Puts the ledger into short sentences: the purchases, then the sums, and last whatever is wrong.
import ./amounts { Amount }
import ./items
import ./layout { Layout, Row }
import ./ledger { Doubt, Entry, Finding, Ledger, Part }
import ./levies { Excess }
import ./lines { Line }
import ./measures { Measure }
import ./money { Money }
import ./plan { LooseMeasure, Plan, Purchase, count_with, percent_off }
import ./receipts { Receipt }
import ./repeats { Bundle }
import ./rules
import ./wording

const all_is_well = "Everything adds up."

data Speaker {
  receipt: read Receipt,
  layout: read Layout,
  plan: read Plan,
  ledger: Ledger,
  uncertain: Map<Size, List<Entry>>,  // The uncertain discounts that each purchase may have.
  voids: Map<Size, List<Entry>>,
}

pub fn say(receipt: Receipt, layout: Layout, plan: Plan) -> List<Text> {
  // The shopper is told that everything adds up just when it does. That goes by the purchases as
  // they were printed, so joining repeats can't change it.
  claim (result.last() == all_is_well)
    == (not receipt.amounts.is_empty()
      and rules.adds_up(plan.entries)
      and rules.are_products_right(plan.purchases, plan.entries)
      and rules.are_levies_fair(plan.levies, plan.entries, rules.bought(plan.purchases))
      and rules.is_count_right(plan.printed_count, plan.purchases)
      and plan.loose_measures.is_empty()
      and receipt.unreadable.is_empty()
      and plan.doubtful_totals.is_empty())

  if receipt.amounts.is_empty() and receipt.unreadable.is_empty() {
    return ["No prices were found in this text."]
  }

  books = plan.ledger()
  speaker = Speaker {
    receipt,
    layout,
    plan,
    uncertain: uncertain_by_purchase(books),
    voids: voids_by_purchase(books),
    ledger: books,
  }

  in_order = repeats.join(plan.purchases).sorted_by(bundle => plan.purchases[bundle[0]].row)
  var sentences: List<Text> = [overview(plan, in_order)]
  for bundle in in_order { sentences.push(speaker.purchase(bundle)) }
  sentences.append(speaker.ledger.others.filter_map(entry => speaker.adjustment(entry)))
  problems = speaker.problems()
  if problems.is_empty() { return sentences + [all_is_well] }
  sentences + ["{problems.size.with_noun("thing", "things")} to check."] + problems
}

fn overview(plan: Plan, spoken: [Bundle]) -> Text {
  purchases = spoken.count(bundle => plan.purchases[bundle[0]].status == :bought)
  item_count = items.count(plan.purchases)
  voids = plan.entries.count(entry => entry.role is :void(_, _))
  returns = count_with(plan.purchases, :returned)
  var parts: List<Text> = [purchases.with_noun("purchase", "purchases")]
  if item_count != purchases { parts.push(item_count.with_noun("item", "items")) }
  if voids > 0 { parts.push(voids.with_noun("void", "voids")) }
  if returns > 0 { parts.push(returns.with_noun("return", "returns")) }
  "{parts.join(", ")}."
}

fn uncertain_by_purchase(books: Ledger) -> Map<Size, List<Entry>> {
  var uncertain = Map<Size, List<Entry>>()
  for entry in books.others {
    if entry.role is :uncertain_discount(doubt) {
      for at in doubt.candidates { uncertain.get_or_insert(at, []).push(entry) }
    }
  }

  uncertain
}

fn voids_by_purchase(books: Ledger) -> Map<Size, List<Entry>> {
  var voids = Map<Size, List<Entry>>()
  for entry in books.others {
    if entry.role is :void(at, _) { voids.get_or_insert(at, []).push(entry) }
  }

  voids
}

fn Speaker.money(self, value: Money) -> Text { @receipt.currency.say(value) }

fn Speaker.row_of(self, amount: Amount) -> read Row {
  @layout.rows[@layout.rows.partition_point(row => row.line.number < amount.line)]
}

fn Speaker.number(self, line: Int) -> Int { @receipt.printed_numbers[line - 1] }

fn Speaker.quote(self, line: Int) -> Text { "\"{@receipt.quotes[line - 1]}\"" }

fn Speaker.name_of(self, purchase: Purchase) -> Text {
  if purchase.name.is_empty() {
    "Unnamed item on line {@number(purchase.price.line)}"
  } else {
    purchase.name
  }
}

fn Speaker.label_of(self, line: Line) -> Text {
  if line.has_name() { line.name } else { "Line {@number(line.number)}" }
}

fn listed(parts: [Text], conjunction: Str) -> Text {
  last = parts.last() else return ""
  if parts.size == 1 { last } else { "{parts[..parts.size - 1].join(", ")} {conjunction} {last}" }
}

// An uncertain discount may be listed for several purchases, but is only one entry.
fn in_printed_order(entries: [Entry]) -> List<Entry> {
  var sorted = entries.sorted_by(entry => entry.amount.id)
  sorted.dedup_by(entry => entry.amount.id)
  sorted
}

// Repeats have no count, measure or voids of their own, so the first one stands for them all.
fn Speaker.purchase(self, bundle: Bundle) -> Text {
  first = bundle[0]
  purchase = @plan.purchases[first]
  if purchase.status == :voided { return @voided(purchase, @voids[first]) }
  entries = in_printed_order(bundle.flat_map(at => @ledger.purchases[at]))
  cost = ledger.cost(entries) + (@voids.get(first).map(voids => ledger.cost(voids)) else 0)
  is_return = purchase.status == :returned
  var clauses: List<Text> = [if is_return { "{@money(-cost)} back" } else { @money(cost) }]
  if bundle.size > 1 {
    clauses.push("for {bundle.size} at {@money(purchase.price.value)} each")
  }

  if purchase.count is some(count) and count > 1 { clauses.push("for {count}") }
  if purchase.measure_left() is some(measure) { clauses.push(@measure_clause(measure)) }
  if purchase.pieces_voided > 0 {
    clauses.push("after {purchase.pieces_voided.with_noun("was", "were")} voided")
  }

  deposits = entries.filter(entry => entry.role is :part(_, :deposit))
  if not deposits.is_empty() {
    clauses.push("including a deposit of {@money(ledger.cost(deposits))}")
  }

  if @discounts(entries, :discount) is some(words) { clauses.push("after {words}") }
  if @discounts(entries, :saving) is some(words) {
    clauses.push("with {words} already in the price")
  }

  if @regular_clause(bundle) is some(clause) { clauses.push(clause) }
  uncertain = in_printed_order(bundle.flat_map(at => @uncertain.get(at) else []))
  if not uncertain.is_empty() { clauses.push(@uncertain_clause(cost, uncertain)) }
  "{if is_return { "Returned, " } else { "" }}{@name_of(purchase)}: {clauses.join(", ")}."
}

fn Speaker.voided(self, purchase: Purchase, voids: [Entry]) -> Text {
  several = if voids.size > 1 { ", in {voids.size.with_commas()} voids" } else { "" }
  "Voided, {@name_of(purchase)}: {@money(-ledger.cost(voids))}, not charged{several}."
}

fn Speaker.regular_clause(self, bundle: Bundle) -> Text? {
  prices = bundle.filter_map(at => @plan.purchases[at].regular_price)
  if prices.is_empty() { return none }
  share = if prices.size < bundle.size { " for {prices.size} of them" } else { "" }
  "regularly {@money(prices.sum())}{share}"
}

fn Speaker.discounts(self, entries: [Entry], wanted: Part) -> Text? {
  phrases = entries
    .filter(entry => entry.role is :part(_, part) and part == wanted)
    .map(entry => @discount(entry.amount))
  if phrases.is_empty() { none } else { listed(phrases, "and") }
}

fn Speaker.discount(self, amount: Amount) -> Text {
  row = @row_of(amount)
  noun = match row.topic {
    :coupon | :saving | :cancellation | :refund => row.topic.name
    else => "discount"
  }

  owners: List<Size> = match @plan.entries[amount.id].role {
    :part(owner, _) => [owner]
    :uncertain_discount(doubt) => doubt.candidates
    else => []
  }

  // "2% OFF" beside 2% milk has a percentage of its own, as it doesn't name the milk.
  named = owners.filter(
    at => @plan.purchases[at].words.any(
      word => wording.is_distinctive(word) and wording.says(row.line, word)
    )
  )
  share = percent_off(row.line, @plan.purchases, named)
      .map(percent => "{percent.text().without_trailing_zeros()} percent ")
    else ""
  article = if ["8", "11 ", "18 "].any(start => share.starts_with(start)) { "an" } else { "a" }
  "{article} {share}{noun} of {@money(amount.value.abs())}{@marking(row.line)}"
}

// A discount's other amounts are explained by reading its line out.
fn Speaker.marking(self, line: Line) -> Text {
  quoted = line.side_amounts().filter(amount => @plan.entries[amount.id].role == :quoted)
  numbers = Set.of(quoted.map(amount => amount.line)).keys()
  if numbers.is_empty() {
    ""
  } else {
    " marked {listed(numbers.map(number => @quote(number)), "and")}"
  }
}

fn Speaker.uncertain_clause(self, cost: Money, discounts: [Entry]) -> Text {
  [entry] = discounts else return "with {discounts.size} uncertain discounts"
  size = entry.amount.value.abs()
  may_come_off = entry.role is :uncertain_discount(doubt)
    and (doubt.is_counted
      or doubt.reasons.any(reason => reason is :maybe_in_price | :not_taken_off))
  if may_come_off and size <= cost {
    "or {@money(cost - size)} if an uncertain discount applies"
  } else {
    "with an uncertain discount"
  }
}

fn Speaker.uncertain_discount(self, amount: Amount, doubt: Doubt) -> Text {
  claim result.starts_with("Uncertain: ")

  names = @either(doubt.candidates)
  is_owner_unknown =
    doubt.reasons.any(reason => reason is :owner_unknown | :larger_than_price | :percent_misses)
  owner = match doubt.candidates.size {
    0 => if doubt.reasons.has(:owner_unknown) {
      "may belong to one of several purchases"
    } else {
      "is for the order"
    }
    1 => if is_owner_unknown {
      "may belong to {names} or to the rest of the order"
    } else {
      "is for {names}"
    }
    else => "may belong to {names}"
  }

  var sentences = List<Text>()
  for reason in doubt.reasons {
    match reason {
      :owner_unknown => {}
      :larger_than_price => sentences.push("It's more than the item costs.")
      :percent_misses => sentences.push("Its percentage doesn't match.")
      :maybe_in_price => sentences.push("It may already be in the price.")
      :not_taken_off =>
        sentences.push("It wasn't taken off, unless the price already allows for it.")
    }
  }

  if not doubt.reasons.has(:not_taken_off) {
    sentences.push(match (doubt.is_counted, doubt.reasons.has(:maybe_in_price)) {
      (true, false) => "It's taken off the total."
      (false, false) => "It's already in the price."
      (true, true) => "These sums take it off."
      (false, true) => "These sums leave it out."
    })
  }

  "Uncertain: {@discount(amount)} on line {@number(amount.line)} {owner}. {sentences.join(" ")}"
}

fn Speaker.measure_clause(self, measure: Measure) -> Text {
  words = measure.say(@receipt.currency)
  if measure.quantity is none { words } else { "for {words}" }
}

fn Speaker.either(self, purchases: [Size]) -> Text {
  choices = purchases.map(at => @plan.purchases[at])
  names = choices.map(purchase => {
    is_shared =
      not purchase.name.is_empty() and choices.count(other => other.name == purchase.name) > 1
    if is_shared {
      "{purchase.name} on line {@number(purchase.price.line)}"
    } else {
      @name_of(purchase)
    }
  })

  listed(names, "or")
}

// The sentence for an amount that isn't part of a purchase, unless it's a void, a problem or a
// restatement.
fn Speaker.adjustment(self, entry: Entry) -> Text? {
  row = @row_of(entry.amount)
  line = row.line
  name = @label_of(line)
  amount = @money(entry.amount.value)
  size = @money(entry.amount.value.abs())
  match entry.role {
    :tax | :charge | :late_charge =>
      "{name}: {amount}{if row.topic is :tax | :fee { "" } else { " added" }}."
    :order_discount => "{name}{@marking(line)}: {size} off the order."
    :included_tax => "{name}: {amount}, already included."
    :savings_total => "{name}: {size}, already counted."
    :subtotal =>
      "Subtotal{if @has_discount_after(line) { " before later discounts" } else { "" }}: {amount}."
    :subtotal_before_discounts => "Subtotal before discounts: {amount}."
    :total => "Total: {amount}."
    :payment => "{if @layout.is_refund() { "Refund" } else { "Payment" }}, {name}: {size}."
    :restated_payment => "Line {@number(line.number)} repeats the payment of {size}."
    :change => "{name}: {size}."
    :part(_, _) | :void(_, _) | :stray_void => none
    :uncertain_discount(_) | :uncertain_rate | :restatement(_) | :quoted | :unexplained => none
  }
}

// If so, the costs that were just spoken come to less than the subtotal.
fn Speaker.has_discount_after(self, line: Line) -> Bool {
  @plan.entries.any(entry => entry.role is :part(_, :discount) and entry.amount.line > line.number)
}

fn Speaker.problems(self) -> List<Text> {
  // With no problems, the shopper is told that everything adds up.
  claim result.is_empty()
    == (rules.adds_up(@ledger.entries)
      and rules.are_products_right(@plan.purchases, @ledger.entries)
      and rules.are_levies_fair(@plan.levies, @ledger.entries, rules.bought(@plan.purchases))
      and rules.is_count_right(@plan.printed_count, @plan.purchases)
      and @plan.loose_measures.is_empty()
      and @receipt.unreadable.is_empty()
      and @plan.doubtful_totals.is_empty())

  claim not result.has(all_is_well)

  // An uncertain discount is spoken as uncertain.
  claim every entry in @ledger.entries {
    if entry.role is :uncertain_discount(doubt) {
      result.has(@uncertain_discount(entry.amount, doubt))
    }
  }

  findings = @ledger.findings()
  is_total_wrong = findings.any(finding => finding is :no_total | :total_differs(_))
  prove every entry in @ledger.entries {
    if entry.role is :uncertain_discount(doubt) { findings.has(:uncertain(entry.amount, doubt)) }
  }

  findings.filter_map(finding => @problem(finding, findings))
    + (if is_total_wrong { @damaged_lines() } else { [] })
    + @wrong_products()
    + levies.excesses(@plan.levies, @ledger, count_with(@plan.purchases, :bought))
      .map(excess => @excess(excess))
    + @plan.loose_measures.map(loose => @loose_measure(loose))
    + @unexplained_lines(findings)
    + @unexplained_figures()
    + @wrong_count()
}

fn Speaker.wrong_count(self) -> List<Text> {
  claim result.is_empty() == rules.is_count_right(@plan.printed_count, @plan.purchases)
  claim not result.has(all_is_well)

  printed = @plan.printed_count else return []
  has_return = @plan.purchases.any(purchase => purchase.status == :returned)
  if has_return or items.fits(printed, @plan.purchases) { return [] }
  counted = printed.number.with_noun("item", "items")
  found = items.count(@plan.purchases).with_commas()
  ["The receipt counts {counted}, but its lines come to {found}."]
}

fn Speaker.unexplained_figures(self) -> List<Text> {
  claim result.is_empty() == (@receipt.unreadable.is_empty() and @plan.doubtful_totals.is_empty())
  claim not result.has(all_is_well)

  var numbers = (@receipt.unreadable + @plan.doubtful_totals).sorted()
  numbers.dedup()
  numbers.map(line => @unexplained("a figure", line))
}

// Returns none for a finding that shares its sentence with another.
fn Speaker.problem(self, finding: Finding, findings: [Finding]) -> Text? {
  claim result != all_is_well
  claim if finding is :uncertain(amount, doubt) { result == @uncertain_discount(amount, doubt) }

  match finding {
    :no_total => "No total was found. The lines add up to {@money(@ledger.bill())}."
    :subtotal_differs(by) => {
      // A mistake in the subtotal usually carries down to the total, and is one problem.
      subject = if findings.has(:total_differs(by)) {
        "The subtotal and the total are each"
      } else {
        "The subtotal is"
      }

      "{subject} {@more_or_less(by)} than the lines above add up to."
    }
    :total_differs(by) => if findings.has(:subtotal_differs(by)) {
      none
    } else {
      "The total is {@more_or_less(by)} than the lines above add up to."
    }
    :payment_differs(by) => "After any change, the payments are {@more_or_less(by)} than the total."
    :uncertain(amount, doubt) => @uncertain_discount(amount, doubt)
    :stray_void(amount) => "Uncertain: a void of {@money(amount.value.abs())} "
      + "on line {@number(amount.line)} matches no purchase. It's taken off the total."
    :unexplained(_) => none
  }
}

fn Speaker.unexplained_lines(self, findings: [Finding]) -> List<Text> {
  claim result.is_empty() == not findings.any(finding => finding is :unexplained(_))
  claim not result.has(all_is_well)

  var by_line = Map<Int, List<Text>>()
  for at, finding in findings {
    invariant by_line.is_empty() == not findings[..at].any(each => each is :unexplained(_))

    if finding is :unexplained(Entry { amount, .. }) {
      by_line.get_or_insert(amount.line, []).push(amount.currency.say(amount.value))
    }
  }

  by_line.map((line, amounts) => @unexplained(listed(amounts, "and"), line))
}

fn Speaker.unexplained(self, what: Str, line: Int) -> Text {
  "Unexplained: {what} on line {@number(line)}, which reads {@quote(line)}."
}

fn Speaker.damaged_lines(self) -> List<Text> {
  @layout.rows.first_items(@layout.summary_end)
    .filter(row => row.line.is_only_text() and row.line.has_fraction)
    .map(
      row => "Line {@number(row.line.number)} may have a damaged price. "
        + "It reads {@quote(row.line.number)}."
    )
}

fn Speaker.wrong_products(self) -> List<Text> {
  // Each wrong multiplication gets its sentence, and there's none if all are right.
  claim every at, purchase in @plan.purchases {
    if purchase.measure is some(measure)
        and rules.is_miscalculated(measure, rules.parts(@ledger.entries, at)) {
      result.has(@wrong_product(purchase, measure))
    }
  }

  claim result.is_empty() == rules.are_products_right(@plan.purchases, @ledger.entries)
  claim not result.has(all_is_well)

  var problems = List<Text>()
  for at, purchase in @plan.purchases {
    if purchase.measure is some(measure)
        and ledger.is_miscalculated(measure, @ledger.purchases[at]) {
      problems.push(@wrong_product(purchase, measure))
    }
  }

  problems
}

fn Speaker.wrong_product(self, purchase: Purchase, measure: Measure) -> Text {
  product = measure.product().map(value => @money(value)) else "far more"
  "{@name_of(purchase)}: {measure.say(@receipt.currency)} comes to {product}, "
    + "but the printed price is {@money(purchase.price.value.abs())}."
}

fn Speaker.excess(self, excess: Excess) -> Text {
  levy = excess.levy
  percent = levy.percent.text().without_trailing_zeros()
  "{@label_of(@layout.rows[levy.row].line)}: "
    + "{percent} percent of {@money(excess.base)} comes to {@money(excess.share())}, "
    + "but the printed amount is {@money(levy.entry.amount.value)}."
}

fn Speaker.loose_measure(self, loose: LooseMeasure) -> Text {
  is_wrong =
    loose.candidates.all(at => loose.measure.fit(@plan.purchases[at].price.value.abs()) == :misses)
  "Uncertain: line {@number(loose.line)}, {@measure_clause(loose.measure)}, "
    + "may belong to {@either(loose.candidates)}."
    + if is_wrong { " No price beside it matches." } else { "" }
}

fn Speaker.more_or_less(self, difference: Money) -> Text {
  "{@money(difference.abs())} {if difference > 0 { "more" } else { "less" }}"
}
