// Counts what should be in the shopper's bag, and tests the receipt's own count against that.
import ./layout { Layout }
import ./plan { Plan, PrintedCount, Purchase, count_with }
import ./rules
import ./tokens { Token }

pub fn count(purchases: [Purchase]) -> Int {
  purchases.sum(purchase => if is_goods(purchase) { purchase.pieces() } else { 0 })
}

fn is_goods(purchase: Purchase) -> Bool {
  purchase.status == :bought and not purchase.is_fee_or_deposit
}

// A line such as "# ITEMS SOLD 8". It's noted as it was printed, since it may later be merged with
// the amount below it.
pub data CountLine { line: Int, number: Int }

// The number in "ITEM 554433" is a code.
pub fn read_printed(row: [Token], line: Int) -> CountLine? {
  if not row.any(token => token.key is "ITEM" | "ITEMS") { return none }
  parts = row.filter(token => token.shape != :symbol)
  if parts is [word, _] and word.key == "ITEM" { return none }
  [number] = parts.filter(token => not may_label_count(token.key)) else return none
  whole = try number.text.replace(",", "").parse_digits(10)
  if number.text.has(',') and number.text != whole.with_commas() { return none }
  CountLine { line, number: whole }
}

fn may_label_count(word: Str) -> Bool {
  word is "ITEM" | "ITEMS" | "TOTAL" | "NUMBER" | "NO" | "OF" | "SOLD" | "COUNT" | "IN"
    | "TRANSACTION"
}

pub fn find_printed(plan: Plan, layout: Layout, candidates: [CountLine]) -> PrintedCount? {
  last_void = layout.rows.last_where(row => row.topic == :void)?.line.number else 0
  last_item = max(plan.purchases.map(purchase => purchase.price.line).max() else 0, last_void)
  found = try candidates.first_where(candidate => candidate.line > last_item)
  PrintedCount { number: found.number, fees: fees_and_deposits(plan, layout) }
}

// A fee below the subtotal is for the whole order, and wasn't rung up.
fn fees_and_deposits(plan: Plan, layout: Layout) -> List<Int> {
  var found = List<Int>()
  for row in layout.rows[..layout.subtotal else layout.summary_end] {
    price = row.line.price else continue
    if plan.is_voided(price) { continue }
    match plan.entries[price.id].role {
      :part(owner, :price) if plan.purchases[owner].is_fee_or_deposit =>
        found.push(plan.purchases[owner].pieces())
      :part(_, :deposit) | :charge if row.topic is :deposit | :fee =>
        found.push(row.line.measure?.pieces() else 1)
      else => {}
    }
  }

  found
}

// Stores count in several ways.
pub fn fits(printed: PrintedCount, purchases: [Purchase]) -> Bool {
  claim result == rules.count_fits(printed, purchases)

  items = count(purchases)
  goods = purchases.count(purchase => is_goods(purchase))
  bought = count_with(purchases, :bought)
  fees = printed.fees
  [items, items + fees.size, items + fees.sum(), goods, goods + fees.size, bought].has(
    printed.number
  )
}
