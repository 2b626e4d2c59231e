// What has been worked out so far: the purchases, and a role for each printed amount. Every amount
// starts out unexplained, and can be given one role.
import ./amounts { Amount }
import ./ledger { Entry, Ledger, Part, Role }
import ./lines { Line }
import ./measures { Count, Measure, Quantity, SmallCount }
import ./money { Money }

pub type Status = bought | voided | returned

// `row` is the row that has its price. A return is kept as a purchase whose price is below zero.
pub data Purchase {
  status: Status = :bought,
  name: Text,
  row: Size,
  indent: Int,
  words: List<Text>,
  codes: List<Text>,
  percent: Count?,
  price: Amount,
  cost: Money,          // What it comes to so far. The cost that's spoken is the ledger's.
  saved: Money = 0,     // What came off before the price was printed.
  deducted: Money = 0,  // What came off after it.
  regular_price: Money? = none,
  measure: Measure? = none,
  rate: Amount? = none,  // The measure's unit price.
  count: Int? = none,    // One that was printed with its name, unless its measure outranks that.
  full_name: Text,       // Its name with the count still in it.
  pieces_voided: Int = 0,
  is_fee_or_deposit: Bool,
}

pub fn count_with(purchases: [Purchase], status: Status) -> Size {
  purchases.count(purchase => purchase.status == status)
}

pub fn Purchase.pieces(self) -> Int { (@measure?.pieces() else @count else 1) - @pieces_voided }

// The printed unit price, if one piece could be voided and leave some.
pub fn Purchase.price_of_one(self) -> Money? {
  rate = try @measure?.rate
  if @pieces() > 1 and @count is none and rate.per.count == 1 and rate.price < @cost {
    rate.price
  } else {
    none
  }
}

// Its measure, with the count that's left.
pub fn Purchase.measure_left(self) -> Measure? {
  measure = try @measure
  if @pieces_voided == 0 { return measure }
  Measure { ..measure, quantity: Quantity { count: Count(@pieces()) } }
}

// A price for each piece is multiplied by the purchase's count, if it has no quantity of its own.
pub fn Purchase.counted(self, measure: Measure) -> Measure {
  if measure.quantity is not none or not measure.is_priced_by_piece() { return measure }
  Measure { ..measure, quantity: @count_as_quantity() }
}

fn Purchase.count_as_quantity(self) -> Quantity? {
  Quantity { count: try SmallCount.of(Count(try @count)) }
}

pub fn Purchase.set_measure(edit self, measure: Measure) {
  whole = @counted(measure)
  if whole.quantity is not none and @count is some(count) {
    if count > 1 and whole.pieces() != count { @name = @full_name }
    @count = none
  }

  @measure = whole
}

// The percentage that a discount takes off. The one in "2% MILK COUPON" is the milk's, if that's
// among the purchases that it names.
pub fn percent_off(line: Line, purchases: [Purchase], named: [Size]) -> Count? {
  first = try line.percent()
  if named.any(at => purchases[at].percent == first) { line.percents.get(1) } else { first }
}

// A measure that could belong to any of these purchases.
pub data LooseMeasure { line: Int, measure: Measure, candidates: List<Size> }

// A tax, a fee or a tip whose percentage is on this row. If the row only restates a tax, `entry` is
// the first one's.
pub data Levy { row: Size, percent: Count, entry: Entry }

// The receipt's own count of its items. `fees` has the count of each fee and deposit, which it may
// include.
pub data PrintedCount { number: Int, fees: List<Int> }

pub type Plan {
  pub purchases: List<Purchase>,
  pub loose_measures: List<LooseMeasure> = [],
  pub levies: List<Levy> = [],
  pub has_bare_counts: Bool = false,
  pub printed_count: PrintedCount? = none,
  pub doubtful_totals: List<Int> = [],  // The lines where a total may have lost its thousands.
  pub readonly entries: List<Entry>,
}
  // No printed amount is added, dropped or changed, and none is given a second role.
  claim every method {
    @entries.size == old @entries.size and every at, before in old @entries {
      @entries[at].amount == before.amount
        and (before.role == :unexplained or @entries[at] == before)
    }
  }

pub fn Plan.new(amounts: [Amount]) -> Plan {
  claim result.entries == amounts.map(amount => Entry { amount, role: :unexplained })

  Plan { purchases: [], entries: amounts.map(amount => Entry { amount, role: :unexplained }) }
}

pub fn Plan.is_used(self, amount: Amount) -> Bool { @entries[amount.id].role != :unexplained }

// Whether the amount is part of a purchase that was voided.
pub fn Plan.is_voided(self, amount: Amount) -> Bool {
  @entries[amount.id].purchase() is some(owner) and @purchases[owner].status == :voided
}

pub fn Plan.assign(edit self, amount: Amount, take role: Role) {
  require not @is_used(amount)

  claim @entries[amount.id].role == old role

  @entries[amount.id].role = role
}

pub fn Plan.attach(edit self, amount: Amount, owner: Size, part: Part) {
  @assign(amount, :part(owner, part))
  @purchases[owner].cost += @entries[amount.id].effect()
  if part == :regular_price { @purchases[owner].regular_price = amount.value }
  if part == :rate { @purchases[owner].rate = amount }
  if part == :discount { @purchases[owner].deducted += amount.value.abs() }
  if part == :saving { @purchases[owner].saved += amount.value.abs() }
}

// A void undoes one purchase, or one of its count, and only for exactly what was charged.
pub fn Plan.undo(edit self, void: Amount, owner: Size) {
  require @purchases[owner].status == :bought, @purchases[owner].price.line < void.line
  require @purchases[owner].cost == void.value.abs()
    or @purchases[owner].price_of_one() == void.value.abs()

  claim @entries[void.id].role is :void(undone, _) and undone == owner
  claim @purchases.size == old @purchases.size
  claim every at, before in old @purchases { at == owner or @purchases[at] == before }
  claim @purchases[owner].cost == (old @purchases)[owner].cost - void.value.abs()

  // Nothing is still charged for what's said to be voided, and no void takes off more than was.
  claim (@purchases[owner].status == :voided) == (@purchases[owner].cost == 0)
  claim @purchases[owner].cost >= 0

  is_whole = @purchases[owner].cost == void.value.abs()
  @assign(void, :void(owner, if is_whole { @purchases[owner].deducted } else { 0 }))
  edit purchase = @purchases[owner]
  purchase.cost -= void.value.abs()
  if is_whole { purchase.status = :voided } else { purchase.pieces_voided += 1 }
}

pub fn Plan.ledger(self) -> Ledger { Ledger(@entries, @purchases.size) }
