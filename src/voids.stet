// Finds the purchase that each void undoes.
import ./layout { Layout, Row }
import ./money { Money }
import ./name_counts
import ./plan { Plan, Purchase }
import ./reversals

// How a void may name a purchase: not at all, in full, or by a word of a longer name.
type Naming = unnamed | whole(List<Text>) | word(Text)

// The amount is a purchase's cost, or the unit price of one of its count.
data Key { amount: Money, naming: Naming, is_for_one: Bool }

// The purchases above that a void could still undo, in order, so that none has to search the
// receipt.
type Index { by_key: Map<Key, List<Size>> = Map() }

// What came of the voids: the size of the discounts that went with them, and by amount, the rows of
// those that matched nothing.
pub data Outcome { discounts: Money = 0, unmatched: Map<Money, List<Size>> = Map() }

pub fn outcome(plan: Plan, layout: Layout) -> Outcome {
  var found = Outcome {}
  for at, row in layout.rows {
    amount = row.line.price else continue
    if row.topic != :void { continue }
    match plan.entries[amount.id].role {
      :void(_, discounts) => found.discounts += discounts
      else => found.unmatched.get_or_insert(amount.value.abs(), []).push(at)
    }
  }

  found
}

pub fn Outcome.is_unmatched(self, void: Row, at: Size) -> Bool {
  rows = @unmatched.get(void.line.value().abs()) else return false
  rows.get(rows.partition_point(row => row < at)) == at
}

// Whether a void of the purchase's cost so far stands between it and this row, and matched nothing.
pub fn Outcome.may_have_voided(self, purchase: Purchase, row: Size) -> Bool {
  rows = @unmatched.get(purchase.cost) else return false
  rows.get(rows.partition_point(at => at < purchase.row)) is some(void) and void < row
}

pub fn undo(edit plan: Plan, layout: Layout) {
  if not layout.has_void() { return }
  var index = Index {}
  for at, row in layout.rows {
    amount = row.line.price else continue
    if plan.entries[amount.id].role is :part(owner, :price) {
      index.add(owner, plan.purchases[owner])
    }

    if row.topic != :void { continue }
    item = reversals.voided_item(row.line)
    name =
      reversals.words_to_match(name_counts.find(item, plan.has_bare_counts)?.name else item.name)
    if index.find(plan.purchases, amount.value.abs(), name) is some(owner) {
      index.remove(owner, plan.purchases[owner])
      plan.undo(amount, owner)  // allow(slow-guard): it only looks at the one purchase
      index.add(owner, plan.purchases[owner])
      explain_unit_price(edit plan, layout, at, owner)
    } else if amount.value < 0 {
      plan.assign(amount, :stray_void)
    }
  }
}

// A void may print its purchase's measure again, on its own line or beside it.
fn explain_unit_price(edit plan: Plan, layout: Layout, void_at: Size, owner: Size) {
  first = plan.purchases[owner].rate else return
  for at in [void_at, void_at + 1, void_at - 1] {
    row = layout.rows.get(at) else continue
    if row.line.rate is some(rate)
        and rate.value == first.value
        and not plan.is_used(rate)
        and row.is_measure_of(layout.rows[void_at]) {
      plan.assign(rate, :restatement(:amount(first.id)))
      return
    }
  }
}

fn keys(purchase: Purchase) -> List<Key> {
  if purchase.status != :bought { return [] }
  name = reversals.words_to_match(purchase.name)
  words = reversals.words_to_match(purchase.full_name).map(word => Naming.word(word))
  namings = words + [Naming.unnamed, Naming.whole(name)]
  for_all = namings.map(naming => Key { amount: purchase.cost, naming, is_for_one: false })
  amount = purchase.price_of_one() else return for_all
  for_all + namings.map(naming => Key { amount, naming, is_for_one: true })
}

fn Index.add(edit self, owner: Size, purchase: Purchase) {
  for key in keys(purchase) {
    edit owners = @by_key.get_or_insert(key, [])
    owners.insert(owners.partition_point(other => other < owner), owner)
  }
}

fn Index.remove(edit self, owner: Size, purchase: Purchase) {
  for key in keys(purchase) {
    edit owners = @by_key[key]
    _ = owners.remove(owners.partition_point(other => other < owner))
  }
}

fn Index.owners(self, key: Key) -> [Size] { @by_key.get(key) else return [] }

// "VOID MILK" is for the milk, or one of several, and only failing that for the oat milk.
fn Index.find(self, purchases: [Purchase], amount: Money, name: [Text]) -> Size? {
  naming: Naming = if name.is_empty() { :unnamed } else { :whole(name) }
  all = Key { amount, naming, is_for_one: false }
  one = Key { ..all, is_for_one: true }
  @owners(all).last()
    else @owners(one).last()
    else @find_by_words(purchases, all, name)
    else @find_by_words(purchases, one, name)
}

fn Index.find_by_words(self, purchases: [Purchase], key: Key, words: [Text]) -> Size? {
  rarest = try words.min_by(word => @owners(Key { ..key, naming: :word(word) }).size)
  @owners(Key { ..key, naming: :word(rarest) }).last_where(
    at => Set.of(reversals.words_to_match(purchases[at].full_name)).has_all(Set.of(words))
  )
}
