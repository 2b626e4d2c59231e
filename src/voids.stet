// Finds the purchase that each void undoes.
import ./counts
import ./layout { Layout }
import ./money { Money }
import ./plan { Plan, Purchase }
import ./reversals

// How a void may name a purchase: not at all, in full, or by a word of a longer name.
type Naming = unnamed | whole(List<Text>) | word(Text)

data Key { amount: Money, naming: Naming }

// The purchases that a void could still undo, in order, so that none has to search the receipt.
type Index { by_key: Map<Key, List<Size>> = Map() }

pub fn undo(edit plan: Plan, layout: Layout) {
  if not layout.rows.any(row => row.topic == :void) { return }
  var index = Index {}
  for at, purchase in plan.purchases { index.add(at, purchase) }

  for at, row in layout.rows {
    amount = row.line.price else continue
    if row.topic != :void { continue }
    item = reversals.voided_item(row.line)
    title = reversals.title(counts.find(item, plan.has_bare_counts)?.name else item.name)
    if index.find(plan.purchases, at, amount.value.abs(), title) is some(owner) {
      index.remove(owner, plan.purchases[owner])
      plan.undo(amount, owner)
    } else if amount.value < 0 {
      plan.assign(amount, :stray_void)
    }
  }
}

fn keys(purchase: Purchase) -> List<Key> {
  if purchase.status != :bought { return [] }
  title = reversals.title(purchase.name)
  words = reversals.title(purchase.full_name).map(word => Naming.word(word))
  namings = words + [Naming.unnamed, Naming.whole(title)]
  namings.map(naming => Key { amount: purchase.cost, naming })
}

fn Index.add(edit self, owner: Size, purchase: Purchase) {
  for key in keys(purchase) {
    edit owners = @by_key.get_or_insert(key, [])
    owners.insert(owners.partition_point(other => other < owner), owner)
  }
}

fn Index.remove(edit self, owner: Size, purchase: Purchase) {
  for key in keys(purchase) {
    edit owners = @by_key[key]
    _ = owners.remove(owners.partition_point(other => other < owner))
  }
}

fn Index.above(self, purchases: [Purchase], row: Size, key: Key) -> [Size] {
  owners = @by_key.get(key) else return []
  owners[..owners.partition_point(at => purchases[at].row < row)]
}

// "VOID MILK" is for the milk, and only failing that for the oat milk.
fn Index.find(self, purchases: [Purchase], row: Size, amount: Money, title: [Text]) -> Size? {
  naming: Naming = if title.is_empty() { :unnamed } else { :whole(title) }
  if @above(purchases, row, Key { amount, naming }).last() is some(owner) { return owner }
  rarest =
    try title.min_by(word => @above(purchases, row, Key { amount, naming: :word(word) }).size)
  @above(purchases, row, Key { amount, naming: :word(rarest) })
    .last_where(at => Set.of(reversals.title(purchases[at].full_name)).has_all(Set.of(title)))
}
