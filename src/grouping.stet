// Finds the purchases among the rows.
import ./counting { Tally }
import ./layout { Layout }
import ./plan { Plan, Purchase }

pub fn find_purchases(edit plan: Plan, layout: Layout, tally: Tally) {
  for at, row in layout.rows[..layout.items_end] {
    price = row.line.price else continue
    if tally.treatments[at] != :add or row.is_formally(:tax) { continue }
    plan.assign(price, :part(plan.purchases.size, :price))
    plan.purchases.push(Purchase { name: row.line.name, row: at, indent: row.line.indent, price })
  }
}
