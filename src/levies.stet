// Tests taxes, fees and tips against their percentages. Not everything is taxed, so one can only be
// shown to be too large.
import ./layout { Layout }
import ./ledger { Entry, Ledger }
import ./lines { Line }
import ./measures { Count }
import ./money { Money }
import ./plan { Levy, Plan }
import ./rules
import ./wording

// `base` is everything else that was charged.
pub data Excess { levy: Levy, base: Money }

pub fn find(plan: Plan, layout: Layout) -> List<Levy> {
  var levies = List<Levy>(), seen = Set<(Size, Count)>()
  for at, row in layout.rows {
    [percent] = row.line.percents else continue
    price = row.line.price else continue
    charge = match plan.entries[price.id].role {
      :tax | :included_tax | :charge | :late_charge => price.id
      :part(_, :price) if wording.is_fee(row.line) and not plan.is_voided(price) => price.id
      :restatement(:amount(first)) if row.topic == :tax => first
      else => continue
    }

    if shows_taxed_amount(plan, row.line) or seen.has((charge, percent)) { continue }
    seen.add((charge, percent))
    levies.push(Levy { row: at, percent, entry: plan.entries[charge] })
  }

  levies
}

// Such an amount is tested against the tax, or else it's read out.
fn shows_taxed_amount(plan: Plan, line: Line) -> Bool {
  line.others.any(other => plan.entries[other.id].role is :restatement(:taxed(_, _)) | :unexplained)
}

pub fn excesses(levies: [Levy], books: Ledger, purchase_count: Size) -> List<Excess> {
  claim result.is_empty() == rules.are_levies_fair(levies, books.entries, purchase_count)

  if books.total() is some(total) and total < 0 { return [] }
  charged = ledger.sum_of_charges(books.entries)
  var found = List<Excess>()
  for levy in levies {
    base = charged - levy.entry.charge()
    if exceeds_share(levy, base, purchase_count) { found.push(Excess { levy, base }) }
  }

  found
}

// A store may round the tax up on each purchase.
fn exceeds_share(levy: Levy, base: Money, purchase_count: Size) -> Bool {
  least = i128(levy.entry.amount.value.units) - i128(purchase_count) * money.units_per_cent
  least * Count(100).units > i128(base.units) * levy.percent.units
}

// What the percentage gives, to the nearest cent.
pub fn Excess.share(self) -> Money {
  exact = @base.mul_div(@levy.percent.units, Count(100).units, :down)
  exact?.round(2, :half_up) else panic("the share is less than a printed amount")
}
