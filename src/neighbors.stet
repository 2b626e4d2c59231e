// What the layout says about whether an extra line goes with the purchase above it or below it.
import ./layout { Layout, Row }
import ./plan { Purchase }

// The nearest purchase on each side of a row. A side is cut off if a blank line, a rule or a
// heading is in the way.
pub data Neighbors {
  above: Size? = none,
  below: Size? = none,
  is_above_cut_off: Bool = false,
  is_below_cut_off: Bool = false,
}

// The sides that this receipt's extra lines have been shown to belong to.
pub data Habit { goes_up: Bool = false, goes_down: Bool = false }

// Returns the neighbors of each row. Nothing reaches across a subtotal.
pub fn find(layout: Layout, purchases: [Purchase]) -> List<Neighbors> {
  var purchase_at = Map<Size, Size>()
  for at, purchase in purchases { purchase_at[purchase.row] = at }

  var found = List.filled(layout.rows.size, Neighbors {})
  var nearest: Size? = none, is_cut_off = false
  for at, row in layout.rows[..layout.items_end] {
    is_cut_off = is_cut_off or row.line.follows_break or is_heading(row, nearest, purchases)
    found[at].above = nearest
    found[at].is_above_cut_off = is_cut_off
    if purchase_at.has(at) or row.is_formally(:subtotal) {
      nearest = purchase_at.get(at)
      is_cut_off = false
    }
  }

  nearest = none
  for at, row in reverse layout.rows[..layout.items_end] {
    found[at].below = nearest
    found[at].is_below_cut_off = is_cut_off
    if purchase_at.has(at) or row.is_formally(:subtotal) {
      nearest = purchase_at.get(at)
      is_cut_off = false
    }

    is_cut_off = is_cut_off or row.line.follows_break or is_heading(row, nearest, purchases)
  }

  found
}

// A heading, such as "PRODUCE", stands out to the left of the items.
fn is_heading(row: Row, item: Size?, purchases: [Purchase]) -> Bool {
  row.line.is_only_text() and item is some(at) and row.line.indent < purchases[at].indent
}

pub fn Neighbors.both(self) -> List<Size> { [@above, @below].filter_map(side => side) }

// Indentation is measured against the purchase above, or at the top, the one below.
pub fn Neighbors.is_indented(self, indent: Int, purchases: [Purchase]) -> Bool {
  (@above else @below) is some(at) and indent > purchases[at].indent
}

// The purchase that the layout points to, or none if it leaves the question open. An indented line
// hangs from the one above, unless this receipt has shown that it does things the other way.
pub fn Neighbors.favored(self, is_indented: Bool, habit: Habit) -> Size? {
  if @above is none or @below is none { return @above else @below }
  if @is_above_cut_off != @is_below_cut_off {
    return if @is_above_cut_off { @below } else { @above }
  }

  if habit.goes_down {
    return if habit.goes_up { none } else { @below }
  }

  if habit.goes_up or is_indented { @above } else { none }
}

pub fn Habit.learn(edit self, neighbors: Neighbors, owner: Size) {
  if neighbors.above == owner { @goes_up = true }
  if neighbors.below == owner { @goes_down = true }
}
