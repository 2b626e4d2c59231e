// Joins the repeats of an item, to be heard as one purchase. This is only for speaking: whatever is
// checked goes by the purchases as they were printed.
import ./money { Money }
import ./plan { Purchase }

// The positions of the purchases that share a sentence, in order.
pub type Bundle = List<Size>

type Key = repeat(name: Text, price: Money) | alone(Size)

// Every purchase, voided purchase and return is in one bundle.
pub fn find(purchases: [Purchase]) -> List<Bundle> {
  positions: List<Size> = List.filled_by(purchases.size, at => at)
  positions.group_by(at => key(purchases[at], at)).values()
}

fn key(purchase: Purchase, at: Size) -> Key {
  is_plain = purchase.status == :bought
    and not purchase.name.is_empty()
    and purchase.measure is none
    and (purchase.count else 1) == 1
  if is_plain { :repeat(purchase.name, purchase.price.value) } else { :alone(at) }
}
