// Joins the repeats of an item, to be heard as one purchase. This is only for speaking: whatever is
// checked goes by the purchases as they were printed.
import unicode
import ./money { Money }
import ./plan { Purchase }
import ./rules

// The positions of the purchases that share a sentence, in order.
pub type Bundle = List<Size>

type Key = repeat(name: Text, price: Money) | alone(Size)

pub fn join(purchases: [Purchase]) -> List<Bundle> {
  // No purchase, voided purchase or return is lost, or is heard twice.
  claim every at in 0..purchases.size { result.any(bundle => bundle.has(at)) }
  claim every bundle in result {
    bundle.size > 0
      and every i, at in bundle { at < purchases.size and (i == 0 or bundle[i - 1] < at) }
  }

  claim every i, bundle in result {
    every j, other in result {
      every at in bundle { i == j or not other.has(at) }
    }
  }

  // Repeats are always joined, and nothing else is.
  claim every bundle in result {
    every at in bundle {
      every other in 0..purchases.size {
        bundle.has(other) == (other == at or rules.are_repeats(purchases[at], purchases[other]))
      }
    }
  }

  positions: List<Size> = List.filled_by(purchases.size, at => at)
  keys = List.filled_by(purchases.size, at => key(purchases[at], at))

  // Only repeats share a key, so the groups are the bundles.
  prove every a in 0..purchases.size {
    every b in 0..purchases.size {
      (keys[a] == keys[b]) == (a == b or rules.are_repeats(purchases[a], purchases[b]))
    }
  }

  positions.group_by(at => keys[at]).values()
}

fn key(purchase: Purchase, at: Size) -> Key {
  is_plain = purchase.status == :bought
    and not purchase.name.is_empty()
    and purchase.measure is none
    and (purchase.count else 1) == 1
  if is_plain {
    :repeat(unicode.fold_simple(purchase.name), purchase.price.value)
  } else {
    :alone(at)
  }
}
