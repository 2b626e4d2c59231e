// Counts what should be in the shopper's bag.
import ./plan { Purchase }

pub fn count(purchases: [Purchase]) -> Int {
  purchases.sum(purchase => if purchase.is_fee_or_deposit { 0 } else { purchase.pieces() })
}
