// Prints discounts among the items, and one more line below the subtotal that the total leaves out.
// The model uses none of the program's code.
import ./hearing { heard, problems }

// Each takes a dollar off. The regular price mustn't be another item's price plus its saving.
table Offer | cost: Int | rows: Str {
  coupon    | 4         | "TEA 5.00\n  COUPON -1.00"
  promotion | 4         | "TEA 5.00\n  PROMO 1.00-"
  saving    | 4         | "TEA 4.00\n  YOU SAVED 1.00"
  regular   | 7         | "TEA 7.00\n  WAS 8.00"
}

table Label | text: Str       | is_sum: Bool {
  coupon    | "COUPON"        | false
  named     | "TEA COUPON"    | false
  discount  | "DISCOUNT"      | false
  promotion | "PROMO"         | false
  saving    | "MEMBER SAVING" | false
  refund    | "REFUND"        | false
  bare      | "STAFF"         | false
  total     | "COUPON TOTAL"  | true
  saved     | "YOU SAVED"     | true
  savings   | "Savings"       | true
  coupons   | "COUPONS"       | true
  discounts | "DISCOUNTS"     | true
}

type Offers = List<Offer> where 1 <= it.size <= 4

fn items(offers: [Offer]) -> Text { offers.map(offer => offer.rows).join("\n") }

test "a line below the subtotal is only the sum of the discounts if it says so" (
  offers: Offers,
  has_sum_above: Bool,
) {
  label = each(Label.all)
  (off, cost) = ("{offers.size}.00", "{offers.sum(offer => offer.cost)}.00")
  sum = if has_sum_above { "TOTAL SAVINGS {off}" } else { "" }
  said = problems([items(offers), "SUBTOTAL {cost}", sum, "{label.text} -{off}", "TOTAL {cost}"])
  if label.is_sum {
    expect said == []
  } else {
    expect said is [doubt]
      and doubt.starts_with("Uncertain: ")
      and doubt.contains(" on line {2 * offers.size + 3} is for the order. It wasn't taken off")
  }
}

test "any wording may sum them up below the total, or below a subtotal of full prices" {
  line = "{each(Label.all).text} -1.00"
  sums = each("SUBTOTAL 4.00\nTOTAL 4.00\n{line}", "SUBTOTAL 5.00\n{line}\nTOTAL 4.00")
  expect heard([Offer.coupon.rows, sums]).last() == "Everything adds up."
}

test "a saving may restate a coupon that's still to come off the subtotal" {
  expect problems(["TEA 5.00", "SUBTOTAL 5.00", "COUPON -1.00", "YOU SAVE 1.00", "TOTAL 4.00"])
    == []
}
