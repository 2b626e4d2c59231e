// Prints products whose names overlap, and coupons that name them, in any order. Each coupon must
// come off the product that it names. The model uses none of the program's code.
import ./hearing { problems, purchases }

const products: List<Text> = ["GREEN", "BLACK", "WHOLE", "FRESH", "1%", "2%"].flat_map(
  kind => ["TEA", "MILK", "BEANS", "RICE"].map(noun => "{kind} {noun}")
) + ["TV", "OJ", "VITAMIN C", "VITAMIN D"]

// The # stands for the product.
table Wording | text: Str {
  after       | "# COUPON"
  before      | "MFR CPN #"
  branded     | "ACME # DISCOUNT"
}

data Coupon { item: u8, place: u8, wording: Wording, is_indented: Bool }
type Picks = List<u8> where 1 <= it.size <= 28
type Coupons = List<Coupon> where it.size <= 9

test "a coupon comes off the product that it names, wherever it's printed" (
  picks: Picks,
  coupons: Coupons,
  is_shop_named_after_one: Bool,
) {
  bought = Set.of(picks.map(pick => products[Int(pick) % products.size])).keys()
  var rows = bought.map(name => "{name} 20.00"), costs = List.filled(bought.size, 20)
  rows.push("SUBTOTAL #")
  for coupon in coupons {
    item = Int(coupon.item) % bought.size
    indent = if coupon.is_indented { "  " } else { "" }
    label = coupon.wording.text.replace("#", bought[item])
    rows.insert(Int(coupon.place) % (rows.size + 1), "{indent}{label} -1.00")
    costs[item] -= 1
  }

  at = rows.find("SUBTOTAL #") else panic("it was printed")
  subtotal = 20 * bought.size - rows[..at].count(row => row.ends_with("-1.00"))
  rows[at] = "SUBTOTAL {subtotal}.00"
  if is_shop_named_after_one { rows.insert(0, "THE {bought[0]} SHOP\n") }
  rows.push("TOTAL {costs.sum()}.00")
  for item, sentence in purchases(rows) { expect sentence.contains(": {costs[item]} dollars") }

  expect problems(rows) == []
}

type Few = Int where 1 <= it <= 3

test "another product with a minus, level with the items, is in no item's cost" (
  count: Few,
  place: u8,
  dollars: Few,
) {
  var rows = products[..count].map(name => "{name} 20.00")
  minus = each("-{dollars}.00", "{dollars}.00-", "({dollars}.00)", "{dollars}.00 CR")
  rows.insert(Int(place) % (count + 1), "{each("SHIRT", "554433 WOOL HAT")} {minus}")
  rows.push("TOTAL {20 * count - dollars}.00")
  expect purchases(rows).all(sentence => sentence.contains(": 20 dollars"))
  expect problems(rows) is [doubt] and doubt.starts_with("Uncertain: ")
}
