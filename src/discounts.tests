import ./hearing { heard, problems, purchases }
import ./spelling { in_figures }

const tea_less_coupon = "Tea: 1 dollar 50 cents, after a coupon of 50 cents."

test "an indented discount goes with the item above" {
  rows = ["TEA 2.00", "  COUPON -0.50", "JAM 3.00", "TOTAL 4.50"]
  expect purchases(rows) == [tea_less_coupon, "Jam: 3 dollars."]
  expect problems(rows) == []
}

test "on a receipt that prints discounts first, it goes with the item below" {
  expect purchases(["  COUPON -0.25", "JAM 3.00", "  COUPON -0.50", "TEA 2.00", "TOTAL 4.25"])[1]
    == tea_less_coupon
}

test "a discount that's level with both neighbors is uncertain, and counted once" {
  expect heard(["TEA 2.00", "COUPON -0.50", "JAM 3.00", "TOTAL 4.50"]) == [
    "2 purchases.",
    "Tea: 2 dollars, or 1 dollar 50 cents if an uncertain discount applies.",
    "Jam: 3 dollars, or 2 dollars 50 cents if an uncertain discount applies.",
    "Total: 4 dollars 50 cents.",
    "1 thing to check.",
    "Uncertain: a coupon of 50 cents on line 2 may belong to Tea or Jam. It's taken off the total.",
  ]
}

test "a coupon at the end could be for anything" {
  expect problems([
    "TEA 2.00",
    "JAM 3.00",
    each("COUPON -0.50", "\n  COUPON -0.50"),
    "TOTAL 4.50",
  ])[0].contains("may belong to Jam or to the rest of the order.")
}

test "a name or a code finds its item from anywhere" {
  coupon = each("TEA COUPON -0.50", "  COUPON 0088123 / 554433 0.50-")
  expect purchases(["554433 TEA 2.00", "JAM 3.00", "HAM 5.00", coupon, "TOTAL 9.50"])[0]
    == tea_less_coupon
  expect purchases(["554433 TEA 2.00", "JAM 3.00", "SUBTOTAL 5.00", coupon, "TOTAL 4.50"])[0]
    == tea_less_coupon
}

test "a subtotal says so if an item's coupon comes after it" {
  expect heard(["TEA 2.00", "SUBTOTAL 2.00", "TEA COUPON -0.50", "TOTAL 1.50"])[2]
    == "Subtotal before later discounts: 2 dollars."
}

test "a word that fits two items, or that the indentation contradicts, is uncertain" {
  expect problems([
    "OAT MILK 2.00",
    "SOY MILK 3.00",
    "HAM 5.00",
    "  MILK COUPON -0.50",
    "TOTAL 9.50",
  ])[0].contains("may belong to Oat milk or Soy milk.")
  expect problems(["FARM FRESH EGGS 3.00", "HAM 5.00", "  FRESH DEAL -0.50", "TOTAL 7.50"])[0]
    .contains("may belong to Farm fresh eggs or Ham.")
}

test "the store's own name doesn't pick out an item" {
  expect purchases(["ACME", "ACME MILK 3.00", "TEA 2.00", "  ACME COUPON -0.50", "TOTAL 4.50"])[1]
    == tea_less_coupon
}

test "a percentage picks its item, or the whole order, by multiplication" {
  expect purchases(["TEA 2.00", "  10% OFF -0.30", "JAM 3.00", "TOTAL 4.70"])
    == ["Tea: 2 dollars.", "Jam: 2 dollars 70 cents, after a 10 percent discount of 30 cents."]
  expect heard(["TEA 2.00", "JAM 3.00", "  10% OFF -0.50", "TOTAL 4.50"])[3]
    == "10% off: 50 cents off the order."
  expect problems(["TEA 2.00", "  10% OFF -0.15", "TOTAL 1.85"])[0]
    .contains("Its percentage doesn't match.")
}

test "a discount never takes an item below nothing" {
  rows = ["JAM 3.00", "GUM 0.40", "  COUPON -0.50", "TOTAL 2.90"]
  expect purchases(rows)[1] == "Gum: 40 cents, with an uncertain discount."
  expect problems(rows)[0].contains("It's more than the item costs.")
}

test "a saving that's already in the price isn't taken off again" {
  expect purchases(["TEA 2.00", "  YOU SAVED 0.50", "TOTAL 2.00"])
    == ["Tea: 2 dollars, with a saving of 50 cents already in the price."]
}

test "a coupon that the store didn't take off is announced" {
  expect problems(["TEA 2.00", "  COUPON -0.50", "TOTAL 2.00"]) == [
    "Uncertain: a coupon of 50 cents on line 2 is for Tea. It wasn't taken off, unless the price already allows for it.",
  ]
}

test "a discount below the subtotal, or a refund, is for the order" {
  expect heard(["TEA 2.00", "SUBTOTAL 2.00", "COUPON -0.50", "TOTAL 1.50"])[3]
    == "Coupon: 50 cents off the order."
  expect heard(["TEA 2.00", "  BOTTLE RETURN -0.50", "TOTAL 1.50"])[2]
    == "Bottle return: 50 cents off the order."
}

test "the other amounts in a discount's wording are read out" {
  expect purchases(["TEA 2.00", "  ANY 2 FOR 3.50  -0.50", "TOTAL 1.50"])
    == [`Tea: 1 dollar 50 cents, after a discount of 50 cents marked "ANY 2 FOR 3.50 -0.50".`]
}

test "a heading parts a discount from the item beyond it" {
  expect purchases(["  TEA 2.00", "  COUPON -0.50", "DELI", "  HAM 5.00"])[0] == tea_less_coupon
}

test "two candidates of the same name are told apart by line" {
  expect problems(["TEA 2.00", "COUPON -0.50", "TEA 2.00", "TOTAL 3.50"])[0]
    .contains("Tea on line 1 or Tea on line 3.")
}

test "a saving's percentage is tested even if a regular price shows whose it is" {
  expect problems(["TEA 2.00", "  REG 2.50", "  SAVED 20% 0.50", "TOTAL 2.00"]) == []
  expect problems(["TEA 2.00", "  REG 2.50", "  SAVED 50% 0.50", "TOTAL 2.00"]) == [
    "Uncertain: a 50 percent saving of 50 cents on line 3 may belong to Tea or to the rest of the order. Its percentage doesn't match. It's already in the price.",
  ]
}

test "a percentage off the order fits to within less than a cent" {
  (off, total, count) =
    each(("2.99", "27.06", 1), ("3.00", "27.05", 0), ("3.01", "27.04", 0), ("3.02", "27.03", 1))
  expect problems(["HAM 30.05", "SUBTOTAL 30.05", "10% OFF -{off}", "TOTAL {total}"]).size == count
}

test "a credit that comes off the order has its percentage tested" {
  expect problems(["HAM 30.00", "SUBTOTAL 30.00", "STORE CREDIT 20% 3.00", "TOTAL 27.00"]) == [
    "Uncertain: a 20 percent discount of 3 dollars on line 3 is for the order. Its percentage doesn't match. It's taken off the total.",
  ]
}

test "a percentage in a product's name isn't a discount's" {
  expect problems(["HAM 5.00", "RETURN 2% MILK -3.00", "TOTAL 2.00"]) == []
  expect problems(["2% MILK 10.00", "JAM 10.00", "  2% MILK COUPON 1% -0.20", "TOTAL 19.80"]) == []
  expect problems(["2% MILK -3.00", "TOTAL -3.00"]) == []
  expect problems(["2% MILK 3.00", "SUBTOTAL 3.00", "2% MILK COUPON -0.50", "TOTAL 2.50"]) == []
}

test "savings in a row may each be a percentage of what the last one left" {
  expect problems(["HAM 7.20", "  REG 10.00", "  SAVED 20% 2.00", "  SAVED 10% 0.80", "TOTAL 7.20"])
    == []
}

test "a percentage that came to nothing is reported" {
  expect problems(["HAM 30.00", "SUBTOTAL 30.00", "SAVINGS 20% 0.00", "TOTAL 30.00"]) == [
    "Uncertain: a 20 percent saving of 0 dollars on line 3 is for the order. Its percentage doesn't match. It's taken off the total.",
  ]
}

test "a discount that fits too many items to list is still uncertain" {
  milks: List<Str> = ["OAT MILK 2.00", "SOY MILK 2.00", "RICE MILK 2.00", "GOAT MILK 2.00"]
  expect problems(milks + ["HAM 5.00", "  MILK COUPON -0.50", "TOTAL 12.50"]) == [
    "Uncertain: a coupon of 50 cents on line 6 may belong to one of several purchases. It's taken off the total.",
  ]
}

test "a coupon that spells out a name isn't given to the item beside it" {
  bought = each(
    "GREEN TEA 4.00\nBLACK TEA 3.00\nGREEN BEANS 2.00",
    "THE GREEN TEA SHOP\nGREEN TEA 4.00\nHAM 3.00\nJAM 2.00",
  )
  expect purchases([bought, "  GREEN TEA COUPON -0.50", "TOTAL 8.50"])[0]
    == "Green tea: 3 dollars 50 cents, after a coupon of 50 cents."
  expect purchases(["TV 50.00", "JAM 3.00", "  TV COUPON -1.00", "TOTAL 52.00"])[0]
    == "TV: 49 dollars, after a coupon of 1 dollar."
}

test "a coupon that spells out most of a name outranks a neighbor with one of its words" {
  expect purchases([
    "FINE GREEN TEA 4.00",
    "BLACK TEA 3.00",
    "GREEN BEANS 2.00",
    "GREEN TEA COUPON -0.50",
  ])[0] == "Fine green tea: 3 dollars 50 cents, after a coupon of 50 cents."
}

test "a returned item isn't hidden in the cost of the only purchase" {
  expect heard(["JACKET 50.00", "SHIRT -20.00", "TOTAL 30.00"])[1..] == [
    "Jacket: 50 dollars, or 30 dollars if an uncertain discount applies.",
    "Total: 30 dollars.",
    "1 thing to check.",
    "Uncertain: a discount of 20 dollars on line 2 may belong to Jacket or to the rest of the order. It's taken off the total.",
  ]
}

test "the milk's percentage isn't spoken as its coupon's" {
  expect purchases(["2% MILK 3.00", "  2% MILK COUPON -0.50"])
    == ["2% milk: 2 dollars 50 cents, after a coupon of 50 cents."]
}

test "a second coupon that the total leaves out isn't the first one's sum" {
  expect problems([
    "MILK 3.00", "  COUPON -0.50", "BREAD 2.00", "SUBTOTAL 4.50", "COUPON -0.50", "TOTAL 4.50",
  ])
    == [
      "Uncertain: a coupon of 50 cents on line 5 is for the order. It wasn't taken off, unless the price already allows for it.",
    ]
}

table Bought | text: Str                         | cents: Int {
  shirt      | "SHIRT 20.00"                     | 2000
  spread     | "SHIRT\n554433\n20.00"            | 2000
  described  | "SHIRT 20.00\nBLUE COTTON"        | 2000
  counted    | "SOCKS 20.00\n  2 @ 10.00"        | 2000
  topped     | "BURGER 10.00\n  CHEESE 10.00"    | 2000
  deposit    | "COLA 10.00\n554433\n  CRV 10.00" | 2000
  odd_name   | "PROMO MUG 20.00"                 | 2000
  fuel       | "REGULAR 20.00"                   | 2000
}

table Offer | text: Str {
  discount  | "DISCOUNT"
  staff     | "STAFF DISCOUNT"
  percent   | "STAFF 10% OFF"
  coupon    | "SHIRT COUPON"
  promo     | "SUMMER PROMO"
  saving    | "ACME SAVINGS"
  sum       | "ACME TOTAL SAVINGS"
  regular   | "REG PRICE"
  was       | "WAS"
  named_was | "SHIRT WAS"
  retail    | "ORIGINAL RETAIL PRICE"
}

// The @ stands for the offer, and the # for its amount.
table Tucked | text: Str {
  beside     | "  @ #"
  barely     | " @   #"
  apart      | "\n  @ #"
  remark     | "  @ # THANKS"
  below      | "  @\n#"
  multiplied | "  @\n  1 x #  #"
}

data Sale { bought: Bought, offer: Offer, tucked: Tucked, is_added: Bool }
type Sales = List<Sale> where 1 <= it.size <= 4

// Each offer is three times the last, so no way of taking some off gives a total that adds one.
test "a total that adds an indented discount or regular price never passes" (sales: Sales) {
  var text = "", total = 0
  for at, sale in sales {
    cents = 3.pow(at)
    offer = sale.tucked.text.replace("@", sale.offer.text).replace("#", in_figures(cents))
    text.add("{sale.bought.text}\n{offer}\n")
    total += sale.bought.cents + if sale.is_added or at == 0 { cents } else { -cents }
  }

  sums = each("TOTAL #", "SUBTOTAL #\nTOTAL #").replace("#", in_figures(total))
  expect problems([text, sums]) != []
  expect purchases([text, sums]).all(
    sentence => not Offer.all.any(offer => sentence.upper_ascii().starts_with("{offer.text}:"))
  )
}

test "a product that reads like a discount is still bought if it's level with the purchases" {
  above = each("TEA 2.00\n", "SHOP\n  TEA 2.00\n  ", "JAM 1.00\nBOOKS\n  MAP 1.00\n  ")
  expect heard(["{above}COUPON BOOK 5.00", "TOTAL 7.00"]).last_items(3)
    == ["Coupon book: 5 dollars.", "Total: 7 dollars.", "Everything adds up."]
}

test "an indented extra is still bought if it comes in a regular size" {
  expect problems(["BURGER 5.00", "  REGULAR FRIES 2.00", "TOTAL 7.00"]) == []
}
