import ./hearing { heard, problems, purchases }

const voided = "Voided, Steak: 14 dollars 20 cents, not charged."

test "a void may be worded and spread in many ways, with a minus or without" {
  word = each("VOID", "VOIDED", "CANCEL", "Canceled", "CANCELLED")
  void = each(
    "# STEAK $",
    "STEAK (#)\n554433\n$",
    "# LAST ITEM $",
    "# 1 ITEM\n$",
    "** # ENTRY **\nSTEAK $",
    "ITEM #\nSTEAK\n$",
  )
    .replace("#", word)
    .replace("$", each("14.20", "-14.20"))
  expect heard(["STEAK 14.20", "MILK 3.49", void, "TOTAL 3.49", "ITEMS 1"]) == [
    "1 purchase, 1 void.",
    voided,
    "Milk: 3 dollars 49 cents.",
    "Total: 3 dollars 49 cents.",
    "Everything adds up.",
  ]
}

test "other lines aren't voids" {
  rest = each(
    "CORRECTION -14.20",
    "VOID IF COPIED\nSTEAK 14.20",
    "VOID\n\nSTEAK 14.20",
    "VOID\nSUBTOTAL 14.20\nMILK 3.49",
    "SUBTOTAL 14.20\nVOID STEAK -14.20",
    "TOTAL 14.20\nVOID STEAK -14.20",
  )
  expect not heard(["STEAK 14.20", rest])
    .any(sentence => sentence.contains(" void") or sentence.starts_with("Voided"))
}

test "a void has its purchase's name, or else some of a longer one" {
  (void, at) = each(("MILK", 0), ("OAT", 1), ("2% MILK", 2), ("2 X OAT MILK", 1), ("", 3))
  said =
    purchases(["MILK 3.00", "OAT MILK 3.00", "2% MILK 3.00", "1% MILK 3.00", "VOID {void} 3.00"])
  expect said.find_where(sentence => sentence.starts_with("Voided, ")) == at
}

test "a void is for what was charged, with discounts and deposits" {
  item = "COLA 4.00\n  CRV 0.30\n  COUPON -1.00\n  YOU SAVED 0.25"
  expect heard([item, "VOID -3.30", "TOTAL 0.00", "ITEMS 0"]) == [
    "0 purchases, 1 void.",
    "Voided, Cola: 3 dollars 30 cents, not charged.",
    "Total: 0 dollars.",
    "Everything adds up.",
  ]
  expect heard([item, "VOID -{each("4.00", "3.00", "4.30", "3.29")}"])[0] == "1 purchase."
}

test "a void that matches no earlier purchase is uncertain with a minus, and else unexplained" {
  (above, void, below) = each(
    ("STEAK 5.00", "VOID WINE", ""),
    ("", "VOID STEAK", "STEAK 5.00"),
    ("1% MILK 5.00", "VOID 2% MILK", ""),
  )
  expect problems(["TEA 9.00", above, "{void} -5.00", below, "TOTAL 9.00"])
    == ["Uncertain: a void of 5 dollars on line 3 matches no purchase. It's taken off the total."]
  expect problems(["TEA 9.00", above, "{void} 5.00", below, "TOTAL 14.00"]) is [problem]
    and problem.starts_with("Unexplained: 5 dollars on line 3,")
}

test "a purchase is only voided once, and a return never" {
  expect heard(["TEA 9.00", "STEAK 5.00", "VOID 5.00", "VOID 5.00"])[0] == "1 purchase, 1 void."
  expect heard(["TEA 9.00", "RETURN HAT -5.00", "VOID -5.00"])[0] == "1 purchase, 1 return."
}

test "a subtotal above a void still has the purchase in it" {
  void = each("VOID STEAK 14.20", "VOID -14.20", "VOID\nSTEAK 14.20-")
  rows: List<Str> = [
    "STEAK 14.20",
    "MILK 3.49",
    "SUBTOTAL 17.69",
    void,
    "SUBTOTAL 3.49",
    "TOTAL 3.49",
  ]
  expect purchases(rows)[0] == voided
  expect problems(rows) == []
}

test "no other line is blamed when the total forgot a void" {
  expect problems([
    "TEA 2.00", "  YOU SAVED 0.50", "JAM 5.00", "  COUPON 1.00", "VOID 4.00", "TOTAL 6.00",
  ]) == ["The total is 4 dollars more than the lines above add up to."]
}

test "the printed count is below the last void" {
  expect problems(["TEA 2.00", "JAM 5.00", "ITEMS 2", "VOID 5.00", "TOTAL 2.00", "ITEMS 1"]) == []
  expect problems(["TEA 2.00", "BAG FEE 5.00", "VOID 5.00", "TOTAL 2.00", "ITEMS 2"])
    == ["The receipt counts 2 items, but its lines come to 1."]
}

test "a void of one unit price takes one off a count" {
  soup = each("SOUP 3 @ 1.00  3.00", "3 X SOUP 3.00\n  1.00 each", "SOUP  3  1.00  3.00")
  void = each("VOID SOUP 1.00", "VOID -1.00", "VOID 1 X SOUP -1.00")
  expect heard([soup, void, "TOTAL 2.00", "ITEMS 2"]) == [
    "1 purchase, 2 items, 1 void.",
    "Soup: 2 dollars, for 2 at 1 dollar each, after 1 was voided.",
    "Total: 2 dollars.",
    "Everything adds up.",
  ]
  expect heard([soup, void, void])[..2]
    == ["1 purchase, 2 voids.", "Soup: 1 dollar, for 1 at 1 dollar each, after 2 were voided."]
  expect heard([soup, void, void, void, void])[..2]
    == ["0 purchases, 3 voids.", "Voided, Soup: 3 dollars, not charged, in 3 voids."]
}

test "a count that took several voids is heard at all that they took off" {
  expect heard([
    "SOUP", "  2 @ 1.00   2.00", "VOID SOUP   -1.00", "VOID SOUP   -1.00", "MILK   3.00",
    "TOTAL   3.00",
  ])
    == [
      "1 purchase, 2 voids.",
      "Voided, Soup: 2 dollars, not charged, in 2 voids.",
      "Milk: 3 dollars.",
      "Total: 3 dollars.",
      "Everything adds up.",
    ]
  expect purchases(["SOUP 4 @ 1.00  4.00", "  COUPON -0.50", "VOID 1.00", "VOID -2.50"])
    == ["Voided, Soup: 3 dollars 50 cents, not charged, in 2 voids."]
  expect purchases(["SOUP 4 @ 1.00  4.00", "VOID 4.00"])
    == ["Voided, Soup: 4 dollars, not charged."]
}

test "a purchase that costs that much is voided first, even if it's further up" {
  expect purchases(["GUM 1.00", "SOUP 3 @ 1.00  3.00", "VOID 1.00"])
    == ["Voided, Gum: 1 dollar, not charged.", "Soup: 3 dollars, for 3 at 1 dollar each."]
}

test "nothing is taken off a weight, an offer or a count with no unit price, or beyond the cost" {
  soup = each(
    "SOUP 3 lb @ 1.00/lb  3.00",
    "SOUP 6 @ 2 FOR 1.00  3.00",
    "3 X SOUP 3.00",
    "SOUP 3.00\n  1.00 each",
    "SOUP 6 @ 0.50  3.00",
    "SOUP 3 @ 1.00  3.00\n  COUPON -2.50",
  )
  expect problems([soup, "VOID -1.00"]).last() is some(last)
    and last.starts_with("Uncertain: a void of 1 dollar ")
}

test "a count is multiplied as it was printed, whatever was voided" {
  expect problems(["SOUP 3 @ 1.00  4.00", "VOID 1.00", "TOTAL 3.00"])
    == ["Soup: 3 at 1 dollar each comes to 3 dollars, but the printed price is 4 dollars."]
}

test "a void may print the weight again, which isn't given to the next purchase" {
  void = each(
    "VOID STEAK -14.20\n  #",
    "  #\nVOID STEAK 14.20",
    "VOID STEAK #  -14.20",
    "VOID STEAK\n  #  14.20",
    "** VOIDED ENTRY **\nSTEAK 000000004011KF\n  #  14.20-N",
  )
  steak = "STEAK 14.20\n  2 lb @ 7.10/lb"
  same = heard([steak, void.replace("#", "2 lb @ 7.10/lb"), "MILK 3.49", "TOTAL 3.49"])
  expect same[1..]
    == [voided, "Milk: 3 dollars 49 cents.", "Total: 3 dollars 49 cents.", "Everything adds up."]

  other = each("1 lb @ 14.20/lb", "3 lb @ 7.10/lb")
  expect problems([steak, void.replace("#", other), "MILK 3.49", "TOTAL 3.49"]).size == 1
}

// The steak was charged at 12.00, and the milk at 9.00.
const with_offers =
  "STEAK 14.00\n  COUPON -2.00\n  YOU SAVED 0.75\nVOID -12.00\n" + "MILK 10.00\n  COUPON -1.00"

test "a voided purchase's discounts aren't among the savings" {
  steak = each(with_offers, with_offers.replace("YOU SAVED 0.75", "WAS 14.75"))
  saved = each("1.00", "3.00", "0.75", "1.75", "3.75")
  expect problems([steak, "TOTAL 9.00", "TOTAL SAVINGS {saved}"]).is_empty() == (saved == "1.00")
}

test "a voided purchase isn't in a subtotal of full prices" {
  subtotal = each("10.00", "12.00", "24.00")
  rows: List<Str> = [with_offers, "SUBTOTAL {subtotal}", each("", "SAVINGS -1.00"), "TOTAL 9.00"]
  expect problems(rows).is_empty() == (subtotal == "10.00")
}

test "a voided purchase isn't taxed, and allows for no cent of rounding" {
  expect problems([with_offers, "TAX 10% 1.01", "TOTAL 10.01"]) == []
  expect problems([with_offers, "TAX 10% 1.02", "TOTAL 10.02"]) == [
    "Tax 10%: 10 percent of 10 dollars comes to 1 dollar, but the printed amount is 1 dollar 2 cents.",
  ]
  expect problems([with_offers, "TAX 10% ON 10.00  1.00", "TOTAL 10.00"]) == []
  expect problems([with_offers, "TAX 10% ON 11.00  1.10", "TOTAL 10.10"]).size == 1
  expect problems([with_offers, "VAT INCLUDED 11.00", "TOTAL 9.00"]).size == 1
  expect problems(["SOUP 3 @ 1.00  3.00", "VOID 1.00", "TAX 10% 0.30", "TOTAL 2.30"]).size == 1
}

test "a voided fee isn't held to its percentage" {
  expect problems(["TEA 2.00", "DELIVERY FEE 10% 9.00", "VOID -9.00", "TOTAL 2.00"]) == []
}

test "a discount below a void doesn't keep it from undoing its purchase" {
  coupon = each("  COUPON -2.00", "STEAK COUPON -2.00")
  rows: List<Str> = [
    "MILK 3.49",
    "STEAK 14.20",
    each("VOID -14.20", "VOID 14.20"),
    coupon,
    "TOTAL 1.49",
  ]
  expect purchases(rows) == ["Milk: 3 dollars 49 cents.", voided]
  expect problems(rows) is [doubt] and doubt.starts_with("Uncertain: a coupon of 2 dollars ")
  expect problems(["STEAK 14.20", "STEAK 14.20", "VOID -14.20", coupon, "TOTAL 12.20"]) == []
}

test "a coupon isn't blamed for a gap that a void of the same size explains" {
  items = "TEA 9.00\n  COUPON -2.00\nJAM 2.00"
  expect problems([items, "VOID JAM -2.00", "TOTAL 9.00"])
    == ["The total is 2 dollars more than the lines above add up to."]
  expect problems([items, "VOID HAM 2.00", "TOTAL 9.00"])
    == [`Unexplained: 2 dollars on line 4, which reads "VOID HAM 2.00".`]
}

test "the sums may show what a voided purchase cost" {
  (saving, cost) = each(("-1.00", "5.00"), ("1.00", "4.00"))
  void = "VOID {each("", "-")}{cost}"
  rows: List<Str> = ["TEA 9.00", "JAM 5.00", "  SAVINGS {saving}", void, "TOTAL 9.00"]
  expect purchases(rows)[1] == "Voided, Jam: {cost[..1]} dollars, not charged."
  expect problems(rows) == []
}
