import ./hearing { heard, problems, purchases }

test "repeats are one purchase, in the place of the first, whatever their codes and flags" {
  receipt = """
    YOGURT 007874200011   0.79 F
    YOGURT 007874200011   0.79 F
    MILK 007874235186   3.49 F
    YOGURT 007874200028   0.79 N
    BREAD 007225003712   2.50 F
    YOGURT 007874200011   0.79 F
    YOGURT 007874200028   0.79 F
    SUBTOTAL   9.94
    TOTAL   9.94
    ITEMS SOLD 7
    """
  expect heard([receipt]) == [
    "3 purchases, 7 items.",
    "Yogurt: 3 dollars 95 cents, for 5 at 79 cents each.",
    "Milk: 3 dollars 49 cents.",
    "Bread: 2 dollars 50 cents.",
    "Subtotal: 9 dollars 94 cents.",
    "Total: 9 dollars 94 cents.",
    "Everything adds up.",
  ]
}

test "another name or another price is another purchase" {
  receipt = """
    BEANS   £0.65
    BEANS   £1.40
    RICE   £0.65
    BEANS   £1.40
    BEANS   65p
    BEANS   £0.50
    TOTAL   £5.35
    """
  expect heard([receipt]) == [
    "4 purchases, 6 items.",
    "Beans: 1 pound 30 pence, for 2 at 65 pence each.",
    "Beans: 2 pounds 80 pence, for 2 at 1 pound 40 pence each.",
    "Rice: 65 pence.",
    "Beans: 50 pence.",
    "Total: 5 pounds 35 pence.",
    "1 thing to check.",
    "The total is 10 pence more than the lines above add up to.",
  ]
}

test "capitals aren't heard, so they make no difference" {
  expect purchases(["Crème Brûlée 1.00", "CRÈME BRÛLÉE 1.00"])
    == ["Crème Brûlée: 2 dollars, for 2 at 1 dollar each."]
}

test "a purchase with no name, or with a weight, a count or a unit price, keeps its sentence" {
  receipt = """
    APPLES
      2.00 lb @ 1.50/lb   3.00
    APPLES
      2.00 lb @ 1.50/lb   3.00
    SOUP   2.00
    2 X SOUP   2.00
    SOUP   2.00
    012345678905   1.00
    012345678905   1.00
    TOTAL   14.00
    """
  expect heard([receipt]) == [
    "6 purchases, 8 items.",
    "Apples: 3 dollars, for 2 pounds at 1 dollar 50 cents per pound.",
    "Apples: 3 dollars, for 2 pounds at 1 dollar 50 cents per pound.",
    "Soup: 4 dollars, for 2 at 2 dollars each.",
    "Soup: 2 dollars, for 2.",
    "Unnamed item on line 8: 1 dollar.",
    "Unnamed item on line 9: 1 dollar.",
    "Total: 14 dollars.",
    "Everything adds up.",
  ]

  soup =
    each("SOUP 1 @ 2.00  2.00", "SOUP 2.00\n  2.00 each", "SOUP\n  1 lb\n2.00", "2 X SOUP 2.00")
  expect purchases([soup, soup, "SOUP 2.00"]).size == 3
}

test "fees are joined and are still no items, and returns aren't joined" {
  receipt = """
    BAG FEE   0.10
    SHIRT   25.00
    RETURN SOCKS   -4.00
    RETURN SOCKS   -4.00
    BAG FEE   0.10
    SHIRT   25.00
    SHIRT   25.00
    SUBTOTAL   67.20
    TOTAL   67.20
    """
  expect heard([receipt]) == [
    "2 purchases, 3 items, 2 returns.",
    "Bag fee: 20 cents, for 2 at 10 cents each.",
    "Shirt: 75 dollars, for 3 at 25 dollars each.",
    "Returned, Socks: 4 dollars back.",
    "Returned, Socks: 4 dollars back.",
    "Subtotal: 67 dollars 20 cents.",
    "Total: 67 dollars 20 cents.",
    "Everything adds up.",
  ]
}

test "a count of 1 is joined, and the printed count goes by the purchases before that" {
  items = "1 LAGER   7.00\n2 BURGER   17.00\n1 LAGER   7.00\n1 LAGER   7.00\nTOTAL   38.00"
  expect heard([items, "ITEM COUNT 2"]) == [
    "2 purchases, 5 items.",
    "Lager: 21 dollars, for 3 at 7 dollars each.",
    "Burger: 17 dollars, for 2.",
    "Total: 38 dollars.",
    "1 thing to check.",
    "The receipt counts 2 items, but its lines come to 5.",
  ]
  expect problems([items, "ITEM COUNT {each(4, 5)}"]) == []
}

test "a tax is still allowed a cent for each repeat" {
  items = "GUM   1.07\nGUM   1.07\nGUM   1.07\nSUBTOTAL   3.21"
  expect heard([items, "TAX 8%   0.28", "TOTAL   3.49"]) == [
    "1 purchase, 3 items.",
    "Gum: 3 dollars 21 cents, for 3 at 1 dollar 7 cents each.",
    "Subtotal: 3 dollars 21 cents.",
    "Tax 8%: 28 cents.",
    "Total: 3 dollars 49 cents.",
    "Everything adds up.",
  ]
  expect problems([items, "TAX 8%   0.29", "TOTAL   3.50"]).size == 1
}

test "a void undoes one repeat, which keeps its own sentence" {
  (tea, void) = ("TEA 2.00", "VOID TEA -2.00")
  expect heard([tea, void, "JAM 1.00", tea, tea, tea, void, "TOTAL 5.00"]) == [
    "2 purchases, 3 items, 2 voids.",
    "Voided, Tea: 2 dollars, not charged.",
    "Jam: 1 dollar.",
    "Tea: 4 dollars, for 2 at 2 dollars each.",
    "Voided, Tea: 2 dollars, not charged.",
    "Total: 5 dollars.",
    "Everything adds up.",
  ]
  expect problems([tea, tea, "VOID TEA -4.00", "TOTAL 0.00"])
    == ["Uncertain: a void of 4 dollars on line 3 matches no purchase. It's taken off the total."]
}

test "repeats have all their deposits, and their discounts in the receipt's order" {
  expect purchases([
    "COLA 11111  2.00",
    "  CRV 0.05",
    "  YOU SAVED 0.30",
    "COLA 22222  2.00",
    "  CRV 0.05",
    "  COUPON -0.50",
    "COUPON 11111  -0.25",
    "TOTAL 3.35",
  ])
    == [
      "Cola: 3 dollars 35 cents, for 2 at 2 dollars each, including a deposit of 10 cents, "
        + "after a coupon of 50 cents and a coupon of 25 cents, "
        + "with a saving of 30 cents already in the price.",
    ]
}

test "the regular prices of repeats are added up, with how many they're for if that isn't all" {
  (plain, reduced) = ("TEA 2.00", "TEA 2.00\n  REG 2.50")
  expect purchases([reduced, "TEA 2.00\n  REG 3.00"])
    == ["Tea: 4 dollars, for 2 at 2 dollars each, regularly 5 dollars 50 cents."]
  expect purchases([plain, reduced, reduced])
    == ["Tea: 6 dollars, for 3 at 2 dollars each, regularly 5 dollars for 2 of them."]
}

test "a discount between two repeats is still uncertain, and is only one discount" {
  (tea, coupon) = ("TEA 2.00", "COUPON -0.50")
  expect heard([tea, coupon, tea, "TOTAL 3.50"]) == [
    "1 purchase, 2 items.",
    "Tea: 4 dollars, for 2 at 2 dollars each, or 3 dollars 50 cents if an uncertain discount applies.",
    "Total: 3 dollars 50 cents.",
    "1 thing to check.",
    "Uncertain: a coupon of 50 cents on line 2 may belong to Tea on line 1 or Tea on line 3. "
      + "It's taken off the total.",
  ]
  expect purchases([tea, coupon, tea, coupon, tea])
    == ["Tea: 6 dollars, for 3 at 2 dollars each, with 2 uncertain discounts."]
  expect purchases([tea, "JAM 1.00", coupon, tea])[0]
    .ends_with(" if an uncertain discount applies.")
}
