import ./hearing { heard, problems, purchases }

test "a named line with a minus is a return if it says so, or the line above does" {
  item = each(
    "RETURN SOCKS -8.00",
    "SOCKS RETURNED 8.00-",
    "  Refund: Socks (8.00)",
    "SOCKS (RETURN) -8.00",
    "RETURN - SOCKS\n554433\n-8.00",
    "** RETURN **\nSOCKS -8.00",
    "REFUND\nSOCKS\n-8.00",
  )
  expect heard(["SOCKS 25.00", item, "BELT 12.00", "TOTAL 29.00"]) == [
    "2 purchases, 1 return.",
    "Socks: 25 dollars.",
    "Returned, Socks: 8 dollars back.",
    "Belt: 12 dollars.",
    "Total: 29 dollars.",
    "Everything adds up.",
  ]
}

test "other lines aren't returns" {
  item = each(
    "RETURN SOCKS 8.00\nTOTAL 33.00",
    "SOCKS -8.00",
    "REFUND -8.00",
    "DEPOSIT REFUND -8.00",
    "RETURN POLICY\nSOCKS -8.00",
    "RETURN\n\nSOCKS -8.00",
    "RETURN\nCOUPON -8.00",
    "SUBTOTAL 25.00\nRETURN SOCKS -8.00",
  )
  expect not heard(["SHIRT 25.00", item])[0].contains("return")
}

test "with nothing bought, a named line with a minus is a return unless it says it's a discount" {
  expect purchases([each("TV -8.00", "TV\n-8.00", "TV\n554433\n-8.00"), "TOTAL -8.00"])
    == ["Returned, TV: 8 dollars back."]
  expect heard(["JEANS -8.00", each("JEANS COUPON -1.00", "-1.00", "MEMBER -1.00")])[0]
    == "0 purchases, 1 return."
  expect heard([each("GIFT CARD", "PROMO MUG"), "9.00", "SOCKS -8.00", "TOTAL 1.00"])[0]
    == "1 purchase."
}

test "a return takes and multiplies a weight or a count as a purchase does" (is_wrong: Bool) {
  item = each(
    "#SOCKS $\n  2 @ 4.00",
    "#SOCKS 2 @ 4.00  $",
    "#SOCKS\n2 @ 4.00  $",
    "2 @ 4.00\n#SOCKS $",
    "#2 X SOCKS $\n  4.00 each",
    "#SOCKS\nQTY 2\n$",
    "#SOCKS $\n  2 lb @ 4.00/lb",
    "#2 SOCKS $",
  )
  price = if is_wrong { "9.00" } else { "8.00" }
  bought = [item.replace("#", "").replace("$", price), "", "5 BELT 20.00", "5 HAT 10.00"]
  back = [item.replace("#", "RETURN ").replace("$", "-{price}"), "", "5 BELT 20.00", "5 HAT 10.00"]
  (as_bought, as_returned) = (heard([bought.join("\n")]), heard([back.join("\n")]))
  expect as_returned[1]
    == "Returned, " + as_bought[1].replace("{price[..1]} dollars", "{price[..1]} dollars back")
  expect as_returned[6..] == as_bought[6..]
}

test "bare numbers are counts on a receipt with only returns" {
  expect purchases(["2 JEANS -30.00", "1 SHIRT -20.00"])
    == ["Returned, Jeans: 30 dollars back, for 2.", "Returned, Shirt: 20 dollars back."]
}

test "a return comes off the total, even if the total forgot it" {
  expect problems(["SHIRT 25.00", "RETURN SOCKS -8.00", "TOTAL 25.00"])
    == ["The total is 8 dollars more than the lines above add up to."]
}

test "a return isn't a discount, in a subtotal of full prices or in a sum of savings" {
  bill = "SHIRT 25.00\n  COUPON -5.00\nRETURN SOCKS -8.00"
  expect problems([bill, "SUBTOTAL 17.00", "TOTAL 12.00", "TOTAL SAVINGS 5.00"]) == []
  expect problems([bill, "TOTAL 12.00", "TOTAL SAVINGS {each(8, 13)}.00"]).size == 1
}

test "the returns may be summed up below the total" {
  expect heard(["SHIRT -20.00", "SOCKS -8.00", "TOTAL -28.00", "REFUND -28.00"])[4..]
    == ["Refund: 28 dollars, already counted.", "Everything adds up."]
}

test "a return that has a subtotal below it is among the items" {
  rows = ["SHIRT 25.00", "SUBTOTAL 25.00", "RETURN SOCKS -8.00", "SUBTOTAL 17.00", "TOTAL 17.00"]
  expect purchases(rows) == ["Shirt: 25 dollars.", "Returned, Socks: 8 dollars back."]
  expect problems(rows) == []
}

test "a gift card that's returned isn't hidden in a purchase's cost" {
  expect purchases(["SHIRT 25.00", "RETURN{each(" ", "\n")}GIFT CARD -5.00", "TOTAL 20.00"])
    == ["Shirt: 25 dollars.", "Returned, Gift card: 5 dollars back."]
  expect heard(["SHIRT -5.00", each("REFUND TO GIFT CARD -5.00", "GIFT CARD -5.00")])[0]
    == "0 purchases, 1 return."
}
