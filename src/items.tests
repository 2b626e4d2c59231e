import ./hearing { heard }

test "a purchase is as many items as its count, or else one" {
  (measure, said) = each(
    ("3 @ 1.00", "2 purchases, 4 items."),
    ("150 @ 0.02", "2 purchases, 151 items."),
    ("6 @ 2 FOR 1.00", "2 purchases, 7 items."),
    ("1 @ 3.00", "2 purchases."),
    ("1.00 each", "2 purchases."),
    ("3 lb @ 1.00/lb", "2 purchases."),
    ("3.00 @ 1.00/lb", "2 purchases."),
    ("1.5 @ 2.00", "2 purchases."),
  )
  expect heard(["TEA 2.50", "SOUP 3.00", "  {measure}"])[0] == said
}

test "a fee or a deposit is no item" {
  extra = each("BAG FEE 0.10", "BAG FEE 2 @ 0.05  0.10", "BOTTLE DEPOSIT 0.10", "CRV\n0.10")
  expect heard([extra, "TEA 2.00"])[0] == "2 purchases, 1 item."
  expect heard(["TEA 2.00", "  CRV 6 @ 0.05  0.30"])[0] == "1 purchase."
}
