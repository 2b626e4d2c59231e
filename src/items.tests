import ./hearing { heard, problems }

test "a purchase is as many items as its count, or else one" {
  (measure, said) = each(
    ("3 @ 1.00", "2 purchases, 4 items."),
    ("150 @ 0.02", "2 purchases, 151 items."),
    ("6 @ 2 FOR 1.00", "2 purchases, 7 items."),
    ("1 @ 3.00", "2 purchases."),
    ("1.00 each", "2 purchases."),
    ("3 lb @ 1.00/lb", "2 purchases."),
    ("3.00 @ 1.00/lb", "2 purchases."),
    ("1.5 @ 2.00", "2 purchases."),
  )
  expect heard(["TEA 2.50", "SOUP 3.00", "  {measure}"])[0] == said
}

test "a fee or a deposit is no item" {
  extra = each("BAG FEE 0.10", "BAG FEE 2 @ 0.05  0.10", "BOTTLE DEPOSIT 0.10", "CRV\n0.10")
  expect heard([extra, "TEA 2.00"])[0] == "2 purchases, 1 item."
  expect heard(["TEA 2.00", "  CRV 6 @ 0.05  0.30"])[0] == "1 purchase."
}

fn misfit(printed: Int, items: Int) -> Text {
  "The receipt counts {printed} item{if printed == 1 { "" } else { "s" }}, but its lines come to {items}."
}

test "the printed count may be spelled in several ways" {
  line = each(
    "ITEM COUNT $",
    "# ITEMS SOLD $",
    "TOTAL NUMBER OF ITEMS SOLD = $",
    "No. of items: $",
    "$ ITEMS",
    "Items in Transaction:$",
    "TOTAL ITEMS $",
    "** $ ITEM **",
  )
  sums = each("@\nTOTAL 2.00", "TOTAL 2.00\n@", "SUBTOTAL 2.00\n@\nTOTAL 2.00")
  expect problems(["TEA 2.00", sums.replace("@", line.replace("$", "1"))]) == []
  expect problems(["TEA 2.00", sums.replace("@", line.replace("$", "3"))]) == [misfit(3, 1)]
}

test "other lines aren't the printed count" {
  line = each(
    "RETURN ITEMS WITHIN 30 DAYS",
    "ITEMS 3 OF 4",
    "TOTAL SOLD 3",
    "ITEMS SOLD",
    "ITEMS 2.5",
    "ITEMS 2,5",
    "ITEMS 1\nITEMS 3",
  )
  expect problems(["ITEMS 3", "TEA 2.00", "TOTAL 2.00", line]) == []
  expect problems(["TEA 2.00", "TOTAL 3 ITEMS   2.00"]) == []
  expect problems(["TEA 2.00", "TOTAL 2.00", "ITEMS ${each("3", " 3")}"]).size == 1
}

test "a line with only ITEM and then a number is passed over" {
  code = each("ITEM 554433", "Item #: 554433", "ITEM#554433", "** ITEM 3 **")
  expect problems(["TEA 2.00", code, "TOTAL 2.00"]) == []
  expect problems(["TEA 2.00", code, "TOTAL 2.00", each("3 ITEM", "ITEMS 3", "TOTAL ITEM 3")])
    == [misfit(3, 1)]
}

test "items' codes don't hide the printed count" {
  expect heard([
    "LAMP   20.00", "Item #: 112233", "RUG   30.00", "Item #: 554433", "TOTAL   50.00", "1 ITEM",
  ])
    == [
      "2 purchases.",
      "Lamp: 20 dollars.",
      "Rug: 30 dollars.",
      "Total: 50 dollars.",
      "1 thing to check.",
      "The receipt counts 1 item, but its lines come to 2.",
    ]
}

test "a misfit is the last thing to check" {
  said = problems(["2 X TEA 2.00", "TOTAL 3.00", "ITEMS 1,200", "WIN $9", "WIN ¥9"])
  expect said.size == 4
  expect said.last() == "The receipt counts 1,200 items, but its lines come to 2."
}

test "the count may be of items or purchases, with or without all the fees and deposits" {
  printed = each(0..30)
  said = problems([
    "12 X COLA 6.00",
    "  CRV 12 @ 0.05  0.60",
    "2 X BAG FEE 0.20",
    "TEA 2.00",
    "SERVICE FEE 1.00",
    "SUBTOTAL 9.80",
    "CARD FEE 0.20",
    "TOTAL 10.00",
    "ITEMS {printed}",
  ])

  // There are 13 items and 3 purchases, of which one is a fee. Three lines have 15 fees or
  // deposits.
  expect said == if printed is 13 | 16 | 28 | 2 | 3 | 5 { [] } else { [misfit(printed, 13)] }
}

test "an item's number isn't the printed count" {
  expect problems(["TEA 2.00", "ITEM NO. 554433", "TOTAL 2.00"]) == []
}
