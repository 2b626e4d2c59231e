import ./receipts

fn layout_of(rows: [Str]) -> Layout { study(receipts.read(rows.join("\n")).lines) }

fn sections(rows: [Str]) -> (Size, Size?, Size?) {
  layout = layout_of(rows)
  (layout.items_end, layout.subtotal, layout.total)
}

test "the items end at the subtotal, or else at the tax or the total" {
  expect sections(["TEA 2.00", "SUBTOTAL 2.00", "TAX 0.20", "TOTAL 2.20"]) == (1, 1, 3)
  expect sections(["TEA 2.00", "COUPON -1.00", "TAX 0.10", "TOTAL 1.10"]) == (2, none, 3)
  expect sections(["TEA 2.00", "CASH 5.00", "CHANGE 3.00"]) == (1, none, none)
  expect sections([]) == (0, none, none)
}

test "a product isn't mistaken for the total" {
  name = each("COLGATE TOTAL", "TOTAL", "OIL CHANGE", "TAX GUIDE", "GIFT CARD")
  expect sections(["{name} 4.00", "TEA 2.00", "TOTAL 6.00"]) == (2, none, 2)
}

test "a subtotal with more items below it isn't the end" {
  expect sections(["TEA 2.00", "SUBTOTAL 2.00", "JAM 3.00", "SUBTOTAL 5.00", "TOTAL 5.00"])
    == (3, 3, 4)
}

test "the total is the one that was paid" {
  expect sections(["TEA 2.00", "TOTAL 2.00", "TIP 1.00", "TOTAL 3.00"]).2 == 3
  expect sections(["TEA 2.00", "TOTAL 2.00", "COUPON -1.00", "DUE 1.00"]).2 == 3
  expect sections(["TEA 2.00", "TOTAL 2.00", "VAT 0.33", "TOTAL 0.33"]).2 == 1
  expect sections(["TEA 2.00", "TOTAL 2.00", "VISA 2.00", "BALANCE 90.00"]).2 == 1
  expect sections(["TEA 2.00", "TOTAL PAID 2.00"]).2 == 1
}

test "the price column is where most prices line up" {
  layout = layout_of([
    "OPEN TILL 9.30",
    "TEA               2.00",
    "  SAVED 0.50",
    "HAM              12.00",
    "  COUPON          1.00-",
    "TOTAL            13.00",
  ])
  expect layout.rows.map(row => row.is_in_column) == [false, true, false, true, true, true]
}

test "names of the same length don't make a column in text with single spaces" {
  expect layout_of(["TEA 2.00", "COUPON -0.50", "JAM 3.00"]).rows.all(row => row.is_in_column)
}
