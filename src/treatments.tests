import ./receipts

fn tally_of(rows: [Str]) -> Tally {
  page = layout.study(receipts.read(rows.join("\n")).lines)
  decide(page, regular.find_matches(page))
}

test "the subtotal shows whether a saving is still to come off" {
  saving = each("SAVINGS 0.50", "SAVINGS 0.50-")
  (subtotal, treatment) = each(("2.00", Treatment.skip), ("1.50", Treatment.subtract))
  tally = tally_of(["TEA 2.00", saving, "SUBTOTAL {subtotal}", "TOTAL {subtotal}"])
  expect tally.treatments[1] == treatment
  expect tally.doubts.is_empty()
}

test "savings and coupons are tested apart" {
  tally = tally_of([
    "TEA 2.00", "SAVINGS -0.50", "JAM 3.00", "SAVINGS -0.25", "COUPON -1.00", "TOTAL 4.00",
  ])
  expect tally == Tally { treatments: [:add, :skip, :add, :skip, :subtract, :skip] }
}

test "a coupon that the subtotal leaves out is in doubt" {
  tally = tally_of(["TEA 2.00", "COUPON -0.50", "SUBTOTAL 2.00", "TOTAL 2.00"])
  expect tally.treatments[1] == :skip and tally.doubts.get(1) == :not_taken_off
}

test "when either of two coupons would explain the gap, neither is picked" {
  tally = tally_of(["TEA 2.00", "COUPON -0.50", "JAM 3.00", "COUPON -0.50", "TOTAL 4.50"])
  expect tally.treatments == [:add, :subtract, :add, :subtract, :skip]
  expect tally.doubts.keys() == [1, 3]
}

test "with no sum to test it, only a plain deduction is certain" {
  expect tally_of(["TEA 2.00", "COUPON -0.50", "JAM 3.00", "SAVINGS 0.25"]).doubts.keys() == [3]
}

test "an item is never dropped to make the sum fit" {
  expect tally_of(["TEA 2.00", "JAM 3.00", "TOTAL 3.00"]).treatments == [:add, :add, :skip]
}

test "the sum shows that a promotion is a product, and that a tax is included" {
  tally = tally_of(["TEA 2.00", "PROMO MUG 4.00", "SUBTOTAL 6.00", "VAT 1.00", "TOTAL 6.00"])
  expect tally == Tally { treatments: [:add, :add, :skip, :skip, :skip], subtotal: 2 }
}

test "a subtotal of full prices doesn't put the discounts in doubt" {
  recap = each("", "SAVINGS -0.50")
  tally = tally_of(["TEA 2.00", "COUPON -0.50", "SUBTOTAL 2.00", recap, "TOTAL 1.50"])
  expect tally.is_subtotal_before_discounts and tally.doubts.is_empty()
  expect tally.treatments.count(treatment => treatment == :subtract) == 1
}

test "the total can settle what a misprinted subtotal can't" {
  tally = tally_of(["TEA 2.00", "SAVINGS 0.50", "SUBTOTAL 7.50", "TOTAL 1.50"])
  expect tally == Tally { treatments: [:add, :subtract, :skip, :skip], subtotal: 2 }
}

test "two products that read like discounts are both bought" {
  tally = tally_of(["EASY OFF 5.00", "EASY OFF 5.00", "SOAP 12.00", "TOTAL 22.00"])
  expect tally == Tally { treatments: [:add, :add, :add, :skip] }
}

test "savings that are tucked under items aren't made products to hide an overcharge" {
  tally =
    tally_of(["TEA 2.00", "  ACME SAVINGS 0.50", "JAM 3.00", "  ACME SAVINGS 0.25", "TOTAL 5.75"])
  expect tally.treatments == [:add, :skip, :add, :skip, :skip]
}
