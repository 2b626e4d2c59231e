import ./hearing { heard, problems }

// The # stands for an amount that restates others, and should be `right`.
table Sample   | right: Str | text: Str {
  column       | "2.00"     | "TEA # 2.00\nTOTAL 2.00"
  rate_column  | "1.00"     | "TEA # 2 @ 1.00 2.00\nTOTAL 2.00"
  beside_count | "2.00"     | "TEA 2.00\n  2 @ 1.00 #\nTOTAL 2.00"
  net_price    | "1.50"     | "TEA 2.00\n  COUPON -0.50\n  NOW #\nTOTAL 1.50"
  deposit      | "0.05"     | "COLA 4.00\n  CRV 6 @ # 0.30\nTOTAL 4.30"
  sum_so_far   | "5.00"     | "TEA 2.00\nSUBTOTAL 2.00\nJAM 3.00\nSUBTOTAL #\nHAM 1.00\nSUBTOTAL 6.00\nTOTAL 6.00"
  department   | "3.00"     | "TEA 2.00\nSUBTOTAL 2.00\nJAM 3.00\nSUBTOTAL #\nHAM 1.00\nSUBTOTAL 6.00\nTOTAL 6.00"
  one_tax      | "0.20"     | "TEA 2.00\nGST 0.20\nPST 0.10\nTOTAL 2.30\nGST #"
  added_taxes  | "0.30"     | "TEA 2.00\nGST 0.20\nPST 0.10\nTOTAL 2.30\nTOTAL TAX #"
  vat          | "0.30"     | "TEA 2.00\nTOTAL 2.00\nVAT A 0.20\nVAT B 0.10\nTOTAL VAT #"
  total        | "2.00"     | "TEA 2.00\nTOTAL 2.00\nVISA 2.00\nAMOUNT #"
  with_tip     | "2.40"     | "TEA 2.00\nTOTAL 2.00\nTIP 0.40\nVISA 2.40\nAMOUNT #"
  part_paid    | "1.50"     | "TEA 2.00\nTOTAL 2.00\nCASH 0.50\nBALANCE DUE #\nVISA 1.50"
  after_change | "0.00"     | "TEA 2.00\nTOTAL 2.00\nCASH 5.00\nCHANGE 3.00\nBALANCE #"
  refunded     | "0.00"     | "SHIRT -9.00\nTOTAL -9.00\nVISA -9.00\nBALANCE #"
  savings      | "0.50"     | "TEA 2.00\n  COUPON -0.50\nTOTAL 1.50\nSAVINGS -0.50\nYOU SAVED #"
}

test "a restatement is left unsaid if it's right, and heard if it's a cent out" {
  sample = each(Sample.all)
  right = Money.read(sample.right) else panic("the table has amounts")
  wrong = right + each(Money.units(100), Money.units(-100))
  receipt = sample.text.replace("#", wrong.text().trim_suffix("00"))
  expect problems([sample.text.replace("#", sample.right)]) == []
  expect heard([receipt]).any(sentence => sentence.contains(money.Currency.dollars.say(wrong)))
}

test "a taxed amount has to multiply out, and be no more than what was bought or returned" {
  expect problems(["TEA 2.00", "JAM 3.00", "TAX 10% ON 2.00 0.20", "TOTAL 5.20"]) == []
  expect problems(["TEA 2.00", "  COUPON -1.00", "TAX 10% ON 2.00 0.20", "TOTAL 1.20"]) == []
  expect problems(["SHIRT -9.00", "TAX 10% ON -9.00 -0.90", "TOTAL -9.90"]) == []
  expect problems(["TEA 2.00", "TAX 10% ON 2.01 0.20", "TOTAL 2.20"]).size == 1
  expect problems(["SHIRT -9.00", "TAX 10% ON -9.01 -0.90", "TOTAL -9.90"]).size == 1
  expect problems(["TEA 2.00", "TAX 10% ON 20.00 2.00", "TOTAL 4.00"])
    == [`Unexplained: 20 dollars on line 2, which reads "TAX 10% ON 20.00 2.00".`]
}

test "a refund doesn't double what's owed" {
  expect problems(["SHIRT -9.00", "TOTAL -9.00", "VISA -9.00", "BALANCE -18.00"])
    == [`Unexplained: minus 18 dollars on line 4, which reads "BALANCE -18.00".`]
}

test "a balance allows for a payment above the total" {
  paid: List<Str> = ["TEA 3.00", "SUBTOTAL 3.00", "GIFT CARD 1.00", "TOTAL 3.00", "VISA 2.00"]
  expect problems(paid + ["BALANCE DUE 0.00"]) == []
  expect problems(paid + ["BALANCE DUE 1.00"])
    == [`Unexplained: 1 dollar on line 6, which reads "BALANCE DUE 1.00".`]
}

test "a tax doesn't restate a product that has a tax in its name" {
  expect heard(["TAX GUIDE 2.00", "JAM 10.00", "TOTAL 12.00", "TAX 2.00"])
    .has("Tax: 2 dollars, already included.")
}

test "another tax of the same amount isn't a restatement" {
  expect heard(["HAM 9.00", "TOTAL 9.00", "VAT 20% 1.00", "VAT 5% 1.00"])[3..5]
    == ["VAT 20%: 1 dollar, already included.", "VAT 5%: 1 dollar, already included."]
  expect problems(["HAM 9.00", "GST 0.50", "TOTAL 9.50", "PST 0.50"])
    == [`Unexplained: 50 cents on line 4, which reads "PST 0.50".`]
}

test "a wrong total of the included taxes isn't another tax" {
  expect problems(["HAM 9.00", "TOTAL 9.00", "VAT A 0.20", "VAT B 0.10", "TOTAL VAT 0.50"])
    == [`Unexplained: 50 cents on line 5, which reads "TOTAL VAT 0.50".`]
}

table Family | names: Str {
  rates      | "VAT 20%,VAT 5%,VAT 12.5%"
  letters    | "VAT A,VAT B,VAT C"
  numbers    | "TAX 1,TAX 2,TAX 3"
  places     | "STATE TAX,CITY TAX,COUNTY TAX"
  canadian   | "GST,PST,QST"
}

// There are few amounts, so that taxes often equal each other, or the sum of the others.
type Dollars = Int where 1 <= it <= 4
type Taxes = List<Dollars> where 1 <= it.size <= 3

test "each included tax is heard once, and their total is checked" (
  family: Family,
  taxes: Taxes,
  is_printed_twice: Bool,
  wrong_total: Dollars?,
) {
  names = family.names.split(',').list()
  printed = List.filled_by(taxes.size, at => "{names[at]} {taxes[at]}.00\n").join("")
  sum = taxes.sum(tax => Int(tax))
  total = if wrong_total is some(dollars) { Int(dollars) } else { sum }
  said = heard([
    "HAM 90.00\nTOTAL 90.00",
    printed.repeat(if is_printed_twice { 2 } else { 1 }),
    "TOTAL TAX {total}.00",
  ])
  expect said
      .filter(sentence => sentence.ends_with(", already included."))
      .map(sentence => sentence.cut(':').0.upper_ascii())
    == names[..taxes.size].map(name => Text(name))
  expect (said.last() == "Everything adds up.") == (total == sum)
}

test "a balance can't be too high by the change that's given later" {
  expect problems([
    "TEA 2.00", "TOTAL 2.00", "GIFT CARD 1.00", "DUE 4.00", "CASH 4.00", "CHANGE 3.00",
  ]) == [`Unexplained: 4 dollars on line 4, which reads "DUE 4.00".`]
}
