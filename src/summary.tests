import ./hearing { heard, problems }

test "a whole receipt is said in order, and its payment is checked" {
  expect heard([
    "CORNER SHOP  555.123.4567",
    "TEA                  2.00",
    "HAM                 10.00",
    "SUBTOTAL            12.00",
    "TAX 8% ON 12.00      0.96",
    "TOTAL               12.96",
    "CASH                20.00",
    "CHANGE               7.04",
  ])
    == [
      "2 purchases.",
      "Tea: 2 dollars.",
      "Ham: 10 dollars.",
      "Subtotal: 12 dollars.",
      "Tax 8%: 96 cents.",
      "Total: 12 dollars 96 cents.",
      "Payment, Cash: 20 dollars.",
      "Change: 7 dollars 4 cents.",
      "Everything adds up.",
    ]
}

test "each sum that's wrong is said to the cent" {
  expect problems(["TEA 2.00", "SUBTOTAL 2.01", "TOTAL 2.01"])
    == ["The subtotal and the total are each 1 cent more than the lines above add up to."]
  expect problems(["TEA 2.00", "SUBTOTAL 2.00", "TOTAL 1.90"])
    == ["The total is 10 cents less than the lines above add up to."]
  expect problems(["TEA 2.00", "SUBTOTAL 7.00", "TOTAL 2.00"])
    == ["The subtotal is 5 dollars more than the lines above add up to."]
  expect problems(["TEA 2.00", "TOTAL 2.00", "CASH 5.00", "CHANGE 2.00"])
    == ["After any change, the payments are 1 dollar more than the total."]
  expect problems(["TEA 2.00"]) == ["No total was found. The lines add up to 2 dollars."]
}

test "an amount with no use is announced" {
  expect problems(["TEA 2.00", "TOTAL 2.00", "WIN $500 OR $20"])
    == [`Unexplained: 500 dollars and 20 dollars on line 3, which reads "WIN $500 OR $20".`]
}

test "restated sums and taxes are checked, and not counted again" {
  expect problems([
    "TEA 2.00", "SUBTOTAL 2.00", "JAM 3.00", "SUBTOTAL 5.00", "TAX 1 0.20", "TAX 2 0.10",
    "TOTAL TAX 0.30", "TOTAL 5.30", "VISA 5.30", "AMOUNT 5.30", "BALANCE DUE 0.00",
  ]) == []
  expect problems(["TEA 2.00", "SUBTOTAL 9.00", "JAM 3.00", "SUBTOTAL 5.00", "TOTAL 5.00"])
    == [`Unexplained: 9 dollars on line 2, which reads "SUBTOTAL 9.00".`]
}

test "tax that's in the prices isn't added" {
  expect heard(["TEA £6.00", "TOTAL £6.00", "VAT 20% £1.00"])[3..]
    == ["VAT 20%: 1 pound, already included.", "Everything adds up."]
}

test "a payment that's printed twice is mentioned" {
  expect heard(["TEA 2.00", "TOTAL 2.00", "VISA 2.00", "VISA 2.00"])[3..] == [
    "Payment, Visa: 2 dollars.",
    "Line 4 repeats the payment of 2 dollars.",
    "Everything adds up.",
  ]
}

test "a tip below the total counts only if it was paid" {
  expect problems(["TEA 2.00", "TOTAL 2.00", "TIP 0.40", "VISA 2.40"]) == []
  expect problems(["TEA 2.00", "TOTAL 2.00", "TIP 0.40", "VISA 2.00"])
    == [`Unexplained: 40 cents on line 3, which reads "TIP 0.40".`]
}

test "money that comes back isn't called a payment" {
  expect heard(["SHIRT -19.99", "TOTAL -19.99", "VISA -19.99"])[2..] == [
    "Total: minus 19 dollars 99 cents.",
    "Refund, Visa: 19 dollars 99 cents.",
    "Everything adds up.",
  ]
}

test "a payment on a receipt with no total" {
  expect heard(["TEA 2.00", "CASH 3.00"])[2] == "Payment, Cash: 3 dollars."
}

test "a negative total among the items is never a purchase" {
  expect heard(["TEA 2.00", "TOTAL -0.50", "JAM 1.00", "TOTAL 2.50"])[0] == "2 purchases."
}

test "a charge that isn't a tax or a fee is said to be added" {
  expect heard(["TEA 2.00", "SUBTOTAL 2.00", "DELIVERY 3.00", "TOTAL 5.00"])[3]
    == "Delivery: 3 dollars added."
}

test "what's left on a gift card isn't a payment" {
  expect problems(["TEA 2.00", "TOTAL 2.00", "GIFT CARD 2.00", "GIFT CARD BALANCE 2.00"])
    == [`Unexplained: 2 dollars on line 4, which reads "GIFT CARD BALANCE 2.00".`]
}

test "a total after savings is checked as a subtotal" {
  expect problems(["TEA 2.00", "  COUPON -0.50", "TOTAL AFTER SAVINGS 1.60", "TOTAL 1.50"])
    == ["The subtotal is 10 cents more than the lines above add up to."]
}

test "paying again by other means isn't a restatement" {
  expect problems(["TEA 2.00", "TOTAL 2.00", "CASH 2.00", "VISA 2.00"])
    == ["After any change, the payments are 2 dollars more than the total."]
  expect problems(["TEA 5.00", "TOTAL 5.00", "GIFT CARD 2.00", "VISA 3.00", "VISA 5.00"])
    == ["After any change, the payments are 5 dollars more than the total."]
}

test "a payment that's declined or undone is neither a payment nor a restatement" {
  expect problems(["TEA 2.00", "TOTAL 2.00", "VISA DECLINED 2.00", "CASH 2.00"])
    == [`Unexplained: 2 dollars on line 3, which reads "VISA DECLINED 2.00".`]
  expect problems(["TEA 2.00", "TOTAL 2.00", "VISA 2.00", "VISA REFUND -2.00"])
    == [`Unexplained: minus 2 dollars on line 4, which reads "VISA REFUND -2.00".`]
}

test "a fee for paying by card is a charge, and not a payment" {
  expect heard(["HAM 9.00", "SUBTOTAL 9.00", "CARD FEE 1.00", "TOTAL 10.00", "VISA 10.00"])[3..]
    == [
      "Card fee: 1 dollar.",
      "Total: 10 dollars.",
      "Payment, Visa: 10 dollars.",
      "Everything adds up.",
    ]
  expect problems(["HAM 9.00", "TOTAL 9.00", "CARD FEE 1.00", "VISA 8.00"]).size == 2
}

test "a refund keeps its minus when a currency's letters follow it" {
  expect heard(["SHIRT  -US$19.00", "TOTAL  -US$19.00"]).has("Total: minus 19 dollars.")
}

test "a total that's printed above the items too doesn't hide them" {
  expect heard(["ORDER TOTAL 11.00", "HAM 10.00", "TAX 1.00", "TOTAL 11.00"]) == [
    "1 purchase.",
    "Ham: 10 dollars.",
    "Tax: 1 dollar.",
    "Total: 11 dollars.",
    "Everything adds up.",
  ]
}

test "the last department's subtotal isn't taken for the whole one" {
  expect heard([
    "TEA 2.00", "SUBTOTAL 2.00", "JAM 3.00", "SUBTOTAL 3.00", "SUBTOTAL 5.00", "TOTAL 5.00",
  ])[3..] == ["Subtotal: 5 dollars.", "Total: 5 dollars.", "Everything adds up."]
}

type Dollars = Int where 1 <= it <= 9
type Department = List<Dollars> where 1 <= it.size <= 3
type Departments = List<Department> where 2 <= it.size <= 4

test "departments' subtotals change nothing that's said, even of a wrong total" (
  departments: Departments,
  has_subtotal: Bool,
  is_overcharged: Bool,
) {
  var plain = "", divided = "", sum = 0
  for prices in departments {
    items = prices.map(price => "TEA {price}.00\n").join("")
    part = prices.sum(price => Int(price))
    plain.add(items)
    divided.add("{items}SUBTOTAL {part}.00\n")
    sum += part
  }

  subtotal = if has_subtotal { "SUBTOTAL {sum}.00" } else { "" }
  sums = "{subtotal}\nTAX 0.25\nTOTAL {sum}.{if is_overcharged { 35 } else { 25 }}"
  expect heard([divided, sums]) == heard([plain, sums])
}

test "a gift card above the total helps to pay a tip below it" {
  expect problems([
    "TEA 20.00", "SUBTOTAL 20.00", "GIFT CARD 5.00", "TOTAL 20.00", "TIP 4.00", "DEBIT 19.00",
  ]) == []
}
