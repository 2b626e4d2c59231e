// Pays a bill in full, and prints one more line about a payment. The shopper must hear of it,
// unless it could be a slip for what was already paid. The model uses none of the program's code.
import ./hearing { heard, problems }

// `slip` is what a card slip may call it.
table Way    | text: Str    | slip: Str {
  cash       | "CASH"       | "CASH TENDERED"
  check      | "CHECK"      | "CHEQUE"
  gift_card  | "GIFT CARD"  | "CARD"
  benefits   | "EBT CASH"   | "EBT"
  visa       | "VISA"       | "US DEBIT"
  mastercard | "MASTERCARD" | "CONTACTLESS"
  amex       | "AMEX CARD"  | "CREDIT CARD"
  discover   | "DISCOVER"   | "CARD PAYMENT"
}

table Outcome | text: Str {
  declined    | "DECLINED"
  voided      | "VOID"
  reversed    | "REVERSAL"
  refunded    | "REFUND"
}

type Dollars = Int where 2 <= it <= 4
data Payment { way: Way, dollars: Dollars }
type Payments = List<Payment> where 1 <= it.size <= 3

fn total(paid: [Payment]) -> Int { paid.sum(payment => payment.dollars) }

fn print(paid: [Payment], last: Str) -> Text {
  "TEA {total(paid)}.00\nTOTAL {total(paid)}.00\n"
    + paid.map(payment => "{payment.way.text} {payment.dollars}.00\n").join("")
    + last
}

test "money that's paid by a new means is never taken for a restatement" (
  paid: Payments,
  extra: Payment,
  is_whole_bill: Bool,
) {
  if paid.any(payment => payment.way == extra.way) { return }
  dollars = if is_whole_bill { total(paid) } else { extra.dollars }
  expect problems([print(paid, "{extra.way.text} {dollars}.00")])
    == ["After any change, the payments are {dollars} dollars more than the total."]
}

test "a slip for any one payment, or for all of them, is a restatement" (paid: Payments, pick: u8) {
  Payment { way, dollars } = paid[Int(pick) % paid.size]
  (label, size) = each((way.text, dollars), (way.slip, dollars), ("TOTAL PAID", total(paid)))
  expect heard([print(paid, "{label} {size}.00")]).last_items(2)
    == ["Line {paid.size + 3} repeats the payment of {size} dollars.", "Everything adds up."]
}

test "a payment that didn't stand is read out" (paid: Payments, extra: Payment, outcome: Outcome) {
  line = "{extra.way.text} {outcome.text} {extra.dollars}.00"
  expect problems([print(paid, line)])
    == ["Unexplained: {extra.dollars} dollars on line {paid.size + 3}, which reads \"{line}\"."]
}

table Fee   | text: Str {
  fee       | "FEE"
  surcharge | "SURCHARGE"
  service   | "SERVICE CHARGE"
  tip       | "TIP"
  gratuity  | "GRATUITY"
  rounding  | "ROUNDING"
}

test "a fee is added to the bill, whatever it's called and however it's paid" (
  paid: Payments,
  fee: Fee,
  way: Way?,
  says_amount: Bool,
  is_below_total: Bool,
) {
  name = "{way?.text else ""} {fee.text} {if says_amount { "AMOUNT" } else { "" }}".trim()
  goods = total(paid) - 1
  sums = if is_below_total {
    "TOTAL {goods}.00\n{name} 1.00"
  } else {
    "SUBTOTAL {goods}.00\n{name} 1.00\nTOTAL {total(paid)}.00"
  }

  payments = paid.map(payment => "{payment.way.text} {payment.dollars}.00").join("\n")
  said = heard(["TEA {goods}.00", sums, payments])
  expect said[3].upper_ascii() == "{name}: 1 DOLLAR."
  expect said.last() == "Everything adds up."
}

// The coupon is as large as the reversal, which mustn't pass for the sum of the savings.
test "a payment that comes back with a minus is read out" (paid: Payments, pick: u8) {
  at = Int(pick) % paid.size
  Payment { way, dollars } = paid[at]
  (label, size) = each((way.text, dollars), (way.slip, dollars), ("TOTAL PAID", total(paid)))
  line = "{label} {each("-#", "#-", "(#)").replace("#", "{size}.00")}"
  offer = each("\n", "JAM {size}.00\n  COUPON -{size}.00")
  expect problems([offer, print(paid, line)])
    == ["Unexplained: minus {size} dollars on line {paid.size + 5}, which reads \"{line}\"."]
}

test "a payment that comes back doesn't pay the rest of the bill" (payment: Payment) {
  (way, size) = (payment.way.text, payment.dollars)
  expect problems([
    "TEA {2 * size}.00",
    "TOTAL {2 * size}.00",
    "{way} {size}.00",
    "{way} -{size}.00",
  ])
    == [
      "After any change, the payments are {size} dollars less than the total.",
      "Unexplained: minus {size} dollars on line 4, which reads \"{way} -{size}.00\".",
    ]
}

test "a minus undoes nothing on a refund, or if the first payment had one too" {
  receipt = each(
    "SHIRT -2.00\nTOTAL -2.00\nVISA 2.00\nVISA -2.00",
    "TEA 2.00\nTOTAL 2.00\nVISA -2.00\nVISA -2.00",
    "TEA 2.00\nTOTAL 2.00\nVISA -2.00\nVISA 2.00",
  )
  expect heard([receipt]).last_items(2)
    == ["Line 4 repeats the payment of 2 dollars.", "Everything adds up."]
}

type Handouts = Int where 0 <= it <= 3

test "cash back and change count once just if they're the same, and the payments then fit" (
  cash_back: Dollars,
  change: Dollars,
  handouts: Handouts,
  has_tip: Bool,
  has_gift_card: Bool,
  is_change_first: Bool,
) {
  handed_back = [0, cash_back, cash_back + change, 9][handouts]
  debit = 20 + handed_back + (if has_tip { 10 } else { 0 }) - if has_gift_card { 5 } else { 0 }
  var back: List<Text> = [
    "{each("CASH BACK", "CASHBACK")} {cash_back}.00",
    "{each("CHANGE ", "CHANGE DUE -")}{change}.00",
  ]
  if is_change_first { back.reverse() }
  said = heard([
    "TEA 20.00\nSUBTOTAL 20.00",
    if has_gift_card { "GIFT CARD 5.00" } else { "" },
    "TOTAL 20.00",
    if has_tip { "TIP 10.00" } else { "" },
    "DEBIT {debit}.00",
    back.join("\n"),
  ])
  is_once = cash_back == change and handed_back == change
  spoken = said.filter(sentence => sentence.starts_with("Cash") or sentence.starts_with("Change"))
  expect spoken.size == if is_once { 1 } else { 2 }
  expect spoken[0].starts_with("Change") == is_change_first
  expect (said.last() == "Everything adds up.") == (is_once or handed_back == cash_back + change)
}

test "change doesn't restate change, and a balance allows for cash back once" {
  paid = "TEA 2.00\nTOTAL 2.00\nDEBIT 7.00"
  expect problems([paid, each("CHANGE 5.00\n", "CASH BACK 5.00\n").repeat(2)])
    == ["After any change, the payments are 5 dollars less than the total."]
  expect problems([paid, "CASH BACK 5.00", "CHANGE 5.00", "BALANCE DUE 0.00"]) == []
}

table Phone | text: Str {
  apple     | "APPLE PAY"
  google    | "GOOGLE PAY"
  samsung   | "SAMSUNG PAY"
  walmart   | "WALMART PAY"
}

// The # stands for the phone or the debit card.
table Label | text: Str {
  bare      | "#"
  masked    | "# XXXX1234"
  branded   | "# VISA"
  total     | "TOTAL #"
  spread    | "#\n"
  declined  | "# DECLINED"
  refund    | "# REFUND"
  balance   | "# BALANCE"
  fee       | "# FEE"
  cash      | "CASH"
  visa      | "VISA"
  card      | "CARD"
  gift_card | "GIFT CARD"
  change    | "CHANGE"
  tip       | "TIP"
  to_pay    | "TO PAY"
}

type Signed = Int where -4 <= it <= 4
type Slip = List<(Label, Signed)> where it.size <= 5

test "a phone is heard and checked just as a debit card is" (phone: Phone, slip: Slip) {
  bill = each(
    "TEA 4.00\nTOTAL 4.00\n@",
    "TEA 4.00\nSUBTOTAL 4.00\n@\nTOTAL 4.00",
    "TOTAL 4.00\nTEA 4.00\n@",
    "TOTAL 4.00\n@\nTEA 4.00",
    "TEA 4.00\n@",
    "TEA -4.00\nTOTAL -4.00\n@",
  )
  receipt =
    bill.replace("@", slip.map(((label, dollars)) => "{label.text} {dollars}.00").join("\n"))
  expect heard([receipt.replace("#", phone.text)]).map(sentence => sentence.upper_ascii())
    == heard([receipt.replace("#", "DEBIT")])
      .map(sentence => sentence.upper_ascii().replace("DEBIT", phone.text))
}

test "what's left to pay only restates the total" {
  expect heard(["TEA 4.00", "TOTAL 4.00", "{each("TO PAY", "YOU PAY", "PLEASE PAY")} 4.00"])
    == heard(["TEA 4.00", "TOTAL 4.00"])
}
