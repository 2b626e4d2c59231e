import ./hearing { heard, problems }

// The # stands for the place below the items where the total is read.
table Sample   | total: Str                            | rest: Str {
  spread       | "TOTAL\n2.20"                         | "TEA\n2.00\nTAX 10% on 2.00\n\n0.20#\nVISA\n2.20"
  paid         | "TOTAL PAID 2.00"                     | "TEA 2.00#"
  refund       | "TOTAL -9.00"                         | "SHIRT -9.00#\nVISA -9.00"
  free         | "TOTAL 0.00"                          | "TEA 2.00\n  COUPON -2.00#"
  tip          | "AMOUNT DUE 3.00"                     | "TEA 2.00\nTIP 1.00#\nCASH 5.00\nCHANGE 2.00"
  included_tax | "TOTAL 6.00"                          | "TEA 6.00#\nVISA 6.00\nVAT 20% 1.00"
  odd_name     | "TOTAL 4.00"                          | "COLGATE TOTAL 4.00#"
  masked_card  | "TOTAL 2.00"                          | "TEA 2.00#\nVISA XXXX1234 2.00"
  phone        | "TOTAL 2.20"                          | "TEA 2.00\nTAX 0.20#\nAPPLE PAY 2.20"
  bought_card  | "TOTAL 5.00"                          | "TEA 2.00\nBIRTHDAY CARD 3.00#\nCASH 9.00\nCHANGE 4.00"
  bought_gift  | "TOTAL 27.00"                         | "TEA 2.00\nGIFT CARD 25.00#\nVISA 27.00"
  only_gift    | "TOTAL 25.00"                         | "GIFT CARD 25.00#\nVISA 25.00"
  spent_gift   | "TOTAL 5.00"                          | "TEA 5.00#\nGIFT CARD 2.00\nVISA 3.00"
  store_credit | "TOTAL 4.00"                          | "TEA 5.00\nSUBTOTAL 5.00\nSTORE CREDIT -1.00#\nVISA 4.00"
  gift_first   | "TOTAL 27.00"                         | "GIFT CARD 25.00\nTEA 2.00#\nVISA 27.00"
  voided       | "TOTAL 2.00"                          | "TEA 2.00\nJAM 3.00\nVOID\nJAM 3.00#\nVISA 2.00"
  void_remark  | "TOTAL 2.00"                          | "TEA 2.00\nVOID#\nCASH 2.00\nBALANCE DUE 0.00"
  with_payment | "TOTAL 2.00\nVISA 2.00"               | "TEA 2.00#"
  with_sums    | "SUBTOTAL 2.00\nTAX 0.20\nTOTAL 2.20" | "TEA 2.00#\nVISA 2.20"
}

test "a total at the top is read after the bill, and before the payments" {
  sample = each(Sample.all)
  said = heard([each("", "CORNER SHOP"), sample.total, sample.rest.replace("#", "")])
  expect said == heard([sample.rest.replace("#", "\n{sample.total}")])
  expect said.last() == "Everything adds up."
}

test "a total that was moved is quoted under its own number" {
  expect problems(["SHOP", "TOTAL 1 299.00", "TV 299.00"])
    == [`Unexplained: a figure on line 2, which reads "TOTAL 1 299.00".`]
}

test "a total stays where it is if something is bought above it, or nothing below" {
  expect problems([each("GIFT CARD", "EASY OFF"), "5.00", "TOTAL 5.00", "WIN $9"])
    == [`Unexplained: 9 dollars on line 4, which reads "WIN $9".`]
  expect heard(["TOTAL 5.00", each("VISA 5.00", "VISA XXXX1234 5.00", "GIFT CARD 5.00")])[0]
    == "0 purchases."
}
