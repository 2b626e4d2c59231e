// Tells the means of payment apart, so that paying twice isn't taken for printing it twice.
import ./lines { Line }
import ./wording

// From the most exact to the vaguest.
pub table Tender | words: Str {
  benefits       | "EBT"
  visa           | "VISA"
  mastercard     | "MASTERCARD"
  amex           | "AMEX"
  discover       | "DISCOVER"
  gift_card      | "GIFT"
  check          | "CHECK CHEQUE"
  bank_card      | "DEBIT CREDIT CONTACTLESS"
  cash           | "CASH"
  any_card       | "CARD"
  unnamed        | ""
}

pub fn of(line: Line) -> Tender {
  Tender.all.first_where(tender => tender.words.words().any(word => wording.says(line, word)))
    else :unnamed
}

// Whether these could be two names for one payment.
pub fn Tender.may_be(self, other: Tender) -> Bool {
  self == other or covers(self, other) or covers(other, self)
}

table covers(vague: Tender, exact: Tender) -> Bool {
  :unnamed   | _               => true
  :any_card  | :cash or :check => false
  :any_card  | _               => true
  :bank_card | :visa or :mastercard or :amex or :discover => true
  _          | _               => false
}

// Whether the payment was declined or undone. On a refund, money is meant to go back.
pub fn is_undone(line: Line, is_refund: Bool) -> Bool {
  wording.says_failed(line) or (wording.says_refund(line) and not is_refund)
}
