// What a line's words say that it is. Words alone can mislead ("COLGATE TOTAL", "OIL CHANGE"), so
// the line's place and the arithmetic have the last say.
import ./lines { Line }
import ./money
import ./receipts
import ./tokens { Token }

pub type Topic =
  | plain
  | coupon
  | saving
  | discount
  | cancellation
  | refund
  | savings_total
  | regular_price
  | net_price
  | deposit
  | fee
  | subtotal
  | tax
  | total
  | payment
  | change
  | void  // Only the layout gives this and the next, since they have to be among the items.
  | returned

fn word_set(words: Str) -> Set<Text> { Set.of(words.words().map(word => Text(word))) }

const coupon_words = word_set("COUPON COUPONS CPN VOUCHER MFR")
const saving_words = word_set("SAVE SAVED SAVING SAVINGS")

const discount_words =
  word_set("DISCOUNT DISCOUNTS DISC PROMO PROMOTION PROMOTIONS REBATE MARKDOWN MULTIBUY")

const savings_sum_words = word_set("TOTAL SAVED SAVINGS COUPONS DISCOUNTS")
const void_words = word_set("VOID VOIDED CANCEL CANCELED CANCELLED")
const cancellation_words = void_words.union(word_set("CORRECTION"))
const failure_words = word_set("DECLINED REVERSAL REVERSED")
const refund_words = word_set("REFUND RETURN RETURNED")
const regular_words = word_set("REG REGULAR WAS ORIG ORIGINAL")
const net_words = word_set("PRICE NOW")
const deposit_words = word_set("DEPOSIT DEP CRV")
const fee_words = word_set("FEE CHARGE SURCHARGE TIP GRATUITY ROUNDING")
const subtotal_words = word_set("SUBTOTAL SUBTTL")
const tax_words = word_set("TAX TAXES VAT GST HST PST QST")
const any_tax_words = word_set("TAX TAXES VAT SALES TOTAL AMOUNT ON")
const inclusive_words = word_set("INC INCL INCLUDED INCLUDES INCLUDING WITH AFTER")
const total_words = word_set("TOTAL BALANCE BAL DUE AMOUNT PAY")
const change_words = word_set("CHANGE CASHBACK")

const payment_words = word_set(
  "CASH CARD VISA MASTERCARD AMEX DISCOVER DEBIT CREDIT EBT CHECK CHEQUE TEND TENDER TENDERED PAID "
    + "PAYMENT CONTACTLESS"
)

// With "PAY" after it, each of these is a payment by phone.
const phone_words = word_set("APPLE GOOGLE SAMSUNG WALMART")

// Other words that registers print, and that don't name a product.
const filler_words = word_set(
  "SUB GRAND NET ORDER SALE SALES PURCHASE TRANSACTION ITEM ITEMS YOU YOUR THE FOR ANY BUY "
    + "GET FREE OFF TODAY BEFORE EXCL STORE MEMBER CLUB LOYALTY DIGITAL INSTANT SENIOR EMPLOYEE "
    + "MANUFACTURER BONUS STATE CITY COUNTY LOCAL SERVICE BOTTLE GIFT BACK"
).union(Set.of(money.currency_codes))

const register_words = [
  coupon_words,
  saving_words,
  discount_words,
  cancellation_words,
  refund_words,
  regular_words,
  net_words,
  deposit_words,
  fee_words,
  subtotal_words,
  tax_words,
  inclusive_words,
  total_words,
  change_words,
  payment_words,
  filler_words,
]

// A phone stands in for a debit card, so the words "APPLE PAY" are read as "DEBIT".
pub fn with_phones_as_debit(printed: [Text]) -> List<Text> {
  var words = List<Text>()
  for word in printed {
    if word == "PAY" and words.last() is some(maker) and phone_words.has(maker) {
      words[words.size - 1] = "DEBIT"
    } else {
      words.push(word)
    }
  }

  words
}

pub fn words_in(label: [Token]) -> List<Text> {
  with_phones_as_debit(label.filter(token => token.shape == :word).map(token => token.key))
}

pub fn is_register_word(word: Str) -> Bool { register_words.any(words => words.has(word)) }

// Whether the word could tell one product from another.
pub fn is_distinctive(word: Str) -> Bool { word.char_count() > 2 and not is_register_word(word) }

pub fn is_sum_word(word: Str) -> Bool {
  total_words.has(word) or subtotal_words.has(word) or word == "CASH"
}

fn mentions(line: Line, words: Set<Text>) -> Bool { line.words.any(word => words.has(word)) }

pub fn says(line: Line, word: Str) -> Bool { line.words.any(each => each == word) }

pub fn says_regular(line: Line) -> Bool { mentions(line, regular_words) }

// "ORIGINAL RETAIL PRICE" and "MILK WAS" are, but "REGULAR FRIES" isn't.
pub fn is_regular_price(line: Line) -> Bool {
  topic(line) == :regular_price and (is_formal(line) or says(line, "PRICE") or says(line, "WAS"))
}

pub fn says_sum_of_savings(line: Line) -> Bool { mentions(line, savings_sum_words) }

pub fn says_refund(line: Line) -> Bool { mentions(line, refund_words) }

pub fn is_refund_word(word: Str) -> Bool { refund_words.has(word) }

pub fn says_void(line: Line) -> Bool { mentions(line, void_words) }

// Whether the word is no part of the name that a void gives.
pub fn is_void_word(word: Str) -> Bool { void_words.has(word) or word is "ITEM" | "ENTRY" | "LAST" }

pub fn says_offer(line: Line) -> Bool { offer(line) is not none }

pub fn says_failed(line: Line) -> Bool {
  mentions(line, failure_words) or mentions(line, cancellation_words)
}

pub fn says_included(line: Line) -> Bool { mentions(line, inclusive_words) }

// What tells one tax from another: a word such as "CITY" or "GST", a number or a percentage.
pub fn tax_marks(line: Line) -> Set<Text> {
  words = line.words.filter(word => not (any_tax_words.has(word) or inclusive_words.has(word)))
  numbers = line.name.words().filter(word => word.parse_digits(10) is not none)
  Set.of(words + numbers.map(word => Text(word)) + line.percents.map(percent => "{percent}%"))
}

// Whether the line is in a register's own words, so that it can't be the name of a product.
pub fn is_formal(line: Line) -> Bool {
  if topic(line) == :tax
      and (line.percent() is not none or tax_words.has(line.words.last() else "")) {
    return true
  }

  // "TOTAL 2%" is a yogurt.
  not line.words.any(is_distinctive)
    and not (topic(line) == :total and line.percent() is not none and not says_included(line))
}

pub fn topic(line: Line) -> Topic {
  says_total = says(line, "TOTAL")
  if mentions(line, subtotal_words)
      or (says_total and ["SUB", "BEFORE", "EXCL"].any(word => says(line, word)))
      or (says(line, "NET") and says(line, "SALES")) {
    return :subtotal
  }

  if offer(line) is some(kind) {
    if says_total and says(line, "AFTER") { return :subtotal }
    return if says_total or says(line, "TODAY") { :savings_total } else { kind }
  }

  if mentions(line, tax_words) {
    return if says_total and says_included(line) { :total } else { :tax }
  }

  if mentions(line, change_words) or (says(line, "CASH") and says(line, "BACK")) { return :change }

  if names_a_fee(line) { return :fee }

  // What's left on a gift card is neither a payment nor the total.
  if mentions(line, payment_words) {
    return if says(line, "BALANCE") { :plain } else { :payment }
  }

  if says(line, "YOU") and says(line, "PRICE") { return :net_price }
  if mentions(line, total_words) { return :total }
  if mentions(line, cancellation_words) { return :cancellation }
  if mentions(line, refund_words) { return :refund }
  if mentions(line, deposit_words) { return :deposit }
  if mentions(line, fee_words) { return :fee }
  if mentions(line, regular_words) { return :regular_price }
  if mentions(line, net_words) { :net_price } else { :plain }
}

// "CARD FEE" and "TIP AMOUNT" are fees. "VISA CHARGE" and "TOTAL WITH TIP" aren't.
fn names_a_fee(line: Line) -> Bool {
  line.words.any(word => fee_words.has(word) and (word != "CHARGE" or says(line, "SERVICE")))
    and not says(line, "TOTAL")
    and not says_included(line)
}

// Whether a line that stands among the items is a fee or a tip. "TRI TIP 85% LEAN" isn't.
pub fn is_fee(line: Line) -> Bool {
  fee_words.has(line.words.last() else "")
    or ["FEE", "SURCHARGE", "GRATUITY"].any(word => says(line, word))
    or (is_formal(line) and (topic(line) == :fee or says(line, "SERVICE")))
}

fn offer(line: Line) -> Topic? {
  if mentions(line, coupon_words) { return :coupon }
  if mentions(line, saving_words) { return :saving }
  is_sum_off = says(line, "OFF") and (line.percent() is not none or line.words.last() == "OFF")
  if is_sum_off or mentions(line, discount_words) { :discount } else { none }
}

fn reading(label: Str) -> (Topic, Bool) {
  line = receipts.read("{label}   1.00").lines[0]
  (topic(line), is_formal(line))
}

expect reading(each("**** BALANCE", "Amount due", "TOTAL (3 ITEMS)", "TOTAL INCL VAT"))
  == (:total, true)

expect reading(each("COLGATE TOTAL", "TOTAL 2%", "BALANCE BAR")) == (:total, false)
expect reading(each("SUB-TOTAL", "Total before tax")) == (:subtotal, true)
expect reading(each("TOTAL TAX", "SEATTLE TAX", "VAT STANDARD 20%")) == (:tax, true)
expect reading(each("TOTAL SAVINGS", "YOU SAVED TODAY")) == (:savings_total, true)
expect reading(each("VISA CHARGE", "PAID WITH TIP")) == (:payment, true)
expect reading(each("TOTAL WITH TIP", "AMOUNT INCL TIP")) == (:total, true)
expect reading("CARD SAVINGS") == (:saving, true)
expect reading("20% OFF") == (:discount, true)
expect reading(each("OFF BUG SPRAY", "LIFE SAVERS")) == (:plain, false)
