// Receipts made of any lines in any order. Whatever the program makes of them, the rules must hold
// for what it says.
import ./hearing { announced, purchase_sentences }
import ./ledger { Entry }
import ./money { Money }
import ./reading { interpret, lay_out, sentences }
import ./repeats
import ./speech

table Label      | text: Str {
  tea            | "TEA"
  milk           | "554433 OAT MILK"
  heading        | "DAIRY"
  nothing        | ""
  coupon         | "COUPON"
  tea_coupon     | "TEA COUPON"
  coded          | "0011223 / 554433"
  saved          | "YOU SAVED"
  half           | "50% OFF"
  savings        | "TOTAL SAVINGS"
  regular        | "REG"
  net            | "YOUR PRICE"
  deposit        | "CRV"
  refund         | "REFUND"
  returned       | "RETURN TEA"
  void           | "VOID"
  void_tea       | "VOID TEA"
  marked_count   | "2 X TEA"
  labeled_count  | "QTY 2"
  item_count     | "ITEMS 2"
  count          | "2 @ 0.50"
  offer          | "2 FOR 1.00"
  weight         | "0.50 lb"
  rate           | "@ 2.00/lb"
  column         | "2 JAM 0.50"
  named_count    | "TEA 2 @ 0.50"
  counted_coupon | "COUPON 2 @ 0.50"
  foreign        | "£1.00"
  subtotal       | "SUBTOTAL"
  tax            | "TAX"
  taxed          | "TAX 50% ON 2.00"
  tip            | "TIP"
  total          | "TOTAL"
  cash           | "CASH"
  change         | "CHANGE"
}

// There are few amounts, so that sums often fit by chance.
table Figure | text: Str {
  missing    | ""
  zero       | "0.00"
  half       | "0.50"
  one        | "1.00"
  two        | "2.00"
  three      | "3.00"
  less_half  | "-0.50"
  less_one   | "1.00-"
}

data Jumbled { is_indented: Bool, label: Label, figure: Figure, is_in_column: Bool }

type Few = List<Jumbled> where it.size <= 16  // For a test that reads a receipt many times.
type Times = Int where 2 <= it <= 3

fn print(rows: [Jumbled]) -> Text {
  rows
    .map(row => {
      label = "{if row.is_indented { "  " } else { "" }}{row.label.text} "
      label.pad_end(if row.is_in_column { 24 } else { 0 }) + row.figure.text
    })
    .join("\n")
}

// Each has the number of the line that it's printed on.
fn entries(text: Str) -> List<Entry> {
  (receipt, page) = lay_out(text, :dollars)
  var found = copy interpret(receipt, page).entries
  for edit entry in found {
    entry.amount.line = receipt.printed_numbers[entry.amount.line - 1]
  }

  found
}

// The lines of the purchases that were voided, which are only heard as what wasn't charged.
fn voided_lines(text: Str) -> List<Int> {
  (receipt, page) = lay_out(text, :dollars)
  plan = interpret(receipt, page)
  receipt.amounts
    .filter(amount => plan.is_voided(amount))
    .map(amount => receipt.printed_numbers[amount.line - 1])
}

// A regular price is heard in one sum with those of its purchase's repeats.
fn regular_sum(text: Str, owner: Size) -> Money {
  (receipt, page) = lay_out(text, :dollars)
  purchases = interpret(receipt, page).purchases
  bundle = repeats.join(purchases).first_where(found => found.has(owner)) else panic("it's in one")
  bundle.sum(at => purchases[at].regular_price else 0)
}

// The first amount in the words, in cents, as a listener would note it down.
fn first_amount(sentence: Str) -> Int {
  words = sentence.words().list()
  var cents = 0, sign = 1, has_started = false
  for at, word in words {
    unit = words.get(at + 1) else ""
    if word == "minus" and not has_started { sign = -1 }
    if word.to_int() is some(number) and (unit.starts_with("dollar") or unit.starts_with("cent")) {
      cents += if unit.starts_with("dollar") { number * 100 } else { number }
      has_started = true
      if unit is not "dollar" | "dollars" { break }
    } else if has_started and not word.starts_with("dollar") {
      break
    }
  }

  sign * cents
}

fn amount_after_name(sentence: Str) -> Int { first_amount(sentence.cut(':').1 else "") }

test "what's heard adds up to the total, or misses it by just what's said" (
  before: List<Jumbled>,
  after: List<Jumbled>,
) {
  said = sentences("{print(before)}\nTEA 2.00\n{print(after)}\nTOTAL 3.00", :dollars)
  count = purchase_sentences(said).size
  verdict = said.find_where(
    sentence => sentence.ends_with(" to check.") or sentence == "Everything adds up."
  ) else panic("there's a verdict")
  total_at = said.find_where(
    sentence => sentence.starts_with("Total: ") and not sentence.contains(",")
  ) else panic("there's a total")
  if total_at <= count { return }
  var sum = 0
  for sentence in said[1..count + 1] {
    expect amount_after_name(sentence) >= 0
    if sentence.contains(", not charged") { continue }
    sum += amount_after_name(sentence) * if sentence.starts_with("Returned, ") { -1 } else { 1 }
  }

  for sentence in said[count + 1..total_at] {
    if sentence.ends_with(" off the order.") {
      sum -= amount_after_name(sentence)
    } else if sentence.ends_with(" added.")
        or not (sentence.starts_with("Subtotal")
          or sentence.contains("already")
          or sentence.starts_with("Payment")
          or sentence.starts_with("Refund, ")) {
      sum += amount_after_name(sentence)
    }
  }

  for sentence in said[verdict + 1..] {
    if sentence.ends_with("It's taken off the total.")
        or sentence.ends_with("These sums take it off.") {
      sum -= first_amount(sentence)
    } else if sentence.starts_with("The total is")
        or sentence.starts_with("The subtotal and the total") {
      sum += first_amount(sentence) * if sentence.contains(" more ") { 1 } else { -1 }
    }
  }

  expect sum == amount_after_name(said[total_at])
}

test "every amount is spoken, is part of a cost, or restates another" (rows: List<Jumbled>) {
  text = print(rows)
  said = sentences(text, :dollars).join("\n")
  voided = voided_lines(text)
  for entry in entries(text) {
    amount = entry.amount
    words = amount.currency.say(amount.value.abs())
    match entry.role {
      :part(_, :price | :deposit) | :restatement(_) => {}
      :part(_, _) | :quoted if voided.has(amount.line) => expect said.contains(", not charged")
      :part(owner, :regular_price) =>
        expect said.contains(", regularly {amount.currency.say(regular_sum(text, owner))}")
      :void(_, _) =>
        expect said.contains(", not charged") or said.contains("at {words} each, after ")
      :quoted => expect said.contains("marked \"") or said.contains(", for ")
      :unexplained => expect said.lines().any(
        line => line.starts_with("Unexplained")
          and line.contains(words)
          and line.contains(" on line {amount.line},")
      )
      :uncertain_discount(_) => expect said.lines().any(
        line => line.starts_with("Uncertain")
          and line.contains(words)
          and line.contains(" on line {amount.line} ")
      )
      else => expect said.contains(words)
    }
  }
}

// Where each amount begins. All of them look like 0.50, and so does nothing else but the weight.
fn amount_starts(text: Str) -> List<Int> {
  var starts = List<Int>()
  for at, byte in text.bytes {
    if byte == '.' and not text[at + 3..].starts_with(" lb") { starts.push(at - 1) }
  }

  starts
}

// This doesn't rely on the program's list of amounts, or on the roles that it gives them.
test "any amount that's changed to a new value is heard, or changes a cost" (rows: Few) {
  text = print(rows)
  for at in amount_starts(text) {
    changed = "{text[..at]}7.77{text[at + 4..]}"
    said = sentences(changed, :dollars)
    is_any_voided = said.any(sentence => sentence.starts_with("Voided, "))
    if is_any_voided and voided_lines(changed).has(text[..at].count("\n") + 1) { continue }
    if said.any(sentence => sentence.contains("7 dollars 77 cents") or sentence.contains("7.77")) {
      continue
    }

    other = sentences("{text[..at]}7.78{text[at + 4..]}", :dollars)
    expect purchase_sentences(said) != purchase_sentences(other)
  }
}

// The claims are about the first total, so a second would go unchecked.
test "only one amount is the total" (rows: List<Jumbled>) {
  expect entries(print(rows)).count(entry => entry.role == :total) <= 1
}

test "any text at all gets an answer with no control characters" (text: Text, rows: List<Jumbled>) {
  said = sentences(text + print(rows) + text) catch _ { return }
  expect not said.is_empty()
  expect said.all(sentence => not sentence.char_list().any(char => char.is_unsafe_to_print()))
}

// What's said if the lines up to `last` are printed one further down.
fn renumbered(sentence: Str, last: Int) -> Text {
  var text = Text(sentence)
  for number in reverse 1..=last {
    for end in [" ", ",", ":", "."] {
      text = text.replace("ine {number}{end}", "ine {number + 1}{end}")
    }
  }

  text
}

test "a total reads the same above any items, with each line's number as it's printed" (
  rows: Few,
  figure: Figure,
  has_payment: Bool,
) {
  bill = print(rows.filter(row => row.label is not :total | :cash | :change))
  items = "JAM 1.00\n{bill}"
  total = "TOTAL {if figure == :missing { "5.00" } else { figure.text }}"
  payment = if has_payment { "\nCASH 5.00\nCHANGE 2.00\nWIN $9\nBALANCE DUE 0.00" } else { "" }
  below = sentences("{items}\n{total}{payment}", :dollars)
  expect sentences("{total}\n{items}{payment}", :dollars)
    == below.map(sentence => renumbered(sentence, items.count("\n") + 1))
}

// The items in a purchase's sentence, as a listener would count them.
fn items_in(sentence: Str) -> Int {
  if sentence.contains("CRV:") or sentence.lower_ascii().contains("tip:") { return 0 }
  words = (sentence.cut_text(", for ").1 else return 1).words().list()
  is_weight = words.size > 1
    and not words[0].ends_with(",")
    and (words[1].starts_with("pound") or (words[1] == "at" and sentence.contains(" per pound")))
  if is_weight { 1 } else { words[0].trim_chars(ascii_set(".,")).to_int() else 1 }
}

test "the first sentence agrees with the sentences that follow" (rows: List<Jumbled>) {
  // These would make names that a listener can't tell from a fee's or a deposit's.
  plain = rows.filter(row => row.label is not :deposit | :tip or row.figure != :missing)
  said = sentences("TEA 2.00\n{print(plain)}", :dollars)
  bought = purchase_sentences(said).filter(
    sentence => not sentence.starts_with("Voided, ") and not sentence.starts_with("Returned, ")
  )
  expect announced(said, "purchase") == bought.size
  expect announced(said, "return") == said.count(sentence => sentence.starts_with("Returned, "))
  expect announced(said, "void")
    >= said.count(sentence => sentence.starts_with("Voided, ") or sentence.contains(" voided"))
  items = bought.sum(items_in)
  expect said[0].contains(" item") == (items != bought.size)
  if items != bought.size { expect announced(said, "item") == items }
}

// What would be said if no two purchases had the same name.
fn said_apart(text: Str) -> List<Text> {
  (receipt, page) = lay_out(text, :dollars)
  var plan = interpret(receipt, page)
  for at, edit purchase in plan.purchases { purchase.name = "Thing {at}" }
  speech.say(receipt, page, plan)
}

fn items_announced(said: [Text]) -> Int {
  announced(said, if said[0].contains(" item") { "item" } else { "purchase" })
}

test "joining repeats changes neither the items, nor their cost, nor the verdict" (
  rows: Few,
  times: Times,
) {
  items = "TEA 2.00\n{print(rows)}\n".repeat(times)
  (receipt, page) = lay_out(items, :dollars)
  total = interpret(receipt, page).ledger().bill() + each(Money(0), Money(1))
  text = "{items}TOTAL {total.text().trim_suffix("00")}"
  (joined, apart) = (sentences(text, :dollars), said_apart(text))
  expect items_announced(joined) == items_announced(apart)
  (bought, lines) = (purchase_sentences(joined), purchase_sentences(apart))
  expect bought.sum(amount_after_name) == lines.sum(amount_after_name)
  expect joined.size - bought.size == apart.size - lines.size
  expect (joined.last() == "Everything adds up.") == (apart.last() == "Everything adds up.")
}
