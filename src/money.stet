// Amounts of money, and how they're said.

// Prices are whole cents. The other two places are for unit prices, such as 3.499 a gallon.
pub type Money = Decimal(4)

// One printed amount has at most twelve digits before its decimal mark.
pub type Printed = Money where -1_000_000_000_000 < it < 1_000_000_000_000

pub const units_per_cent = 100

pub table Currency | sign: Str | code: Str | one: Str | many: Str | one_cent: Str | cents: Str {
  dollars          | "$"       | "USD"     | "dollar" | "dollars" | "cent"        | "cents"
  pounds           | "£"       | "GBP"     | "pound"  | "pounds"  | "penny"       | "pence"
  euros            | "€"       | "EUR"     | "euro"   | "euros"   | "cent"        | "cents"
}

// The codes that are passed over beside a figure. Only those of a Currency show what it's in, so
// "5.00 CAD" is spoken as the receipt's own.
pub const currency_codes: List<Text> = Currency.all.map(currency => Text(currency.code)) + ["CAD"]

pub fn is_currency_code(word: Str) -> Bool { currency_codes.any(code => code == word) }

pub fn currency_with_code(code: Str) -> Currency? {
  Currency.all.first_where(currency => currency.code == code)
}

pub fn currency_with_sign(sign: Str) -> Currency? {
  Currency.all.first_where(currency => currency.sign == sign)
}

pub fn is_whole_cents(amount: Money) -> Bool { amount.units % units_per_cent == 0 }

// Speech software may read "$1.05" as "dollar one point zero five", so this names both parts.
pub fn Currency.say(self, amount: Money) -> Text {
  sign = if amount < 0 { "minus " } else { "" }
  whole = amount.abs().to_int(:down)
  cents = (amount.abs() - Money(whole)) * 100
  whole_words = "{whole} {if whole == 1 { @one } else { @many }}"
  cent_words =
    "{cents.text().without_trailing_zeros()} {if cents == 1 { @one_cent } else { @cents }}"
  if cents == 0 { return "{sign}{whole_words}" }
  if whole == 0 { return "{sign}{cent_words}" }
  "{sign}{whole_words} {cent_words}"
}

expect Currency.dollars.say(1.05) == "1 dollar 5 cents"
expect Currency.dollars.say(0) == "0 dollars"
expect Currency.dollars.say(3.499) == "3 dollars 49.9 cents"
expect Currency.pounds.say(0.01) == "1 penny"
expect Currency.euros.say(-20) == "minus 20 euros"
