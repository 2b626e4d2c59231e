// Helpers for tests that print an amount, or expect to hear one. They work on plain Ints, and must
// use none of the program's wording or arithmetic, or one slip would change both.

// `between` marks the thousands, and `mark` the cents.
pub fn in_figures(cents: Int, between: Str = "", mark: Str = ".") -> Text {
  whole = (cents.abs() / 100).with_commas().replace(",", between)
  "{if cents < 0 { "-" } else { "" }}{whole}{mark}{(cents.abs() % 100).zero_pad(2)}"
}

pub fn in_words(cents: Int) -> Text {
  if cents < 0 { return "minus {in_words(-cents)}" }
  dollars = (cents / 100).with_noun("dollar", "dollars").replace(",", "")
  rest = (cents % 100).with_noun("cent", "cents")
  if cents % 100 == 0 { dollars } else if cents < 100 { rest } else { "{dollars} {rest}" }
}

expect in_figures(-123405) == "-1234.05"
expect in_figures(123405, " ", ",") == "1 234,05"
expect in_words(-123401) == "minus 1234 dollars 1 cent"
