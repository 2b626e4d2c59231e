import ./hearing { purchases }

type Part = Int where 1 <= it <= 16

table Unit | text: Str | one: Str {
  gallon   | "GAL"     | "gallon"
  pound    | "LB"      | "pound"
  ounce    | "oz"      | "ounce"
  liter    | "LITRES"  | "liter"
  kilogram | "KG"      | "kilogram"
}

test "in a name, a fraction takes one of its unit just if it's below one" (
  top: Part,
  bottom: Part,
  unit: Unit,
) {
  if bottom == 1 { return }  // "2/1 GAL" is two of one gallon.
  (start, has_whole) = each(
    ("Milk ", false),
    ("Milk 2% ", false),
    ("V8 ", false),
    ("Milk 1 ", true),
    ("Milk 2-", true),
  )
  name = "{start}{top}/{bottom}"
  plural = if has_whole or top >= bottom { "s" } else { "" }
  expect purchases(["{name}{each(" ", "")}{unit.text}  3.00"])
    == ["{name} {unit.one}{plural}: 3 dollars."]
}

test "the number in a name isn't the whole part of the fraction after it" {
  expect purchases(["V8 1/2 GAL  3.00"]) == ["V8 1/2 gallon: 3 dollars."]
}
