// Prints purchases with the name first and the price last, and expects each price under its name.
// The model uses none of the program's code.
import ./hearing { heard, problems, purchases }

// There are few prices, so that a measure often fits its neighbor as well.
type Dollars = Int where 2 <= it <= 4
type Sold = singly | counted | weighed | weighed_on_two_lines
type Place = nowhere | before_measure | after_measure
type Ending = bare_price | beside_last_piece | indented_price

table Code | text: Str {
  long     | "007225003712"
  short    | "4131"
  flagged  | "000000004011KF"
  labeled  | "SKU 123456"
}

// What a line that holds only a flag may say.
const flags: List<Text> = "ABCDEFGHIJKLMNOPQRSTUVWXYZ".char_list().map(letter => "{letter}")
  + ["NF", "FC", "FT", "TF", "KF", "PC"]

// It follows the name and up to three pieces.
data Flag { choice: FlagChoice, pieces_above: Few }
type FlagChoice = Int where 0 <= it < 32
type Few = Int where 0 <= it <= 3

data Item {
  sold: Sold,
  product: Dollars,
  price: Dollars,  // It may not be the product.
  code: Code,
  code_place: Place,
  flag: Flag?,
  is_indented: Bool,
  ending: Ending,
  has_remark: Bool,  // A line of text follows, such as the next heading.
}

type Basket = List<Item> where 1 <= it.size <= 6

const products: List<Text> = ["Tea", "Apples", "Ham", "Rice", "Olives", "Bread"]

fn Item.print(self, name: Str) -> List<Text> {
  var pieces: List<Text> = match @sold {
    :singly => []
    :counted => ["{@product} @ 1.00"]
    :weighed => ["{@product}.00 lb @ 1.00/lb"]
    :weighed_on_two_lines => ["{@product}.00 lb", "@ 1.00/lb"]
  }

  if @code_place == :before_measure { pieces.insert(0, @code.text) }
  if @code_place == :after_measure { pieces.push(@code.text) }
  var rows: List<Text> = [name.upper_ascii()]
  rows.append(pieces.map(piece => if @is_indented { "  {piece}" } else { piece }))
  match @ending {
    :bare_price => rows.push("{@price}.00")
    :indented_price => rows.push("{@price}.00".pad_start(30))
    :beside_last_piece => rows[rows.size - 1] = rows[rows.size - 1].pad_end(26) + "{@price}.00"
  }

  if @flag is some(flag) and rows.size > 1 {
    indent = if @is_indented { "  " } else { "" }
    rows.insert(min(flag.pieces_above + 1, rows.size - 1), indent + flags[flag.choice])
  }

  if @has_remark { rows.push("FRESH PICKS") }
  rows
}

// A short number that shares the price's line, right below the name, could be the end of the name.
fn Item.spoken_name(self, name: Str) -> Text {
  is_beside_price = @sold == :singly and @code_place != :nowhere and @ending == :beside_last_piece
  if is_beside_price and @code == :short { "{name} {@code.text}" } else { name }
}

fn Item.measure(self) -> Text? {
  match @sold {
    :singly => none
    :counted => "{@product} at 1 dollar each"
    :weighed | :weighed_on_two_lines => "{@product} pounds at 1 dollar per pound"
  }
}

test "a name that comes first has the price and the measure that follow it" (basket: Basket) {
  var rows = List<Text>(), bought = List<Text>(), mistakes = List<Text>()
  for at, item in basket {
    rows.append(item.print(products[at]))
    name = item.spoken_name(products[at])
    clause = item.measure().map(measure => ", for {measure}") else ""
    bought.push("{name}: {item.price} dollars{clause}.")
    if item.measure() is some(measure) and item.price != item.product {
      mistakes.push(
        "{name}: {measure} comes to {item.product} dollars, "
          + "but the printed price is {item.price} dollars."
      )
    }
  }

  rows.push("TOTAL".pad_end(25) + "{basket.sum(item => item.price)}.00".pad_start(5))
  expect purchases(rows) == bought
  expect problems(rows) == mistakes
}

const apples = "Apples: 2 dollars 98 cents, for 2 pounds at 1 dollar 49 cents per pound."
const soup = "Soup: 3 dollars, for 3 at 1 dollar each."

test "a count or a code may have a label, and a short name isn't taken for one" {
  expect purchases(["SOUP", each("3", "QTY 1", "x3", "3 EA", "PLU 4131", "#4131 F"), "3.00"])
    == ["Soup: 3 dollars."]
  expect purchases(["SOUP", "554433", "3  1.00  3.00"]) == [soup]
  (row, name) = each(("V8", "V8"), ("12345 OJ", "Oj"), ("ITEM 1", "Item 1"))
  expect purchases(["DRINKS", row, "3.00"]) == ["{name}: 3 dollars."]
}

test "blank lines between the pieces don't take the name away" {
  rows = ["APPLES", "2.00 lb @ 1.49/lb", "2.98", "SOUP", "3 @ 1.00", "3.00"]
  expect purchases([rows.join("\n\n"), "\nBAKERY"]) == [apples, soup]
  at = each(1..6)
  expect purchases([rows[..at].join("\n"), "", rows[at..].join("\n")]) == [apples, soup]
}

test "blank lines around a flag don't take the name away" {
  above = each("SOUP", "SOUP\n")
  below = each("3 @ 1.00", "\n3 @ 1.00")
  expect purchases([above, each("F", "F\nT", "É"), below, "3.00", "BAKERY"]) == [soup]
}

test "other letters are a name, and so is a flag that no name is waiting above" {
  (row, name) = each(("OJ", "Oj"), ("TV", "TV"), ("nf", "Nf"), ("f", "F"), ("茶", "茶"))
  expect purchases(["DRINKS", row, "3.00"]) == ["{name}: 3 dollars."]
  above = each("", "TEA 2.00", "TEA\n2.00", "TEA\nF\n2.00", "TEA 2.00\n554433")
  expect purchases([above, "PC", each("400.00", "T\n400.00")]).last() == "PC: 400 dollars."
}

test "a flag that no bare price follows is still text" {
  expect purchases(["TEA 2.00", "JAM 3.00", "VITAMINS", "C", "  TABLETS 4.00"])[2]
    == "C tablets: 4 dollars."
}

test "a spread purchase is never left out to make the sums work" {
  rows = ["SOUP", each("3 @ 1.00\n3.00", "3 @ 1.00  3.00"), "TEA  2.00", "TOTAL 2.00"]
  expect purchases(rows) == [soup, "Tea: 2 dollars."]
  expect problems(rows) == ["The total is 3 dollars less than the lines above add up to."]
}

test "a coupon finds a code that had a line of its own, and may be spread itself" {
  expect purchases([
    "TEA", "554433", "2.00", "JAM", "3.00", "COUPON", "554433", "-0.50", "TOTAL", "4.50",
  ]) == ["Tea: 1 dollar 50 cents, after a coupon of 50 cents.", "Jam: 3 dollars."]
}

test "of two measures, the one with a unit price is used, and a second unit price is unexplained" {
  expect purchases(["SOUP", "500 ML", "3 @ 1.00", "3.00"]) == [soup]
  expect problems(["SOUP", "3 @ 1.00", "2 @ 1.50", "3.00", "TOTAL 3.00"])
    == [`Unexplained: 1 dollar 50 cents on line 3, which reads "2 @ 1.50".`]
}

test "a receipt that prints the weight and the price above the name is read that way" {
  gap = each("  ", "\n")
  rows: List<Str> = [
    each("", "SHOP\n"),
    "2.00 lb @ 1.49/lb{gap}2.98",
    each("APPLES", "APPLES\n004131", "APPLES\nPANTRY"),
    "3 @ 1.00{gap}3.00",
    "SOUP",
    "TEA",
    "554433",
    "2.00",
  ]
  expect purchases(rows) == [apples, soup, "Tea: 2 dollars."]
}

test "text above a measure that restates an item's price isn't a purchase" {
  item = each("PANTRY\n3 @ 1.00  3.00\nSOUP  3.00", "SOUP  3.00\nORGANIC\n3 @ 1.00  3.00")
  expect purchases([item, "TOTAL  3.00"]) == [soup]
}

test "a price with no name takes neither the next name nor the heading after it" {
  stray = each("1.00", "2 @ 0.50  1.00")
  expect purchases([
    "APPLES",
    "2.00 lb @ 1.49/lb  2.98",
    stray,
    "SOUP",
    "3 @ 1.00",
    "3.00",
    "BAKERY",
  ]).map(sentence => Text(sentence.cut(':').0)) == ["Apples", "Unnamed item on line 3", "Soup"]
}

test "a flag on the code's line doesn't take the name's place, but PC is a product" {
  expect purchases(["BANANAS", "004011 KF", "1.00"]) == ["Bananas: 1 dollar."]
  expect purchases(["ELECTRONICS", "554433 PC", "400.00"]) == ["PC: 400 dollars."]
}

test "a code and a flag read the same on one line as on two" (item: Item, flag: FlagChoice) {
  if flags[flag] == "PC" { return }
  rows = Item { ..item, flag: none, code_place: :nowhere }.print("SOUP")
  if rows[0] != "SOUP" { return }  // The price is beside the name, so nothing can come between.
  (first, second) = each(("004011", flags[flag]), (flags[flag], "004011"))
  rest = rows[1..].join("\n")
  expect purchases(["SOUP", "{first} {second}", rest]) == purchases(["SOUP", first, second, rest])
}

test "a flag on the price's line doesn't take the name's place" {
  expect purchases(["YOGURT", "NF  4.99"]) == ["Yogurt: 4 dollars 99 cents."]
}

test "a flag reads the same beside the price as on the line above" (item: Item, flag: FlagChoice) {
  rows = Item { ..item, flag: none, has_remark: false }.print("SOUP")
  if flags[flag] == "PC" or rows.size == 1 { return }
  last = rows[rows.size - 1]

  // Only a long code is known for one when there's a word beside it.
  if last.contains(item.code.text) and item.code != :long { return }
  above = rows[..rows.size - 1].join("\n") + each("", "\n")
  below = each("", "BAKERY")

  // A blank line parts a weight or a count from the text above it, with a flag or without.
  is_parted = above.ends_with("\n") and last.contains("@")
  expect purchases([above, "{flags[flag]}  {last}", below])
    == purchases([above, if is_parted { "" } else { flags[flag] }, last, below])
}

test "beside a price, PC is a name, and so is a flag that no name is waiting above" {
  expect purchases(["ELECTRONICS", "PC  400.00"]) == ["PC: 400 dollars."]
  expect purchases([each("", "TEA 2.00", "TEA\nT 2.00"), "FT  3.50"]).last()
    == "FT: 3 dollars 50 cents."
}

test "two products whose prices have the same label aren't heard as a double scan" {
  expect purchases(["LAMP", "Item price: $20.00", "RUG", "Item price: $20.00", "Total: $40.00"])
    == ["Lamp: 20 dollars.", "Rug: 20 dollars."]
  expect purchases(["ITEM 554433  20.00", "ITEM 554434  20.00"])
    == ["Unnamed item on line 1: 20 dollars.", "Unnamed item on line 2: 20 dollars."]
}

test "a capital in angle brackets isn't spoken" {
  expect purchases(["2X4 STUD <A>  3.98"]) == ["2X4 stud: 3 dollars 98 cents."]
}

type Letter = Int where 0 <= it < 26

test "a capital in angle brackets changes nothing, wherever it follows a name" (
  item: Item,
  letter: Letter,
  after: Few,
) {
  name = each("SOUP", "SOUP 2%", "EGGS 12", "TV", "BAG FEE")
  rows = Item { ..item, flag: none, has_remark: false }.print(name)
  plain = rows.join("\n")
  flag = "<{flags[letter]}>"
  var spread = copy rows
  if rows.size > 1 { spread.insert(min(after + 1, rows.size - 1), flag) }
  flagged = each(
    name + each(" ", "", "   ") + flag + plain[name.size..],
    "{plain} {flag}",
    spread.join("\n"),
  )
  expect heard([flagged, "TOTAL 3.00"]) == heard([plain, "TOTAL 3.00"])
}

test "other things in angle brackets are part of the name" {
  expect purchases(["STUD <{each("AB", "a", "2")}> PINE  3.00"])[0].starts_with("Stud <")
}
