// Prints purchases with the labels of an emailed receipt, and again without them. What's said about
// the two must be the same.
import ./hearing { gist, heard, problems, purchases }

table Name | text: Str {
  shirt    | "SHIRT"
  tv       | "TV"
  coded    | "RUG 554433"
  counted  | "2 X SOCKS"
  returned | "RETURN SHIRT"
  voided   | "VOID SHIRT"
}

// What may stand between a name and its price.
table Piece | text: Str        | in_name: Str {
  code      | "554433"         | ""
  flag      | "NF"             | ""
  count     | "Qty: 2"         | ""
  weight    | "2 lb @ 2.00/lb" | ""
  size      | "SIZE: M"        | ", SIZE M"
  far_size  | "  Size:   XL"   | ", size XL"
  volume    | "Size: 16 oz"    | ", size 16 oz"
  color     | "Color: Blue"    | ", color Blue"
  colour    | "COLOUR:RED"     | ", COLOUR RED"
}

table Label | text: Str {
  missing   | ""
  price     | "Price: "
  item      | "Item price: "
  your      | "YOUR PRICE "
  dashed    | "Price - "
}

table Figure | text: Str {
  bare       | "4.00"
  signed     | "$4.00"
  round      | "$5"
  flagged    | "5.00 T"
  minus      | "-$4.00"
  each_one   | "$2.00 each\n$4.00"
  per_weight | "$2.00/lb\n$4.00"
}

type Pieces = List<Piece> where it.size <= 3
data Item { name: Name, pieces: Pieces, label: Label, figure: Figure, has_coupon: Bool }
type Basket = List<Item> where 1 <= it.size <= 4
type Total = Int where 0 <= it <= 12

fn Item.print(self, name: Str, pieces: [Piece], label: Str) -> Text {
  "{name}\n{pieces.map(piece => "{piece.text}\n").join("")}{label}{@figure.text}\n"
    + if @has_coupon { "  SHIRT COUPON -1.00\n" } else { "" }
}

fn said(items: [Text], total: Int) -> List<Text> {
  gist(heard([items.join(""), "TOTAL {total}.00"]))
}

test "a price reads the same with its label as alone" (basket: Basket, total: Total) {
  expect said(basket.map(item => item.print(item.name.text, item.pieces, item.label.text)), total)
    == said(basket.map(item => item.print(item.name.text, item.pieces, "")), total)
}

test "a size or a color reads as it would in the name" (basket: Basket, total: Total) {
  plain = basket.map(
    item => item.print(
      item.name.text + item.pieces.map(piece => Text(piece.in_name)).join(""),
      item.pieces.filter(piece => piece.in_name.is_empty()),
      "",
    )
  )

  // A code is taken out of a name, and would leave a space before the comma.
  expect said(basket.map(item => item.print(item.name.text, item.pieces, "")), total)
    == said(plain.map(text => text.replace("RUG 554433", "554433 RUG")), total)
}

// The # stands for a code, with its label or without.
table Row | text: Str {
  name    | "LAMP"
  code    | "#"
  priced  | "#  4.00"
  flagged | "# F  4.00"
  short   | "# TV  4.00"
  counted | "#  2 @ 2.00  4.00"
  price   | "4.00"
  coupon  | "  #  -1.00"
  voided  | "VOID #  -4.00"
}

test "a code reads the same with its label as alone" (rows: List<Row>, total: Total) {
  text = rows.map(row => "{row.text}\n").join("")
  code = each(
    "ITEM 554433",
    "Item #: 554433",
    "SKU 554433",
    "UPC:554433",
    "ITEM NO. 554433",
    "Item number: 554433",
  )
  expect said([text.replace("#", code)], total) == said([text.replace("#", "554433")], total)
}

test "a price's label may have a line to itself, or follow a count or a code" {
  price = each("Price:\n$8.00", "Your price\n\n$8.00", "SKU 554433  Price: $8.00", "Price 8.00 G")
  expect purchases(["SOCKS", price]) == ["Socks: 8 dollars."]
  expect purchases(["SOCKS", "Qty: 2   Item price: $8.00"]) == ["Socks: 8 dollars, for 2."]
}

test "an amount's currency code doesn't take the name's place either" {
  expect purchases(["SOCKS", each("Price: USD 8.00", "USD 8.00")]) == ["Socks: 8 dollars."]
}

test "with no name waiting, a labeled price still restates a cost" {
  expect problems(["TEA", "2.00", "  SAVINGS -0.50", "  YOUR PRICE 1.50", "TOTAL 1.50"]) == []
}

test "a size may share its line with the price or the count" {
  expect purchases(["SHIRT", each("Size: M   $15.00", "Size: M  Price: $15.00")])
    == ["Shirt, size M: 15 dollars."]
  expect purchases([each("SHIRT\nSize: M  Qty: 2", "SHIRT  Qty: 2\nSize: M"), "$30.00"])
    == ["Shirt, size M: 30 dollars, for 2."]
}

test "a size below the price joins nothing, and doesn't wait for a price" {
  expect heard(["SHIRT 15.00", "Size: M", "Your price 15.00", "TOTAL 15.00"])
    == heard(["SHIRT 15.00", "TOTAL 15.00"])
}

test "a coupon and a void find a name that a size has joined" {
  rows: List<Str> = ["SHIRT 9.00", "SHIRT", "Size: M", "15.00"]
  expect purchases(rows + ["  SHIRT COUPON -1.00"])[1]
    == "Shirt, size M: 14 dollars, after a coupon of 1 dollar."
  expect purchases(rows + ["VOID SHIRT -15.00"])[1]
    == "Voided, Shirt, size M: 15 dollars, not charged."
}

test "a size in liters isn't a price with the flag L" {
  expect purchases(["WINE", "Size: 0.75 L", "9.00"]) == ["Wine, size 0.75 liters: 9 dollars."]
}

test "a size with no name above it is a name itself" {
  expect purchases(["Size: M", each("", "F", "Price"), "3.00"]) == ["Size: M: 3 dollars."]
}
