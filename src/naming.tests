// Prints purchases with the name first and the price last, and expects each price under its name.
// The model uses none of the program's code.
import ./hearing { problems, purchases }

// There are few prices, so that a measure often fits its neighbor as well.
type Dollars = Int where 2 <= it <= 4
type Sold = singly | counted | weighed | weighed_on_two_lines
type Place = nowhere | before_measure | after_measure
type Ending = bare_price | beside_last_piece | indented_price

table Code | text: Str {
  long     | "007225003712"
  short    | "4131"
  flagged  | "000000004011KF"
  labeled  | "SKU 123456"
}

data Item {
  sold: Sold,
  product: Dollars,
  price: Dollars,  // It may not be the product.
  code: Code,
  code_place: Place,
  is_indented: Bool,
  ending: Ending,
  has_remark: Bool,  // A line of text follows, such as the next heading.
}

type Basket = List<Item> where 1 <= it.size <= 6

const products: List<Text> = ["Tea", "Apples", "Ham", "Rice", "Olives", "Bread"]

fn Item.print(self, name: Str) -> List<Text> {
  var pieces: List<Text> = match @sold {
    :singly => []
    :counted => ["{@product} @ 1.00"]
    :weighed => ["{@product}.00 lb @ 1.00/lb"]
    :weighed_on_two_lines => ["{@product}.00 lb", "@ 1.00/lb"]
  }

  if @code_place == :before_measure { pieces.insert(0, @code.text) }
  if @code_place == :after_measure { pieces.push(@code.text) }
  var rows: List<Text> = [name.upper_ascii()]
  rows.append(pieces.map(piece => if @is_indented { "  {piece}" } else { piece }))
  match @ending {
    :bare_price => rows.push("{@price}.00")
    :indented_price => rows.push("{@price}.00".pad_start(30))
    :beside_last_piece => rows[rows.size - 1] = rows[rows.size - 1].pad_end(26) + "{@price}.00"
  }

  if @has_remark { rows.push("FRESH PICKS") }
  rows
}

fn Item.measure(self) -> Text? {
  match @sold {
    :singly => none
    :counted => "{@product} at 1 dollar each"
    :weighed | :weighed_on_two_lines => "{@product} pounds at 1 dollar per pound"
  }
}

test "a name that comes first has the price and the measure that follow it" (basket: Basket) {
  var rows = List<Text>(), bought = List<Text>(), mistakes = List<Text>()
  for at, item in basket {
    name = products[at]
    rows.append(item.print(name))
    clause = item.measure().map(measure => ", for {measure}") else ""
    bought.push("{name}: {item.price} dollars{clause}.")
    if item.measure() is some(measure) and item.price != item.product {
      mistakes.push(
        "{name}: {measure} comes to {item.product} dollars, "
          + "but the printed price is {item.price} dollars."
      )
    }
  }

  rows.push("TOTAL".pad_end(25) + "{basket.sum(item => item.price)}.00".pad_start(5))
  expect purchases(rows.map(row => row[..])) == bought
  expect problems(rows.map(row => row[..])) == mistakes
}
