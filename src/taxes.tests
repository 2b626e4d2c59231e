// Prints a receipt twice, with each tax on its label's line and alone on the next. What's said
// about the two must be the same.
import ./hearing { gist, heard, problems }

// The # stands for the amount that was taxed.
table Label  | text: Str {
  plain      | "TAX"
  percent    | "SALES TAX 10%"
  restated   | "TOTAL TAX"
  on         | "TAX 10% on #"
  on_first   | "GST ON # 10.000 %"
  on_alone   | "Tax on #"
  at         | "Tax # @ 10%"
  at_closely | "VAT #@10.00%"
  on_and_at  | "A STATE TAX ON # @ 10%"
  included   | "VAT INCLUDED 10% ON #"
}

table Base | text: Str {
  bare     | "2.00"
  signed   | "£5.00"
  round    | "£2"
  pence    | "50p"
}

// These may or may not be a tenth of the base.
table Figure | text: Str {
  zero       | "0.00"
  bare       | "0.20"
  signed     | "£0.50"
  pence      | "5p"
  coded      | "0.20 GBP"
  negative   | "-0.20"
}

type Place = among_items | before_total | after_total
type Style = in_column | spread
data Tax { label: Label, base: Base, figure: Figure, place: Place }

table Total | text: Str {
  untaxed   | "5.00"
  low       | "5.20"
  high      | "5.50"
  both      | "5.70"
}

data Sale { taxes: List<Tax>, style: Style, has_subtotal: Bool, total: Total }

fn Style.print(self, label: Str, amount: Str) -> Text {
  if self == :in_column { "{label.pad_end(34)}{amount}\n" } else { "{label}\n{amount}\n" }
}

// A tax that's on one line has a line of text after it, so that later lines keep their numbers.
fn Sale.print_taxes(self, place: Place, is_split: Bool) -> Text {
  var text = ""
  for tax in @taxes.filter(tax => tax.place == place) {
    label = tax.label.text.replace("#", tax.base.text)
    indent = " ".repeat(if @style == :in_column { 34 } else { 0 })
    text.add(
      if is_split {
        "{label}\n{indent}{tax.figure.text}\n"
      } else {
        "{"{label} ".pad_end(indent.size)}{tax.figure.text}\nSTORE 12\n"
      }
    )
  }

  text
}

fn Sale.print(self, is_split: Bool) -> Text {
  @style.print("SOAP", "2.00")
    + @print_taxes(:among_items, is_split)
    + @style.print("MILK", "3.00")
    + (if @has_subtotal { @style.print("SUBTOTAL", "5.00") } else { "" })
    + @print_taxes(:before_total, is_split)
    + @style.print("TOTAL", @total.text)
    + @print_taxes(:after_total, is_split)
}

test "a tax reads the same on its label's line and alone on the next" (sale: Sale) {
  expect heard([sale.print(is_split: true)], :pounds)
    == heard([sale.print(is_split: false)], :pounds)
}

test "with no lone amount below it, a tax line's only amount is the tax" {
  below = each("TOTAL 2.20", "-----\n2.20", "2.20 2.20", "2.20 $2", "2.20 EA", "PC 2.20")
  expect heard(["TEA 2.00", "SUBTOTAL 2.00", "TAX 10% on 0.20", below])[3]
    == "Tax 10% on: 20 cents."
}

test "a tax line that has its tax doesn't take the amount below it" {
  tax = each("TAX 0.20", "TAX @ 10% 0.20", "TAX 10% ON 2.00 0.20", "TAX 2.00 @ 10%\n0.20")
  said = heard(["TEA 2.00", "SUBTOTAL 2.00", tax, "1.00", "TOTAL 3.20"])
  expect said[3].ends_with(": 20 cents.") and said[4].ends_with(": 1 dollar added.")
}

test "only a tax line takes the amount below it" {
  expect heard([each("ADD ON 2.00", "LOAN 2.00 @ 10%"), "0.20"])[0] == "2 purchases."
}

test "a product with a tax in its name goes by its price's line, as any other does" {
  expect problems(["TAX GUIDE", "2.00", "2 @ 1.00", "TAX GUIDE", "2.00", "TOTAL 4.00"]) == [
    "Uncertain: line 3, for 2 at 1 dollar each, may belong to Tax guide on line 2 or Tax guide on line 5.",
  ]
}

test "a wrong tax is quoted with both its lines, and later lines keep their numbers" {
  expect problems(["TEA 2.00", "TAX 10% on 2.00", "", "T 0.30", "TOTAL 2.30", "WIN $5"]) == [
    `Unexplained: 2 dollars on line 2, which reads "TAX 10% on 2.00 T 0.30".`,
    `Unexplained: 5 dollars on line 6, which reads "WIN $5".`,
  ]
  expect problems(["TEA 2.00", "TAX 10% on 2.00", "0.30", "TOTAL 2.30", "WIN $5"]) == [
    `Unexplained: 2 dollars on line 2, which reads "TAX 10% on 2.00 0.30".`,
    `Unexplained: 5 dollars on line 5, which reads "WIN $5".`,
  ]
}

// The # stands for the tax, and the ~ for a flag.
table Flagged | text: Str {
  bare        | "#"
  after       | "# ~"
  far_after   | "    #   ~"
  before      | "~  #"
  above       | "~\n#"
}

type BlankLines = Int where 0 <= it <= 3

test "a tax reads the same with a flag, and after blank lines" (
  tax: Tax,
  flagged: Flagged,
  blank_lines: BlankLines,
  total: Total,
) {
  label = tax.label.text.replace("#", tax.base.text)
  flag = each("T", "G", "L", "NF")
  below = "\n".repeat(blank_lines) + flagged.text.replace("#", tax.figure.text).replace("~", flag)
  receipt = match tax.place {
    :among_items => "SOAP 2.00\n#\nMILK 3.00\nTOTAL {total.text}"
    :before_total => "SOAP 2.00\nMILK 3.00\nSUBTOTAL 5.00\n#\nTOTAL {total.text}"
    :after_total => "SOAP 2.00\nMILK 3.00\nTOTAL {total.text}\n#"
  }

  // Blank lines and flags change the lines' numbers, and what's quoted.
  expect gist(heard([receipt.replace("#", "{label}\n{below}")], :pounds))
    == gist(heard([receipt.replace("#", "{label} {tax.figure.text}")], :pounds))
}
