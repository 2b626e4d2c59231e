// Item codes, and the other details that may be printed where a name would be.
import ./flags
import ./measures
import ./tokens { Token }

// A shorter number may be part of a name, as in "1000 Island".
const min_code_digits = 5

// The codes of fruit and vegetables are shorter, and are only known by having no name beside them.
const plu_digits = 4

pub fn is_code(token: Token) -> Bool {
  token.text.size >= min_code_digits and token.text.bytes.all(byte => byte.is_digit())
}

// Whether these say no more than an item's code or its count, as "PLU 4131" and "QTY 2" do, or are
// just a percentage.
pub fn is_detail(label: [Token]) -> Bool {
  if label is [number, sign] and number.shape == :number and sign.key == "%" { return true }
  numbers = label.count(token => token.shape == :number)
  has_code = label.any(token => token.shape == :number and token.text.size >= plu_digits)
  label.all(token => match token.shape {
    :symbol => true
    :number => is_code(token) or (numbers == 1 and token.text.bytes.all(byte => byte.is_digit()))
    :word => if has_code {
      is_code_label(token) or flags.may_go_with_code(token)
    } else {
      numbers == 1 and marks_a_quantity(token)
    }
  })
}

pub fn is_code_label(word: Token) -> Bool {
  word.key is "PLU" | "SKU" | "UPC" | "EAN" | "ITEM" | "CODE"
}

fn marks_a_quantity(word: Token) -> Bool {
  word.key is "QTY" | "QUANTITY" | "X" or measures.unit_named(word.key) == :piece
}
