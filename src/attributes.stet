// A size or a color that's printed on a line of its own, below a name.
import ./tokens { Token }

// Whether the row begins as "Size: M" does.
pub fn is_attribute(row: [Token]) -> Bool {
  row is [word, colon, ..] and word.key is "SIZE" | "COLOR" | "COLOUR" and colon.key == ":"
}

// What an attribute's line adds to a name, such as ", size M".
pub fn name_suffix(printed: Str) -> Text {
  (word, value) = printed.cut(':')
  ", {word.trim().lower_ascii()} {(value else "").trim()}".trim_end()
}
