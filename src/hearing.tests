// Helpers for tests that give a receipt's rows, and compare what's said.
import ./reading

pub fn heard(rows: [Str]) -> List<Text> { reading.sentences(rows.join("\n")) }

// The sentences of the purchases.
pub fn purchases(rows: [Str]) -> List<Text> {
  sentences = heard(rows)
  count = sentences[0].cut(' ').0.to_int() else panic("the count comes first")
  sentences[1..count + 1]
}

// The sentences after the verdict.
pub fn problems(rows: [Str]) -> List<Text> {
  sentences = heard(rows)
  if sentences.last() == "Everything adds up." { return [] }
  verdict =
    sentences.find_where(sentence => sentence.ends_with(" to check.")) else panic("no verdict")
  sentences[verdict + 1..]
}
