// Helpers for tests that give a receipt's rows, and compare what's said.
import ./money { Currency }
import ./reading

pub fn heard<Row: Shown>(rows: [Row], currency: Currency? = none) -> List<Text> {
  reading.sentences(rows.map(row => "{row}").join("\n"), currency)
}

pub fn purchases<Row: Shown>(rows: [Row]) -> List<Text> { purchase_sentences(heard(rows)) }

// The sentences of the purchases, the voided ones and the returns.
pub fn purchase_sentences(sentences: [Text]) -> List<Text> {
  voided = sentences.count(sentence => sentence.contains(", not charged"))
  sentences[1..=announced(sentences, "purchase") + voided + announced(sentences, "return")]
}

// How many of these the first sentence says that there are.
pub fn announced(sentences: [Text], noun: Str) -> Int {
  part = sentences[0].split_text(", ").first_where(each => each.contains(noun)) else return 0
  part.cut(' ').0.to_int() else panic("the count comes first")
}

// The sentences after the verdict.
pub fn problems<Row: Shown>(rows: [Row]) -> List<Text> {
  sentences = heard(rows)
  if sentences.last() == "Everything adds up." { return [] }
  verdict =
    sentences.find_where(sentence => sentence.ends_with(" to check.")) else panic("no verdict")
  sentences[verdict + 1..]
}
