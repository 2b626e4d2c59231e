// Helpers for tests that give a receipt's rows, and compare what's said.
import ./money { Currency }
import ./reading

pub fn heard<Row: Shown>(rows: [Row], currency: Currency? = none) -> List<Text> {
  reading.sentences(rows.map(row => "{row}").join("\n"), currency)
}

pub fn purchases<Row: Shown>(rows: [Row]) -> List<Text> { purchase_sentences(heard(rows)) }

// The sentences of the purchases, the voided ones and the returns.
pub fn purchase_sentences(sentences: [Text]) -> List<Text> {
  voided = sentences.count(sentence => sentence.contains(", not charged"))
  sentences[1..=announced(sentences, "purchase") + voided + announced(sentences, "return")]
}

// How many of these the first sentence says that there are.
pub fn announced(sentences: [Text], noun: Str) -> Int {
  part = sentences[0].split_text(", ").first_where(each => each.contains(noun)) else return 0
  part.cut(' ').0.to_int() else panic("the count comes first")
}

// The sentences after the verdict.
pub fn problems<Row: Shown>(rows: [Row]) -> List<Text> {
  sentences = heard(rows)
  if sentences.last() == "Everything adds up." { return [] }
  verdict =
    sentences.find_where(sentence => sentence.ends_with(" to check.")) else panic("no verdict")
  sentences[verdict + 1..]
}

// A quote gives a line as it was printed, so it's left out where two spellings are compared.
pub fn without_quotes(sentences: [Text]) -> List<Text> {
  sentences.map(sentence => sentence.split('"').list().chunks(2).map(pair => pair[0]).join(""))
}

const digits = ascii_set("0123456789")

// What's said without quotes or line numbers, for receipts that differ in their lines too.
pub fn gist(sentences: [Text]) -> List<Text> {
  without_quotes(sentences).map(sentence => {
    parts = sentence.replace("Line ", "line ").split_text("line ").list()
    parts[0] + parts[1..].map(part => Text(part[part.skip(0, digits)..])).join("")
  })
}

expect gist([`Line 4 is "TEA 2.00" on line 12, for 3.`]) == [" is  on , for 3."]
