// Lines as they're first read. Between a name and its price, a tax flag or a price's label is
// dropped, and a size or a color joins the name. Anywhere else, they're names.
import ./amounts { Amount }
import ./attributes
import ./flags
import ./items { CountLine }
import ./labels
import ./lines { Line }
import ./money { Currency }
import ./name_counts
import ./tokens { Token }

// What a line is if a name is waiting above it. A flagged price has only a flag for its name.
pub type Kind = flag | price_label | attribute | flagged_price | other

pub data Draft {
  line: Line,
  kind: Kind,
  amount_count: Size,
  count_line: CountLine?,
  name_above: Size? = none,  // The draft that was waiting for its price when this one was read.
}

// Adds the row's amounts to `listed`.
pub fn Draft.new(
  row: [Token],
  number: Int,
  follows_break: Bool,
  currency: Currency,
  edit listed: List<Amount>,
) -> Draft {
  listed_before = listed.size
  (line, label) = lines.read(row, number, follows_break, currency, edit listed)
  kind = kind_of(row, label, line)
  Draft {
    line,
    kind,
    amount_count: listed.size - listed_before,
    count_line: items.read_printed(row, number),
  }
}

fn kind_of(row: [Token], label: [Token], line: Line) -> Kind {
  if flags.is_alone(row) { return :flag }
  if labels.is_price_label(row) { return :price_label }
  if attributes.is_attribute(row) { return :attribute }
  if line.price is not none and flags.is_flag_and_codes(label) { :flagged_price } else { :other }
}

fn Draft.is_extra(self) -> Bool { @kind is :flag | :price_label | :attribute }

// The name that's waiting for its price, and whether the labels come off the rows below it. A size
// with no name above it waits as a name does, but takes no labels, since it's more likely below its
// own price, and a "Your price" below it restates that.
pub type Wait { name: Size? = none, pub readonly takes_labels: Bool = false }

pub fn Wait.new() -> Wait { Wait {} }

// Tells the draft at `at` which name is waiting above it, and moves on past it.
pub fn Wait.pass(edit self, edit draft: Draft, at: Size) {
  draft.name_above = @name
  if draft.line.price is none and draft.line.is_detail { return }
  self = if not draft.line.is_name() {
    Wait {}
  } else if draft.is_extra() {
    Wait { name: @name else at, takes_labels: @takes_labels or draft.kind != :attribute }
  } else {
    Wait { name: at, takes_labels: true }
  }
}

// Goes back to the name above a line that's about to be read again. What its first half did to
// `takes_labels` stands, so "2.00 POUNDS", which read as a price, has ended the wait for a label.
// README.md gives that as a known fault.
pub fn Wait.take_back(edit self, half: Draft) { @name = half.name_above }

// The lines, without the words between a name and its price that would pass for another name.
pub fn close_up(take drafts: List<Draft>) -> List<Line> {
  var dropped = Set<Size>()
  for at in 0..drafts.size {
    name = drafts[at].name_above else continue
    if drafts[at].kind == :flagged_price { drop_name(edit drafts[at].line) }
    is_its_price =
      drafts[at].line.lacks_name() or (drafts[at].is_extra() and drafts[at].line.price is not none)
    if not is_its_price { continue }
    if drafts[name + 1..=at].any(draft => draft.kind == :attribute) {
      set_count_aside(edit drafts[name].line)
    }

    for extra in name + 1..=at {
      if drafts[extra].kind == :attribute {
        drafts.edit_two(
          name,
          extra,
          (first, second) => join_attribute(edit first.line, edit second.line),
        )
      }

      if drafts[extra].is_extra() and drafts[extra].line.is_only_text() { dropped.add(extra) }
    }
  }

  // A blank line beside one of these is inside a purchase, so it parts nothing.
  for at in dropped { drafts[at + 1].line.follows_break = false }
  var kept = List<Line>()
  for at, draft in take drafts {
    if not dropped.has(at) { kept.push(draft.line) }
  }

  kept
}

fn join_attribute(edit name: Line, edit attribute: Line) {
  set_count_aside(edit attribute)
  name.name += attributes.name_suffix(attribute.name)
  name.count = name.count else attribute.count
  name.words.extend(attribute.words)
  name.codes.extend(replace(edit attribute.codes, []))
  name.percents.extend(replace(edit attribute.percents, []))
  drop_name(edit attribute)
}

// "QTY 2" is only known for a count at the end of a name, so it comes out before more is added.
fn set_count_aside(edit line: Line) {
  counted = name_counts.find_labeled(line) else return
  line.name = counted.name
  line.count = counted.count
}

fn drop_name(edit line: Line) {
  // A blank line can still part a weight from the text above it.
  follows_break = line.follows_break and line.measure is not none
  line = Line { ..line, name: "", words: [], is_detail: true, follows_break }
}
