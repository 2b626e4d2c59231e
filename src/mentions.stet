// Finds the purchase that a discount mentions, by its item code or by its name.
import unicode
import ./layout { Layout }
import ./lines { Line }
import ./neighbors { Neighbors }
import ./plan { Purchase }
import ./wording

// A longer list of guesses is no use to someone who's listening.
const max_suggestions = 3

// A mention is exact if it gives the item's code, or most of its name. `owners` is empty if it fits
// too many purchases to list.
pub data Mention { owners: List<Size>, is_exact: Bool }

// `by_title` has the purchases that have each title, and `by_word` those that have each word. Both
// are grouped by name.
pub type Index {
  purchases: List<Purchase>,
  by_code: Map<Text, List<Size>> = Map(),
  title_words: Set<Text> = Set(),
  by_title: Map<List<Text>, Map<Text, List<Size>>> = Map(),
  by_word: Map<Text, Map<Text, List<Size>>> = Map(),
}

fn keywords(words: [Text]) -> List<Text> { Set.of(words.filter(wording.is_distinctive)).keys() }

// All that tells a name from others, in a fixed order. Unlike its keywords, this has "TV" and "2%".
fn title(name: Str) -> List<Text> {
  words = wording.with_phones_as_debit(
    unicode.upper(name).replace(", ", " ").words().map(word => Text(word))
  )
  Set.of(words.filter(word => not wording.is_register_word(word))).keys().sorted()
}

pub fn Index.new(layout: Layout, purchases: [Purchase]) -> Index {
  common = common_words(layout, purchases)
  var index = Index { purchases }
  for at, purchase in purchases {
    for code in purchase.codes { index.by_code.get_or_insert(code, []).push(at) }
    whole = title(purchase.name)
    index.title_words.extend(whole)
    if not whole.is_empty() {
      index.by_title.get_or_insert(whole, Map()).get_or_insert(purchase.name, []).push(at)
    }

    words = keywords(purchase.words)
    for word in words {
      if common.has(word) and words.size > 1 { continue }
      index.by_word.get_or_insert(word, Map()).get_or_insert(purchase.name, []).push(at)
    }
  }

  index
}

// "KROGER SAVINGS" isn't about "KROGER MILK". A store's own name shows in the receipt's heading, or
// on more discounts than purchases.
fn common_words(layout: Layout, purchases: [Purchase]) -> Set<Text> {
  var excess = Map<Text, Int>()
  for row in layout.rows {
    if row.is_reduction() {
      for word in keywords(row.line.words) { excess.increment(word) }
    }
  }

  for purchase in purchases {
    for word in keywords(purchase.words) { excess.get_or_insert(word, 0) -= 1 }
  }

  var common = Set.of(excess.filter_map((word, count) => if count > 0 { Text(word) } else { none }))
  if layout.rows.first() is some(heading) and heading.line.is_only_text() {
    common.extend(heading.line.words)
  }

  common
}

pub fn Index.find(self, line: Line, row: Size, sides: Neighbors) -> Mention? {
  for code in line.codes {
    if @by_code.get(code) is some(owners) {
      return Mention { owners: [@nearest(owners, row)], is_exact: true }
    }
  }

  @find_by_title(line, row, sides) else @find_by_words(line, row, sides)
}

// The line spells out a whole name, and has no word of any other.
fn Index.find_by_title(self, line: Line, row: Size, sides: Neighbors) -> Mention? {
  words = title(line.name).filter(word => @title_words.has(word))
  groups = try @by_title.get(words)

  // "MILK COUPON" beside the oat milk may be for that, even if plain milk was bought as well.
  var owners = sides.both().filter(at => Set.of(title(@purchases[at].name)).has_all(Set.of(words)))
  if owners.is_empty() { owners = @one_of_each(groups, row) }

  is_exact = owners is [only] and words.size * 2 > title(@purchases[only].name).size
  Mention { owners, is_exact }
}

fn Index.find_by_words(self, line: Line, row: Size, sides: Neighbors) -> Mention? {
  words = keywords(line.words).filter(word => @by_word.has(word))
  rarest = try words.min_by(word => @by_word[word].size)
  groups = @by_word[rarest]

  near = sides.both().filter(at => groups.has(@purchases[at].name))
  far = @one_of_each(groups, row)
  best = (near + far).map(at => @shared(words, at)).max() else 0

  // The neighbors win a tie, so that a coupon beside one of several milks goes with that one.
  var owners = near.filter(at => @shared(words, at) == best)
  if owners.is_empty() { owners = far.filter(at => @shared(words, at) == best) }
  is_exact = owners is [only] and best * 2 > keywords(@purchases[only].words).size
  Mention { owners, is_exact }
}

// The nearest purchase of each name, or none at all if there are too many names to list.
fn Index.one_of_each(self, groups: Map<Text, List<Size>>, row: Size) -> List<Size> {
  if groups.size > max_suggestions { return [] }
  groups.map((_, members) => @nearest(members, row))
}

fn Index.shared(self, words: [Text], at: Size) -> Int {
  words.count(word => @purchases[at].words.has(word))
}

// Of several purchases of one product, this is the last above the row, or else the first below it.
fn Index.nearest(self, owners: [Size], row: Size) -> Size {
  owners[max(owners.partition_point(at => @purchases[at].row < row) - 1, 0)]
}
