// Rings up generated goods, voids and returns on a plain register, and compares what's said with
// what's in the bag. The model uses none of the program's code.
import ./hearing { heard }
import ./spelling { in_words }

// There are few names and prices, so that a void often fits several purchases.
table Product | text: Str {
  tea         | "Tea"
  ham         | "Ham"
  figs        | "Figs"
}

type Dollars = Int where 2 <= it <= 6
type Pieces = Int where 1 <= it <= 3
type Style = at_unit_price | marked | labeled | scanned

data Goods { product: Product, each_for: Dollars, count: Pieces, style: Style }
data Void { product: Product?, size: Dollars, has_minus: Bool, is_announced: Bool }
type Step = buy(Goods, has_coupon: Bool) | void(Void) | take_back(Goods)
type Steps = List<Step> where it.size <= 10
type Printed = Int where 0 <= it <= 12

data Rung {
  goods: Goods,
  cost: Int,
  left: Int,
  coupons: Int,
  is_return: Bool,
  is_voided: Bool = false,
  repeats: Int = 1,
}

data Register {
  rows: List<Text> = [],
  rung: List<Rung> = [],
  voids: Int = 0,
  total: Int = 0,
  uncertain: List<Text> = [],
  unexplained: List<Text> = [],
}

fn dollars(amount: Int) -> Text { in_words(100 * amount) }

fn Goods.print(self, prefix: Str, price: Int) -> List<Text> {
  name = @product.text.upper_ascii()
  match @style {
    :at_unit_price => ["{prefix}{name}  {@count} @ {@each_for}.00  {price}.00"]
    :marked => ["{prefix}{@count} X {name}  {price}.00"]
    :labeled => ["{prefix}{name}", "QTY {@count}", "{price}.00"]
    :scanned => ["{prefix}{name} 00787420001{@each_for}  {price}.00 F"]
  }
}

fn Register.ring_up(edit self, goods: Goods, has_coupon: Bool, is_return: Bool) {
  if goods.style == :scanned and goods.count > 1 {
    for _ in 0..goods.count { @ring_up(Goods { ..goods, count: 1 }, has_coupon, is_return) }
    return
  }

  price = goods.count * goods.each_for * if is_return { -1 } else { 1 }
  @rows.append(goods.print(if is_return { "RETURN " } else { "" }, price))
  if has_coupon { @rows.push("  COUPON  -1.00") }
  coupons = if has_coupon { 1 } else { 0 }
  cost = price - coupons
  @rung.push(Rung { goods, cost, left: goods.count, coupons, is_return })
  @total += cost
}

fn Void.may_undo(self, rung: Rung) -> Bool {
  not rung.is_return and not rung.is_voided and (@product is none or @product == rung.goods.product)
}

fn Void.is_for_one_of(self, rung: Rung) -> Bool {
  rung.goods.style == :at_unit_price and rung.goods.each_for == @size and rung.left > 1
}

fn Register.void(edit self, void: Void) {
  name = void.product?.text else "ITEM"
  if void.is_announced { @rows.push("** VOID **") }
  line = "{if void.is_announced { "" } else { "VOID " }}{name} {if void.has_minus { "-" } else { "" }}{void.size}.00"
  @rows.push(line)
  whole = @rung.find_last_where(rung => void.may_undo(rung) and rung.cost == void.size)
  one = @rung.find_last_where(rung => void.may_undo(rung) and void.is_for_one_of(rung))
  if whole is some(at) {
    @rung[at].is_voided = true
  } else if one is some(at) {
    @rung[at].left -= 1
    @rung[at].cost -= void.size
  } else if void.has_minus {
    @uncertain.push(
      "Uncertain: a void of {dollars(void.size)} on line {@rows.size} matches no purchase. "
        + "It's taken off the total."
    )
  } else {
    @unexplained.push(
      "Unexplained: {dollars(void.size)} on line {@rows.size}, which reads \"{line}\"."
    )
    return
  }

  if (whole else one) is not none { @voids += 1 }
  @total -= void.size
}

fn Rung.is_plain(self) -> Bool {
  not @is_return and not @is_voided and @goods.style != :at_unit_price and @goods.count == 1
}

fn Rung.is_repeat_of(self, other: Rung) -> Bool {
  @is_plain()
    and other.is_plain()
    and @goods.product == other.goods.product
    and @goods.each_for == other.goods.each_for
}

// Each of these gets a sentence.
fn Register.joined(self) -> List<Rung> {
  var joined = List<Rung>()
  for rung in @rung {
    if joined.find_where(earlier => rung.is_repeat_of(earlier)) is some(at) {
      joined[at].repeats += 1
      joined[at].cost += rung.cost
      joined[at].coupons += rung.coupons
    } else {
      joined.push(rung)
    }
  }

  joined
}

fn Rung.sentence(self) -> Text {
  name = @goods.product.text
  gone = @goods.count - @left
  if @is_voided {
    several = if gone > 0 { ", in {gone + 1} voids" } else { "" }
    return "Voided, {name}: {dollars(@cost + gone * @goods.each_for)}, not charged{several}."
  }

  var said = if @is_return {
    "Returned, {name}: {dollars(-@cost)} back"
  } else {
    "{name}: {dollars(@cost)}"
  }

  if @repeats > 1 {
    said += ", for {@repeats} at {dollars(@goods.each_for)} each"
  } else if @goods.style == :at_unit_price {
    said += ", for {@left} at {dollars(@goods.each_for)} each"
  } else if @left > 1 {
    said += ", for {@left}"
  }

  if gone > 0 {
    said += ", after {gone} {if gone == 1 { "was" } else { "were" }} voided"
  }

  for number in 1..=@coupons {
    said += if number == 1 { ", after" } else if number == @coupons { " and" } else { "," }
    said += " a coupon of 1 dollar"
  }

  said + "."
}

fn Register.sentences(self, printed: Int?) -> List<Text> {
  kept = @rung.filter(rung => not rung.is_return and not rung.is_voided)
  (items, returns) = (kept.sum(rung => rung.left), @rung.count(rung => rung.is_return))
  purchases = @joined().count(rung => not rung.is_return and not rung.is_voided)
  var first = purchases.with_noun("purchase", "purchases")
  if items != purchases { first += ", {items} items" }
  if @voids > 0 { first += ", {@voids.with_noun("void", "voids")}" }
  if returns > 0 { first += ", {returns.with_noun("return", "returns")}" }

  var problems = @uncertain + @unexplained
  if printed is some(count) and returns == 0 and count != items and count != kept.size {
    problems.push(
      "The receipt counts {count.with_noun("item", "items")}, but its lines come to {items}."
    )
  }

  verdict: Text = if problems.is_empty() {
    "Everything adds up."
  } else {
    "{problems.size.with_noun("thing", "things")} to check."
  }

  var said: List<Text> = ["{first}."]
  said.append(@joined().map(rung => rung.sentence()))
  said + ["Total: {dollars(@total)}.", verdict] + problems
}

fn run(steps: [Step]) -> Register {
  var register = Register {}
  for step in steps {
    match step {
      :buy(goods, has_coupon) => register.ring_up(goods, has_coupon, false)
      :void(void) => register.void(void)
      :take_back(goods) => register.ring_up(goods, false, true)
    }
  }

  register
}

test "what's said is what the register rang up" (steps: Steps, printed: Printed?) {
  register = run(steps)
  count = printed.map(number => "ITEMS SOLD {number}") else ""
  expect heard([register.rows.join("\n"), "TOTAL {register.total}.00", count])
    == register.sentences(printed)
}

test "a total that forgot the voids changes no purchase, and never adds up" (steps: Steps) {
  register = run(steps)
  charged = run(steps.filter(step => step is not :void(_))).total
  if charged == register.total { return }
  said = heard([register.rows.join("\n"), "TOTAL {charged}.00"])
  count = register.joined().size
  expect said[..=count] == register.sentences(none)[..=count]
  expect said.has(
    "The total is {dollars(charged - register.total)} more than the lines above add up to."
  )
}
