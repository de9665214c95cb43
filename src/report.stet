// The plan in words, for the screen and for printing: the bench list, and each recipe's details.
import decimal
import ./allocation { Outcome }
import ./entry
import ./money { Cents, Money }
import ./needs { Need, Pick }
import ./pieces
import ./plan { Outlook, Plan }
import ./sheet { Kind, Recipe, Sheet }
import ./warnings { Verdict, Warning }

pub type Emphasis = plain | heading | title | warning
pub data Line { text: Text, emphasis: Emphasis = :plain }

fn title(text: Str) -> Line { Line { text, emphasis: :title } }

table warning_words(warning: Warning) -> Str {
  :stems_needed => "an order will need some of these stems once the list is bought"
  :outranked    => "a higher order will need these stems once the list is bought"
  :other_stems  => "it gets other stems once the list is bought"
}

fn warning_line(warning: Warning) -> Line {
  Line { text: "    {warning_words(warning)}", emphasis: :warning }
}

pub fn amount(money: Money) -> Text { cents_amount(money.units) }
fn cents_amount(cents: Cents) -> Text { decimal.text(cents, 2).with_commas() }
pub fn bunches(count: Int) -> Text { count.with_noun("bunch", "bunches") }

// One line of an arrangement, as in "8 White rose + 12 Lisianthus (for White rose)".
pub fn share(sheet: Sheet, need: Need, picks: [Pick]) -> Text {
  picks
    .map(pick => {
      stems = "{pick.stems} {sheet.flowers[pick.flower].name}"
      if pick.flower == need.asked_for() { return stems }
      "{stems} (for {sheet.flowers[need.asked_for()].name})"
    })
    .join(" + ")
}

// How many of an order's pieces, as in ", 8 of 12". An order of one piece isn't counted.
pub fn count_of(order: Recipe, count: Int) -> Text {
  if order.pieces == 1 { "" } else { ", {count} of {order.pieces}" }
}

fn short_of(sheet: Sheet, outcome: Outcome) -> Line {
  Line { text: "    short of {entry.needs_text(sheet, outcome.lacks)}", emphasis: :warning }
}

fn piece(sheet: Sheet, recipe: Recipe, shares: [List<Pick>]) -> List<Line> {
  List.filled_by(shares.size, line => {
    Line { text: "    {share(sheet, recipe.needs[line], shares[line])}" }
  })
}

// Lists the stems that each piece gets, with like pieces together.
fn stems(sheet: Sheet, recipe: Recipe, outcome: Outcome) -> List<Line> {
  if outcome.count == 1 and recipe.pieces == 1 { return piece(sheet, recipe, outcome.shares) }

  pieces.deal(outcome.shares, outcome.count).flat_map(group => {
    [Line { text: "  {group.count} like this:" }] + piece(sheet, recipe, group.shares)
  })
}

pub fn shopping_list(sheet: Sheet, plan: Plan) -> List<Line> {
  var lines: List<Line> = [Line { text: "STILL TO BUY", emphasis: :heading }]
  for index, flower in sheet.flowers {
    count = plan.after_list.bunches[index]
    if count == 0 { continue }
    lines.push(Line { text: "{bunches(count)} of {flower.name}: {amount(flower.price * count)}" })
  }

  if lines.size == 1 { [] } else { lines }
}

// What to make from the stems in hand, and then what's still to buy.
pub fn bench_list(sheet: Sheet, plan: Plan) -> List<Line> {
  verdicts = plan.verdicts(sheet)
  sections = [
    orders(sheet, plan.bench, verdicts.orders),
    unfinished(sheet, plan.bench),
    shop_bouquets(sheet, plan.bench, verdicts.bouquets),
    stem_counts("LEFT OVER", sheet, plan.bench.shop.leftover),
    stem_counts("THROWN OUT", sheet, sheet.flowers.map(flower => flower.thrown_out)),
    takings(sheet, plan.bench),
    shopping_list(sheet, plan),
  ]

  sections.filter(lines => not lines.is_empty()).join([Line { text: "" }])
}

fn section(heading: Str, take lines: List<Line>) -> List<Line> {
  if not lines.is_empty() { lines.insert(0, Line { text: heading, emphasis: :heading }) }
  lines
}

fn orders(sheet: Sheet, bench: Outlook, verdicts: [Verdict]) -> List<Line> {
  var lines = List<Line>()
  for index, order in sheet.orders {
    earnings = bench.earnings(sheet, index) else continue
    name = "{index + 1}. {order.name}{count_of(order, bench.pieces(index))}"
    sells_for = bench.sells_for(sheet, index)
    lines.push(title("{name}: sells for {amount(sells_for)}, earns {amount(earnings)}"))
    lines.append(stems(sheet, order, bench.orders.outcomes[index]))
    if verdicts[index] is :warned(warning) { lines.push(warning_line(warning)) }
  }

  section("ORDERS TO MAKE", lines)
}

fn unfinished(sheet: Sheet, bench: Outlook) -> List<Line> {
  var lines = List<Line>()
  for index, order in sheet.orders {
    remaining = order.pieces - bench.pieces(index)
    if remaining == 0 { continue }
    lines.push(title("{index + 1}. {order.name}{count_of(order, remaining)}"))
    lines.push(short_of(sheet, bench.orders.outcomes[index]))
  }

  section("CAN'T BE FINISHED FROM THE STEMS IN HAND", lines)
}

fn shop_bouquets(sheet: Sheet, bench: Outlook, verdicts: [Verdict]) -> List<Line> {
  var lines = List<Line>()
  for index, bouquet in sheet.bouquets {
    count = bench.shop.outcomes[index].count
    if count == 0 { continue }
    lines.push(title("{count} × {bouquet.name} at {amount(bouquet.price)}"))
    lines.append(stems(sheet, bouquet, bench.shop.outcomes[index]))
    if verdicts[index] is :warned(warning) { lines.push(warning_line(warning)) }
  }

  section("SHOP BOUQUETS", lines)
}

// `counts` has a number for each flower.
fn stem_counts(heading: Str, sheet: Sheet, counts: [Size]) -> List<Line> {
  var lines = List<Line>()
  for index, count in counts {
    if count > 0 {
      lines.push(Line { text: "    {count} {sheet.flowers[index].name}" })
    }
  }

  section(heading, lines)
}

fn takings(sheet: Sheet, bench: Outlook) -> List<Line> {
  (from_orders, from_shop) = (bench.order_takings(sheet).units, bench.shop_takings(sheet))
  spent = bench.spent().units
  rows: List<(Text, Cents)> = [
    ("Orders", from_orders),
    ("Shop bouquets, if they sell", from_shop),
    ("Spent at the market", -spent),
    ("The day earns", from_orders + from_shop - spent),
  ]

  section("MONEY", rows.map(((label, cents)) => {
    Line { text: "    {label.pad_end(28)}{cents_amount(cents).pad_start(12)}" }
  }))
}

// What the question before the next day says of the bench list's warnings, if it has any.
pub fn kept_back(sheet: Sheet, plan: Plan) -> Text? {
  verdicts = plan.verdicts(sheet)
  order_count = verdicts.orders.count(verdict => verdict.is_warned())
  batch_count = verdicts.bouquets.count(verdict => verdict.is_warned())
  var counts = List<Text>()
  if order_count > 0 { counts.push(order_count.with_noun("order", "orders")) }
  if batch_count > 0 {
    counts.push("{batch_count.with_noun("batch", "batches")} of bouquets")
  }

  if counts.is_empty() { return none }

  "But {counts.join(" and ")} will be kept back. What has a warning counts as not made, so such an order stays, and the stems go in the cooler."
}

// What to add to an order's status: its pieces, and then the stems that the market lacks for all of
// them, or else the substitutes that it'll have.
pub fn remark(sheet: Sheet, plan: Plan, order: Size) -> Text {
  count = count_of(sheet.orders[order], plan.after_list.pieces(order))
  lacks = plan.whole_market.outcomes[order].lacks
  if not lacks.is_empty() { return "{count}: needs {entry.needs_text(sheet, lacks)}" }

  shares = plan.after_list.orders.outcomes[order].shares
  var substitutes = List<Text>()
  for line, need in sheet.orders[order].needs {
    for pick in shares[line] {
      if pick.flower != need.asked_for() {
        substitutes.push_unique(sheet.flowers[pick.flower].name)
      }
    }
  }

  if substitutes.is_empty() { count } else { "{count}, with {substitutes.join(", ")}" }
}

// What a recipe asks for, and what it will get once the list is bought.
pub fn details(sheet: Sheet, plan: Plan, kind: Kind, row: Size) -> List<Line> {
  recipe = sheet.recipes(kind)[row]
  day = plan.after_list
  var lines: List<Line> = [Line { text: "Asks for {request(sheet, kind, recipe)}" }]
  match kind {
    :order => lines.append(order_details(sheet, plan, row))
    :bouquet if day.shop.outcomes[row].count > 0 => {
      lines.push(title("After the list, these leftovers make {day.shop.outcomes[row].count}:"))
      lines.append(stems(sheet, recipe, day.shop.outcomes[row]))
    }
    :bouquet => lines.push(title("After the list, the leftovers won't make one."))
  }

  lines
}

fn request(sheet: Sheet, kind: Kind, recipe: Recipe) -> Text {
  each_piece = entry.needs_text(sheet, recipe.needs)
  if kind is :bouquet or recipe.pieces == 1 { return each_piece }

  fewest = if recipe.fewest is some(count) { "fewest {count}" } else { "all or none" }
  "{recipe.pieces} at {amount(recipe.price)} ({fewest}), each of {each_piece}"
}

// What the rest lack comes first, since the pieces may take more rows than the screen has.
fn order_details(sheet: Sheet, plan: Plan, row: Size) -> List<Line> {
  (order, day) = (sheet.orders[row], plan.after_list)
  var lines = List<Line>()
  if day.pieces(row) < order.pieces {
    what = if day.makes(row) { "the rest is" } else { "it's" }
    lines.push(title("With all that's on sale, and the higher orders filled first, {what}:"))
    lines.push(short_of(sheet, plan.whole_market.outcomes[row]))
  }

  if day.makes(row) {
    (count, cost) = (count_of(order, day.pieces(row)), amount(day.costs.arrangements[row]))
    lines.push(title("After the list, it gets these{count}, costing {cost}:"))
    lines.append(stems(sheet, order, day.orders.outcomes[row]))
  }

  lines
}
