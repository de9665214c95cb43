import ./builders { add, named, on_sale, sheet_of, sold_out }
import ./entry
import ./money { Money, Price }
import ./screen {
  clear, delete, down, escape, left, right, sample_after, save, screen_after, single_spaced,
  type_keys,
}
import ./sheet { Recipe, Sheet }

test "an empty sheet offers a sample" {
  var state = App(Sheet.new())
  expect type_keys(edit state, " +sm").contains("The sheet is empty.")
  expect type_keys(edit state, "t").contains("White rose")
  expect type_keys(edit state, "u").contains("The sheet is empty.")
}

test "the market shows the list, and what each order will earn" {
  screen = sample_after("")
  expect screen.contains("White rose 10 24.00 3 left 36 6 · 3 72.00 ·")
  expect screen.contains("2 Hale funeral spray to buy, with Lisianthus 160.00")
  expect screen.contains("Spent 0.00 To buy 216.50")
}

test "buying what's listed makes every order ready" {
  screen = sample_after(" {down}".repeat(7))
  expect screen.contains("Orders · 5 ready") and screen.contains("Spent 216.50 To buy 0.00")
}

test "plus and minus count bunches" {
  expect sample_after("++=-").contains("White rose 10 24.00 1 left 36 6 2 1 24.00")
}

test "each key at a stall says what it did" {
  var sheet = sheet_of([on_sale("Rose")])
  add(edit sheet, :order, "Bridal", "15 Rose")
  steps: List<(Text, Text)> = [
    ("+", "Bought 1 bunch of Rose at 20.00. To buy: Rose 2→1."),
    ("p25\r", "Rose is 25.00 a bunch. What's already bought keeps its price."),
    ("l1\r", "The market has 1 bunch of Rose left."),
    ("l\r", "The market has plenty of Rose left."),
    (" ", "Bought 1 bunch of Rose at 25.00. To buy: Rose 1→0."),
    (" ", "Rose isn't on the list."),
  ]

  var state = App(sheet)
  for (keys, said) in steps {
    expect type_keys(edit state, keys).contains(said) and state.notice.text() == said
  }

  expect type_keys(edit state, "").contains("Spent 45.00")
}

test "a flower that sells out reworks the list" {
  screen = sample_after("s")
  expect screen.contains("White rose 10 24.00 sold out")
  expect screen.contains("short: needs 12 White rose")
}

test "m switches to the cheap tulips" {
  expect sample_after("m").contains("3 Hotel lobby to buy, with Tulip")
}

test "the bench list is on the last tab" {
  expect sample_after(" {down}".repeat(7) + left).contains("ORDERS TO MAKE")
}

test "only a flower that nothing uses can be removed" {
  expect sample_after("d").contains("can't be removed, since it's in Okafor")
  expect not sample_after("aIris\r5\r4\r\rd").contains("Iris 5")
}

test "deleting a flower takes its purchases off what's spent, until undo" {
  var state = App(sheet_of(named(["Rose", "Iris"])))
  expect type_keys(edit state, "{down}++").contains("Spent 40.00")
  expect type_keys(edit state, delete).contains("Spent 0.00")
  expect state.notice.text() == "Removed Iris. Press u to undo."
  expect type_keys(edit state, "u").contains("Spent 40.00")

  // Enter opens a flower's form, and the tabs go round.
  expect type_keys(edit state, "\r").contains("Change Rose")
  expect type_keys(edit state, escape).contains("Undone.") and state.forms.is_empty()
  expect type_keys(edit state, left).contains("Bench list") and state.notice.text() == ""
  expect type_keys(edit state, right).contains("Buying first choices") and state.tab == :market
}

test "an order stops at each end of the list, and its keys say what they did" {
  var sheet = sheet_of([sold_out("Rose", 10)])
  for name in ["Bridal", "Cafe"] { add(edit sheet, :order, name, "10 Rose") }
  expect screen_after(sheet, "2+") == screen_after(sheet, "2")

  var state = App(sheet)
  lowered = type_keys(edit state, "2-")
  expect state.notice.text() == "Bridal is now number 2."
  expect single_spaced(lowered).contains("1 Cafe ready")
  expect type_keys(edit state, "-") == lowered and state.revision == 1

  _ = type_keys(edit state, "c")
  expect state.notice.text() == "Added another Bridal."

  _ = type_keys(edit state, delete)
  expect state.notice.text() == "Removed Bridal. Press u to undo."
  expect state.sheet.orders.map(order => order.name) == ["Cafe", "Bridal"]
}

test "raising an order takes the scarce roses from a lower one" {
  keys = "l2\r2{down}{down}{down}"
  expect sample_after(keys).contains("4 Mrs Lind, anniversary short: needs 4 White rose")

  screen = sample_after("{keys}++++")
  expect screen.contains("1 Mrs Lind, anniversary to buy")
  expect screen.contains("2 Okafor bridal bouquet short: needs 4 White rose")
}

test "an order is changed, copied and removed in its place" {
  expect sample_after("2{down}e\r{clear}200\r{save}")
    .contains("2 Hale funeral spray to buy, with Lisianthus 200.00")
  expect sample_after("2{down}c").contains("3 Hale funeral spray")
  expect sample_after("2d").contains("1 Hale funeral spray")
  expect sample_after("2dddddd").contains("Press a to add an order.")
}

test "the bouquets tab counts what the leftovers will make" {
  expect sample_after("3").contains("1 Spring posy 18.00 · 1")
}

test "no keys on any size of screen cause a panic" (choices: List<u8>, columns: u8, rows: u8) {
  var state = App(sample.morning()), session = ui.Session.new((Int(columns), Int(rows)))
  for choice in choices.first_items(60) {
    _ = session.render((edit provider) => with ui.View = edit provider { show(edit state) })
    events = session.active_events()
    if choice < 32 {
      session.send_keys("{choice}\r")
    } else {
      session.send_event(events[choice % events.size])
    }
  }

  expect state.plan.value == plan.Plan(state.sheet)
}

test "the next day only starts after y, and can be undone" {
  bought = " {down}".repeat(7)
  expect sample_after("{bought}4n{escape}1").contains("5 ready")
  expect sample_after("{bought}4ny").contains("Press 2 to add the orders.")
  expect sample_after("{bought}4nyu").contains("5 ready")
}

test "help explains the table, and no key changes the sheet behind it" {
  expect sample_after("?").contains("outranked It could be made now")
  expect sample_after("?+s{escape}") == sample_after("")
}

fn posies_above_bridal() -> Sheet {
  var sheet = sheet_of([on_sale("Rose"), sold_out("Peony")])
  for _ in 0..19 { add(edit sheet, :order, "Posy", "1 Rose") }
  add(edit sheet, :order, "Bridal", "5 Peony")
  sheet
}

test "the market lists a short order first, and counts those that don't fit" {
  lines = screen_after(posies_above_bridal(), "").lines()
  first = lines.find_where(line => line.contains("20 Bridal short")) else panic("Bridal is listed")
  expect lines[first - 1].contains("# Arrangement")
  for rank in 1..=8 { expect lines[first + rank].starts_with("│ {rank} Posy") }
  expect lines[first + 9] == "│ and 11 more │"
}

test "the flowers' table has all its columns down to a width of 72" {
  (width, headings) = each(
    (72, "│Flower Bunch Price Stall Need Cooler Bought Buy Cost Spare │"),
    (71, "│Flower Price Stall Bought Buy │"),
  )

  var state = App(posies_above_bridal())
  expect single_spaced(type_keys(edit state, "", (width, 24))).contains(headings)
}

test "a narrow screen still names the flowers" {
  var state = App(sample.morning())
  screen = type_keys(edit state, down.repeat(6), (50, 24))
  expect screen.contains("│Eucalyptus") and screen.contains("Buy") and not screen.contains("Spare")
}

// The spray has 6 of 36 roses, 14 of 20 lisianthus, 8 of 17 freesia and 10 of 25 eucalyptus, which
// cost 12.00, 22.40, 4.00 and 3.00.
test "an order's stems, cost and earnings look ahead to when the list is bought" {
  screen = sample_after("++2{down}")
  expect screen.contains("2 Hale funeral spray to buy, with Lisianthus 160.00 118.60")
  expect screen.contains("After the list, it gets these, costing 41.40:")
  expect screen.contains("6 White rose + 14 Lisianthus (for White rose)")
  expect screen.contains("Spent 48.00 To buy 168.50 Then orders 550.00 − flowers = 333.50")
}

test "an order that's short earns nothing, and isn't in the takings" {
  screen = sample_after("s2")
  expect screen.contains("1 Okafor bridal bouquet short: needs 12 White rose 185.00 ·")
  expect screen.contains("short of 12 White rose")
  expect screen.contains("To buy 100.50 Then orders 295.00 − flowers = 194.50")
}

test "the stems that shop bouquets would use count as spare, and not as needed" {
  expect sample_after("").contains("Tulip 20 9.00 plenty 15 4 · 1 9.00 9")
}

test "what the cheapest list saves is shown on either list" {
  expect sample_after("").contains("substitutes would save 64.50")
  expect sample_after("m").contains("saves 64.50 on first choices")
  expect sample_after("m").contains("To buy 152.00")
  expect sample_after("mm").contains("To buy 216.50")
}

test "a list that costs more isn't said to save anything" {
  expect market_title(:first_choice, -2) == "Buying first choices"
  expect market_title(:cheapest, -2).ends_with("first choices would save 2.00 (m)")
}

test "a shop bouquet shows the stems that it will get once the list is bought" {
  screen = sample_after("3")
  expect screen.contains("these leftovers make 1: │\n│ 5 Tulip │\n│ 2 Freesia │\n│ 1 Eucalyptus │")
  expect sample_after("3c").contains("After the list, the leftovers won't make one.")
}

test "a shop bouquet that's lowered gives up its stems to the one above" {
  screen = sample_after("3-")
  expect screen.contains("1 Jam jar 9.00 3 11") and screen.contains("2 Spring posy 18.00 · ·")
}

// One order and one shop bouquet, each of a stem that's sold singly.
fn single_stems(cost: Price, sells_for: Price) -> App {
  var sheet = sheet_of([Flower { name: "Orchid", bunch_size: 1, price: cost }])
  for kind in Kind.all { add(edit sheet, kind, "Arch", "1 orchid", price: sells_for) }
  App(sheet)
}

test "an order's price and its loss are shown in full, however many digits they have" {
  var state = single_stems(24_000, 18_500)
  expect type_keys(edit state, each("1", "2")).contains("18,500.00 -5,500.00")
}

test "every amount is shown in full" (cost: Price, sells_for: Price) {
  var state = single_stems(cost, sells_for)
  earned = sells_for - cost
  tab = each(Tab.all)
  in_tab: List<Money> = match tab {
    :market => [cost, cost, sells_for, earned]
    :orders => [sells_for, earned]
    :bouquets => [sells_for]
    :bench => [cost]
  }

  in_totals: List<Money> = [0, cost, sells_for, earned]
  screen = type_keys(edit state, "{Int(tab) + 1}").replace("│", " ")
  var words = screen.words().list()
  for money in in_tab + in_totals {
    words.remove(words.find(amount(money)) else panic("{amount(money)} isn't shown in full"))
  }
}

test "the totals go on to a second row if they have to" {
  var state = single_stems(1_000_000, 100_000)
  state.buy(0, 1)
  expect type_keys(edit state, "3").words().has("-900,000.00")
}

test "however much a key changes the plan, saying so takes no rows from the tables" {
  var sheet = sample.morning()
  for _ in 0..20 {
    sheet.insert_recipe(:order, 0, Recipe {
      ..sheet.orders[3],
      needs: entry.needs(sheet, "1 peony"),
    })
  }

  var state = App(sheet)
  lines = type_keys(edit state, "{down.repeat(4)}s").lines()
  expect lines[20].starts_with("Peony is sold out. Now short:") and lines[21].trim().ends_with("…")
}
