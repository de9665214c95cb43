import ./builders { add, sheet_of, with_list_bought }
import ./model { Lines, Stall }
import ./sample
import ./sheet { Buying, Kind }

const white_rose = 0
const lisianthus = 1
const tulip = 3

fn Plan.statuses(self) -> List<Status> {
  List.filled_by(@bench.orders.outcomes.size, order => @status(order))
}

test "a sheet with nothing on it has a plan" { expect Plan(Sheet.new()).after_list.spent() == 0 }

test "roses are scarce, so the funeral spray makes do to let the anniversary have them" {
  plan = Plan(sample.morning())
  expect plan.after_list.bunches == [3, 2, 1, 3, 2, 1, 1]
  expect plan.statuses() == [:to_buy, :to_buy, :to_buy, :to_buy, :to_buy]
  expect plan.after_list.spent() == 216.50
}

test "when the roses sell out, the list drops what only their orders needed" {
  var sheet = sample.morning()
  sheet.change_flower(white_rose, flower => flower.set_left(0))
  plan = Plan(sheet)
  expect plan.after_list.bunches == [0, 2, 1, 3, 0, 1, 1]
  expect plan.statuses() == [:short, :to_buy, :to_buy, :short, :to_buy]
}

test "an order that could be made now isn't called ready if a higher one will take its stems" {
  var sheet = sample.morning()
  sheet.change_flower(white_rose, flower => {
    flower.set_bought(2)
    flower.set_left(0)
  })

  plan = Plan(sheet)
  expect plan.status(3) == :outranked

  // The anniversary has 12 of the 26 roses, which cost 48, and eucalyptus from the cooler.
  expect plan.bench.earnings(sheet, 3) == 47.85 and plan.after_list.earnings(sheet, 3) is none
}

test "following the list, a bunch at a time, makes the orders that it promised" (
  stalls: [Stall; 3],
  orders: [Lines?; 6],
  buying: Buying,
) {
  var sheet = sheet_of(model.flowers(stalls))
  sheet.buying = buying
  for lines in orders.filter_map(order => order) {
    sheet.insert_recipe(:order, 0, Recipe { name: "Order", price: 9, needs: lines.needs() })
  }

  promised = Plan(sheet)
  var plan = copy promised
  while plan.after_list.bunches.find_where(bunches => bunches > 0) is some(index) {
    sheet.change_flower(index, flower => flower.set_bought(flower.bought() + 1))
    plan = Plan(sheet)
  }

  for order in 0..sheet.orders.size {
    expect plan.bench.makes(order) == promised.after_list.makes(order)
  }

  expect plan.bench.spent() == sheet.flowers.sum(flower => flower.spent())
  expect plan.bench.spent() == promised.after_list.spent()
}

// On this bench list, the spray, the hotel and the jam jars have warnings.
test "the next day starts with the leftovers and the unfinished orders" {
  var sheet = sample.morning()
  for index, bunches in [2, 2, 2, 0, 2, 1, 1] {
    sheet.change_flower(index, flower => flower.set_bought(bunches))
  }

  tomorrow = Plan(sheet).next_day(sheet)
  expect tomorrow.flowers.map(flower => flower.in_hand()) == [8, 20, 24, 0, 4, 15, 19]
  expect tomorrow.flowers.all(flower => flower.spent() == 0 and flower.supply is none)
  expect tomorrow.orders.map(order => order.name)
    == ["Hale funeral spray", "Hotel lobby", "Mrs Lind, anniversary"]
}

test "leftovers that the cooler can't hold aren't dropped" {
  var sheet = sample.morning()
  sheet.change_flower(6, flower => flower.set_bought(9_999))
  expect Plan(sheet).next_day(sheet) fails CoolerFull { flower: "Eucalyptus" }
}

const scarce_flowers = [
  Flower { name: "White rose", bunch_size: 10, price: 24, cooler: 10, is_sold_out: true },
  Flower { name: "Lisianthus", bunch_size: 10, price: 5, cooler: 10 },
  Flower { name: "Ranunculus", bunch_size: 10, price: 14, cooler: 10, is_sold_out: true },
  Flower { name: "Tulip", bunch_size: 10, price: 9, cooler: 10 },
  Flower { name: "Eucalyptus", bunch_size: 10, price: 7, cooler: 5 },
]

// Roses for the top order push each of the other two on to its substitute.
const rivals: List<Text> = [
  "10 white roses or lisianthus",
  "10 white roses or ranunculus",
  "10 ranunculus or tulips, 5 eucalyptus",
]

const roses_at_the_top: List<Text> = ["10 White rose", "10 Ranunculus", "10 Tulip", "5 Eucalyptus"]

const roses_in_the_middle: List<Text> = [
  "10 Lisianthus", "10 White rose", "10 Ranunculus", "5 Eucalyptus",
]

fn scarce_morning(kind: Kind, recipes: [Text]) -> Sheet {
  var sheet = sheet_of(scarce_flowers)
  for index, stems in recipes { add(edit sheet, kind, "Recipe {index}", stems) }
  sheet
}

fn morning_with_no_substitutes_in_hand() -> Sheet {
  var sheet = scarce_morning(:order, rivals)
  for index in [lisianthus, tulip] { sheet.change_flower(index, flower => flower.cooler = 0) }
  sheet
}

// What each line gets, from the top. Every arrangement has to be filled.
fn stems_by_line(shared_out: Allocation) -> List<Text> {
  shared_out.outcomes.flat_map(outcome => {
    if outcome.count == 0 { panic("an arrangement is short") }
    outcome.shares.map(picks => {
      picks.map(pick => "{pick.stems} {scarce_flowers[pick.flower].name}").join(" + ")
    })
  })
}

test "the top order gets its roses, though two lower ones take substitutes for it" {
  plan = Plan(scarce_morning(:order, rivals))
  expect stems_by_line(plan.bench.orders) == roses_at_the_top
  expect plan.bench.orders.leftover == [0, 10, 0, 0, 0] and plan.after_list == plan.bench
}

test "the top order gets all the roses when there are too few" {
  var sheet = scarce_morning(:order, rivals)
  sheet.change_flower(white_rose, flower => flower.cooler = 6)
  bench = Plan(sheet).bench
  expect stems_by_line(bench.orders)
    == ["6 White rose + 4 Lisianthus", "10 Ranunculus", "10 Tulip", "5 Eucalyptus"]
  expect bench.orders.leftover == [0, 6, 0, 0, 0]
}

test "the top order gives up its roses if that's the only way to finish the others" {
  var sheet = scarce_morning(:order, rivals)
  sheet.change_flower(tulip, flower => {
    flower.cooler = 0
    flower.set_left(0)
  })

  bench = Plan(sheet).bench
  expect stems_by_line(bench.orders) == roses_in_the_middle
  expect bench.orders.leftover == [0, 0, 0, 0, 0]
}

test "the first-choice list buys the substitute that leaves the top order its roses" {
  var sheet = morning_with_no_substitutes_in_hand()
  plan = Plan(sheet)
  expect plan.after_list.bunches == [0, 0, 0, 1, 0]
  expect plan.after_list.spent() == 9 and plan.saving == 4
  expect stems_by_line(plan.after_list.orders) == roses_at_the_top

  sheet.change_flower(tulip, flower => flower.set_bought(1))
  expect stems_by_line(Plan(sheet).bench.orders) == roses_at_the_top
}

test "the cheapest list goes by cost alone, even if the top order loses its roses" {
  var sheet = morning_with_no_substitutes_in_hand()
  sheet.buying = :cheapest
  plan = Plan(sheet)
  expect plan.after_list.bunches == [0, 1, 0, 0, 0] and plan.after_list.spent() == 5
  expect stems_by_line(plan.after_list.orders) == roses_in_the_middle

  sheet.change_flower(lisianthus, flower => flower.set_bought(1))
  expect stems_by_line(Plan(sheet).bench.orders) == roses_in_the_middle
}

test "the lines of one order take their turn as typed" {
  bench = Plan(scarce_morning(:order, [rivals.join(", ")])).bench
  expect stems_by_line(bench.orders) == roses_at_the_top
  expect bench.orders.leftover == [0, 10, 0, 0, 0]
}

test "shop bouquets take their turns as orders do" {
  shop = Plan(scarce_morning(:bouquet, [rivals.join(", ")])).bench.shop
  expect shop.counts() == [1] and stems_by_line(shop) == roses_at_the_top
}

// For each line of the arrangements that are made, the stems that it gets of its first choice.
fn first_choices(recipes: [Recipe], outcomes: [Outcome]) -> List<Int> {
  var counts = List<Int>()
  for index, outcome in outcomes {
    for line, picks in outcome.shares {
      asked_for = recipes[index].needs[line].choices[0]
      counts.push(picks.sum(pick => if pick.flower == asked_for { pick.stems } else { 0 }))
    }
  }

  counts
}

test "each line in turn gets as much of its first choice as by trying every way" (
  seed: u32,
  buying: Buying,
) {
  var sheet = model.contested_sheet(seed, each(1, 3))
  sheet.buying = buying
  plan = Plan(sheet)
  for day in [plan.bench, plan.after_list] {
    expect first_choices(sheet.orders, day.orders.outcomes)
      == model.best_first_choices(day.stock, filled_needs(sheet.orders, day.orders))

    var batches = List<Need>()
    for index, count in day.shop.counts() {
      if count == 0 { continue }
      for need in sheet.bouquets[index].needs {
        batches.push(Need { ..need, stems: need.stems * count })
      }
    }

    expect first_choices(sheet.bouquets, day.shop.outcomes)
      == model.best_first_choices(day.orders.leftover, batches)
  }
}

test "once the list is bought, each order has the most pieces that the market could give it" (
  seed: u32,
  buying: Buying,
) {
  var sheet = model.contested_sheet(seed, 4)
  sheet.buying = buying
  plan = Plan(sheet)
  market = sheet.flowers.map(flower => flower.stems_with(flower.on_sale()))
  var accepted = List<Need>()
  for index, order in sheet.orders {
    var count = Int(order.pieces)
    while not model.can_make(market, accepted + model.repeated(order.needs, count)) { count -= 1 }
    if count < (order.fewest else order.pieces) { count = 0 }
    expect plan.after_list.pieces(index) == count
    accepted.extend(model.repeated(order.needs, count))
  }

  expect Plan(with_list_bought(sheet)).bench
    == Outlook { ..plan.after_list, bunches: [0, 0, 0, 0, 0] }
}

test "the first-choice list gets each line all that the whole market could" (seed: u32) {
  sheet = model.contested_sheet(seed, each(1, 3))
  orders = Plan(sheet).after_list.orders
  market = sheet.flowers.map(flower => flower.stems_with(flower.on_sale()))
  expect first_choices(sheet.orders, orders.outcomes)
    == model.best_first_choices(market, filled_needs(sheet.orders, orders))
}

// It allows the same flowers as before, so only its preference has changed.
test "what a lower order would prefer never costs a higher one its first choice" (seed: u32) {
  sheet = model.contested_sheet(seed, each(1, 3))
  plan = Plan(sheet)
  for lower, order in sheet.orders {
    var changed = copy sheet
    _ = changed.remove_recipe(:order, lower)
    needs = order.needs.map(need => Need { ..need, choices: need.choices.reversed() })
    changed.insert_recipe(:order, lower, Recipe { ..order, needs })

    other = Plan(changed)
    for (day, other_day) in [(plan.bench, other.bench), (plan.after_list, other.after_list)] {
      expect first_choices(sheet.orders, day.orders.outcomes[..lower])
        == first_choices(sheet.orders, other_day.orders.outcomes[..lower])
    }
  }
}

test "one line of a bouquet can take every stem of 450 flowers that are at their limits" {
  var sheet = Sheet.new()
  for index in 0..450 {
    var flower = Flower { name: "Flower {index}", bunch_size: 999, price: 5, cooler: 99_999 }
    flower.set_bought(9_999)
    sheet.put_flower(index, flower)
  }

  any_stem = Need { stems: 1, choices: List.filled_by(450, flower => Size(flower)) }
  sheet.insert_recipe(:bouquet, 0, Recipe { name: "Single stem", price: 2, needs: [any_stem] })
  shop = Plan(sheet).bench.shop
  expect shop.counts() == [450 * 10_089_000] and shop.leftover.sum() == 0
}

// A list that bought the whole market would meet every claim.
test "every bunch on the list finishes an order or gets a line its first choice" (
  seed: u32,
  buying: Buying,
) {
  var sheet = model.contested_sheet(seed, each(1, 3))
  sheet.buying = buying
  day = Plan(sheet).after_list
  needs = filled_needs(sheet.orders, day.orders)
  for index, bunches in day.bunches {
    if bunches == 0 { continue }
    var fewer = copy day.stock
    fewer[index] -= sheet.flowers[index].bunch_size
    if not model.can_make(fewer, needs) { continue }
    expect buying is :first_choice
    expect model.best_first_choices(fewer, needs) < model.best_first_choices(day.stock, needs)
  }
}
