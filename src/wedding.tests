// Orders of several pieces, from the plan to the screen and the next day.
import json
import ./entry
import ./flower { Flower }
import ./money { Price }
import ./plan { Plan }
import ./sheet { Pieces, Recipe, Sheet }
import ./sheet_file

const rose = 0
const eucalyptus = 1

fn add(
  edit sheet: Sheet,
  name: Str,
  price: Price,
  stems: Str,
  pieces: Pieces = 1,
  fewest: Pieces? = none,
) {
  recipe = Recipe { name, price, needs: entry.needs(sheet, stems), pieces, fewest }
  sheet.insert_recipe(:order, sheet.orders.size, recipe)
}

fn market() -> Sheet {
  var sheet = Sheet.new()
  sheet.put_flower(rose, Flower { name: "Rose", bunch_size: 10, price: 20 })
  sheet.put_flower(eucalyptus, Flower { name: "Eucalyptus", bunch_size: 15, price: 7.50 })
  sheet
}

fn centres(fewest: Pieces? = none) -> Sheet {
  var sheet = market()
  add(edit sheet, "Centres", 35, "5 Rose, 2 Eucalyptus", 12, fewest)
  sheet
}

fn scarce_centres(fewest: Pieces?) -> Sheet {
  var sheet = centres(fewest)
  sheet.change_flower(rose, flower => flower.set_left(4))
  add(edit sheet, "Cafe", 30, "6 Rose")
  sheet
}

fn jars(fewest: Pieces?) -> Sheet {
  var sheet = market()
  sheet.change_flower(rose, flower => flower.cooler = 20)
  add(edit sheet, "Jars", 15, "5 Rose", 12, fewest)
  sheet
}

fn jars_below_bridal() -> Sheet {
  var sheet = jars(1)
  sheet.change_flower(rose, flower => flower.set_left(0))
  sheet.put_flower(2, Flower { name: "Peony", bunch_size: 5, price: 25 })
  add(edit sheet, "Bridal", 180, "10 Rose, 5 Peony")
  sheet.swap_recipes(:order, 0, 1)
  sheet
}

fn with_list_bought(take sheet: Sheet) -> Sheet {
  for index, listed in Plan(sheet).after_list.bunches {
    sheet.change_flower(index, flower => flower.set_bought(listed))
  }

  sheet
}

test "the list buys for twelve centres, which sell for twelve times the price" {
  plan = Plan(centres())
  expect plan.status(0) == :to_buy and plan.after_list.pieces(0) == 12
  expect plan.after_list.bunches == [6, 2] and plan.after_list.spent() == 135

  sheet = with_list_bought(centres())
  bench = Plan(sheet).bench
  expect bench.orders.leftover == [0, 6]
  expect bench.order_takings(sheet) == 420 and bench.earnings(sheet, 0) == 288
}

test "centres that can't reach their fewest hold nothing back" {
  plan = Plan(scarce_centres(each(none, 9)))
  expect plan.status(0) == :short and plan.status(1) == :to_buy
  expect plan.after_list.bunches == [1, 0]
}

test "eight centres come before a lower order, if the customer will take eight" {
  plan = Plan(scarce_centres(8))
  expect plan.status(0) == :to_buy and plan.status(1) == :short
  expect plan.after_list.bunches == [4, 2] and plan.after_list.spent() == 95
  expect Plan(with_list_bought(scarce_centres(8))).status(0) == :ready
}

test "the bench makes the jars that it can, if the customer will take that few" {
  (fewest, now) = each((Pieces.of(1), 4), (none, 0))
  plan = Plan(jars(fewest))
  expect plan.status(0) == :to_buy and plan.after_list.bunches == [4, 0]
  expect plan.bench.pieces(0) == now
}

test "jars that will have fewer pieces after the list are outranked" {
  plan = Plan(jars_below_bridal())
  expect plan.status(1) == :outranked and plan.after_list.bunches == [0, 0, 1]
  expect plan.bench.pieces(1) == 4 and plan.after_list.pieces(1) == 2
}

fn saved_order(numbers: Str) -> Recipe {
  flowers = `[{"name":"Rose","bunch_size":10,"price":20}]`
  order = `{"name":"Arch","price":9,"needs":[{"stems":101,"choices":[0]}]` + numbers + "}"
  json.decode_saved<Sheet>("\{\"flowers\":{flowers},\"orders\":[{order}]}").orders[0]
}

test "an order that was saved before there were pieces has one" {
  expect saved_order("").pieces == 1 and saved_order("").fewest is none
}

test "a file keeps both numbers, and can't have any that the form would refuse" {
  expect json.decode_saved<Sheet>(sheet_file.encode(centres(8))) == centres(8)
  expect saved_order(`,"pieces":990,"fewest":990`).pieces == 990

  numbers = each(`,"pieces":0`, `,"pieces":991`, `,"fewest":0`, `,"pieces":12,"fewest":13`)
  expect saved_order(numbers) fails json.Error { .. }
}
