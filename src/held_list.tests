import json
import random
import ./app { App }
import ./entry
import ./flower { Flower }
import ./model
import ./screen { down, type_keys }
import ./sheet { Buying, Recipe, Sheet }
import ./sheet_file

// A tulip or an iris is as cheap as the other, so the search may settle on either.
fn lobby_morning() -> Sheet {
  var sheet = Sheet.new()
  sheet.buying = :cheapest
  sheet.put_flower(0, Flower { name: "Tulip", bunch_size: 10, price: 10 })
  sheet.put_flower(1, Flower { name: "Freesia", bunch_size: 5, price: 8 })
  sheet.put_flower(2, Flower { name: "Iris", bunch_size: 10, price: 10 })
  needs = entry.needs(sheet, "12 Tulip or Iris or Freesia")
  sheet.insert_recipe(:order, 0, Recipe { name: "Lobby", price: 50, needs })
  sheet
}

fn list_after(keys: Str) -> List<Size> {
  var state = App(lobby_morning())
  _ = type_keys(edit state, keys)
  state.plan.after_list.bunches
}

test "buying the listed freesia doesn't send her back for tulips" {
  expect list_after("") == [0, 1, 1]
  expect list_after(down + each(" ", "+", "b1\r\r", "b1\r8.00\r")) == [0, 0, 1]
}

test "undo brings back the list that she had" {
  expect list_after("{down} u") == [0, 1, 1]
  expect list_after("{down} {down}su") == [0, 0, 1]
}

test "a flower that sells out reworks the list that she was following" {
  expect list_after("{down} {down}s") == [1, 0, 0]
}

fn reopened(state: App) -> App {
  App(json.decode_saved<Sheet>(sheet_file.encode(state.sheet)))
}

test "however she buys what's listed, the list loses just that" (seed: u32, buying: Buying) {
  var rng = random.new(seed), sheet = model.tangled_sheet(edit rng, 10, 6)
  sheet.buying = buying

  // The morning may have begun with a purchase that wasn't listed.
  sheet.change_flower(rng.below(10), flower => flower.set_bought(rng.below(2)))

  var state = App(sheet)
  promised = copy state.plan.after_list
  var list = copy promised.bunches
  while list.sum() > 0 {
    row = rng.below(list.size)
    if list[row] == 0 { continue }
    some_of_them = 1 + rng.below(list[row])
    ways: List<(Text, Int)> = [(" ", list[row]), ("+", 1), ("b{some_of_them}\r\r", some_of_them)]
    (keys, count) = ways[rng.below(3)]

    state.flower_row = row
    _ = type_keys(edit state, keys)
    if rng.below(4) == 0 { state.undo() } else { list[row] -= count }
    if rng.below(4) == 0 { state = reopened(state) }
    expect state.plan.after_list.bunches == list
  }

  expect state.plan.bench.spent() == promised.spent()
  expect state.plan.bench.orders == promised.orders
}

test "one walk past 40 stalls buys the list, for what it said, and makes its 40 orders" {
  set_time_limit(120s)
  var rng = random.new(each(0..3)), sheet = model.tangled_sheet(edit rng, 40, 40)
  sheet.buying = :cheapest
  var state = App(sheet)
  promised = copy state.plan.after_list
  for row in 0..40 { state.buy_as_listed(row) }

  expect state.plan.after_list.bunches.sum() == 0
  expect state.plan.bench.spent() == promised.spent()
  for order in 0..40 {
    expect (state.plan.status(order) is :ready) == promised.makes(order)
  }
}
