import json
import random
import ./app { App }
import ./flower { Flower, Purchase }
import ./model
import ./money { Money }
import ./screen { down, type_keys }
import ./sheet { Buying, Sheet }
import ./sheet_file

fn list_after(keys: Str) -> List<Size> {
  var state = App(model.lobby_morning())
  _ = type_keys(edit state, keys)
  state.plan.after_list.bunches
}

test "buying the listed freesia doesn't send her back for tulips" {
  expect list_after("") == [0, 1, 1]
  expect list_after(down + each(" ", "+", "b1\r\r", "b1\r8.00\r")) == [0, 0, 1]
}

test "undo brings back the list that she had" {
  expect list_after("{down} u") == [0, 1, 1]
  expect list_after("{down} {down}su") == [0, 0, 1]
}

test "a flower that sells out reworks the list that she was following" {
  expect list_after("{down} {down}s") == [1, 0, 0]
}

test "so does buying more than is listed, or at another price" {
  expect list_after("{down}b3\r\r") == [0, 0, 0]

  var state = App(model.lobby_morning())
  _ = type_keys(edit state, each("+", "{down}b1\r9\r", "{down} +", "{down} -"))
  expect state.sheet.purchases_before_list is none
}

test "a purchase of no bunches, from a file, doesn't make her lose her place" {
  var sheet = model.lobby_morning()
  nothing = Purchase { bunches: 0, bunch_size: 5, price: 8 }
  sheet.change_flower(1, flower => flower.purchases = [nothing])
  var state = App(sheet)
  state.buy_as_listed(1)
  expect state.plan.after_list.bunches == [0, 0, 1]
}

fn reopened(state: App) -> App {
  App(json.decode_saved<Sheet>(sheet_file.encode(state.sheet)))
}

test "however she buys what's listed, the list loses just that" (seed: u32, buying: Buying) {
  var rng = random.new(seed), sheet = model.tangled_sheet(edit rng, 10, 6)
  sheet.buying = buying

  // The morning may have begun with a purchase that wasn't listed.
  sheet.change_flower(rng.below(10), flower => flower.set_bought(rng.below(2)))

  var state = App(sheet)
  promised = copy state.plan.after_list
  var list = copy promised.bunches
  while list.sum() > 0 {
    row = rng.below(list.size)
    if list[row] == 0 { continue }
    some_of_them = 1 + rng.below(list[row])
    ways: List<(Text, Int)> = [(" ", list[row]), ("+", 1), ("b{some_of_them}\r\r", some_of_them)]
    (keys, count) = ways[rng.below(3)]

    state.flower_row = row
    _ = type_keys(edit state, keys)
    if rng.below(4) == 0 { state.undo() } else { list[row] -= count }
    if rng.below(4) == 0 { state = reopened(state) }
    expect state.plan.after_list.bunches == list
  }

  expect state.plan.bench.spent() == promised.spent()
  expect state.plan.bench.orders == promised.orders
}

test "one walk past 40 stalls buys the list, for what it said, and makes its 40 orders" {
  set_time_limit(120s)
  (seed, pieces) = each((0, 1), (1, 1), (2, 1), (3, 12))
  var rng = random.new(seed), sheet = model.tangled_sheet(edit rng, 40, 40, pieces)
  sheet.buying = :cheapest
  var state = App(sheet)
  promised = copy state.plan.after_list
  for row in 0..40 { state.buy_as_listed(row) }

  expect state.plan.after_list.bunches.sum() == 0
  expect state.plan.bench.spent() == promised.spent()
  for order in 0..40 {
    expect (state.plan.status(order) is :ready) == promised.makes(order)
    expect state.plan.bench.pieces(order) == promised.pieces(order)
  }
}

test "what switching lists would save is right while she follows one" (seed: u32, buying: Buying) {
  var rng = random.new(seed), sheet = model.tangled_sheet(edit rng, 6, 4)
  sheet.buying = buying
  var state = App(sheet)
  for row in 0..3 { state.buy_as_listed(row) }

  before = copy state.plan.value
  state.switch_buying()
  rise = state.plan.after_list.spent() - before.after_list.spent()
  expect before.saving == if buying is :cheapest { rise } else { -rise }
}

fn edit_by_hand(edit sheet: Sheet, edit rng: random.Rng) {
  (row, few) = (rng.below(sheet.flowers.size), rng.below(4))
  match rng.below(12) {
    0 => sheet.change_flower(row, flower => flower.price = Money.units(500 * few))
    1 => sheet.change_flower(row, flower => flower.bunch_size = 1 + 4 * few)
    2 => sheet.change_flower(row, flower => flower.cooler = 5 * few)
    3 => sheet.change_flower(row, flower => flower.supply = few)
    4 => sheet.change_flower(row, flower => flower.is_sold_out = true)
    5 => sheet.change_flower(row, flower => flower.set_bought(few))
    6 => sheet.put_flower(sheet.flowers.size, Flower { name: "Fern", bunch_size: 1, price: 1 })
    7 => { _ = sheet.remove_recipe(:order, few) }
    8 => sheet.insert_recipe(:order, 0, sheet.orders[few])
    9 => sheet.buying = Buying.all[few % 2]
    10 => sheet.change_flower(row, flower => flower.thrown_out = flower.all_stems() * few / 3)
    else => sheet.purchases_before_list = sheet.flowers.map(_ => Size(rng.below(3)))
  }
}

test "a sheet that's edited by hand has as good a list as a new one, and it's then held" (
  seed: u32,
  buying: Buying,
) {
  var rng = random.new(seed), sheet = model.tangled_sheet(edit rng, 6, 4)
  sheet.buying = buying
  var state = App(sheet)
  for _ in 0..3 { state.buy_as_listed(rng.below(6)) }

  sheet = state.sheet.value
  edit_by_hand(edit sheet, edit rng)
  state = App(sheet)
  sheet.purchases_before_list = none
  expect state.plan.after_list.spent() == App(sheet).plan.after_list.spent()

  var list = copy state.plan.after_list.bunches
  for row in 0..6 {
    state.buy_as_listed(row)
    list[row] = 0
    expect state.plan.after_list.bunches == list
  }
}
