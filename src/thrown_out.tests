// Stems that are thrown out, from the plan to the screen and the next day.
import json
import ./app { App }
import ./entry
import ./flower { Bunches, Flower, Stems }
import ./money { Price }
import ./plan { Plan }
import ./report
import ./sample
import ./screen { type_keys }
import ./sheet { Kind, Recipe, Sheet }
import ./sheet_file

const clear = "\x15"

fn add(edit sheet: Sheet, kind: Kind, name: Str, price: Price, stems: Str) {
  recipe = Recipe { name, price, needs: entry.needs(sheet, stems) }
  sheet.insert_recipe(kind, sheet.recipes(kind).size, recipe)
}

fn roses(cooler: Stems = 0, bought: Bunches = 0) -> Sheet {
  var sheet = Sheet.new(), rose = Flower { name: "Rose", bunch_size: 10, price: 20, cooler }
  rose.set_bought(bought)
  sheet.put_flower(0, rose)
  sheet
}

// She has bought the list, which is 2 Rose, and is still following it.
fn bridal_and_cafe(supply: Bunches? = none) -> Sheet {
  var sheet = roses()
  sheet.change_flower(0, rose => rose.supply = supply)
  add(edit sheet, :order, "Bridal", 100, "10 Rose")
  add(edit sheet, :order, "Cafe", 30, "6 Rose")
  var state = App(sheet)
  state.buy_as_listed(0)
  state.sheet.value
}

fn jam_jars() -> Sheet {
  var sheet = Sheet.new()
  sheet.put_flower(0, Flower { name: "Tulip", bunch_size: 10, price: 8, cooler: 14 })
  add(edit sheet, :bouquet, "Jam jar", 9, "3 Tulip")
  sheet
}

fn throwing_out(stems: Size, take sheet: Sheet) -> Sheet {
  sheet.change_flower(0, flower => flower.thrown_out = stems)
  sheet
}

test "the good stems share what's spent" {
  sheet = throwing_out(4, bridal_and_cafe())
  bench = Plan(sheet).bench
  expect bench.earnings(sheet, 0) == 75 and bench.earnings(sheet, 1) == 15
  expect bench.shop.leftover == [0] and bench.spent() == 40
}

test "if every stem is thrown out, the money is still spent, and the next bunches bear it" {
  sheet = throwing_out(20, bridal_and_cafe())
  plan = Plan(sheet)
  expect plan.bench.orders.counts() == [0, 0] and plan.bench.spent() == 40
  expect plan.after_list.bunches == [2] and plan.after_list.earnings(sheet, 0) == 60
}

test "the next day's cooler only has good stems, and none is thrown out" {
  sheet = throwing_out(6, jam_jars())
  tulip = Plan(sheet).next_day(sheet).flowers[0]
  expect tulip.cooler == 2 and tulip.thrown_out == 0
}

fn saved_rose(number: Str) -> Flower {
  purchases = `"purchases":[{"bunches":2,"bunch_size":10,"price":20}]`
  rose = `{"name":"Rose","bunch_size":10,"price":20,"cooler":3,` + purchases + number + "}"
  json.decode_saved<Sheet>("\{\"flowers\":[{rose}]}").flowers[0]
}

test "a sheet that was saved before has none thrown out" { expect saved_rose("").in_hand() == 23 }

test "a file keeps the number, and can't have one that the form would refuse" {
  sheet = throwing_out(6, jam_jars())
  expect json.decode_saved<Sheet>(sheet_file.encode(sheet)) == sheet
  expect saved_rose(`,"thrown_out":23`).in_hand() == 0
  expect saved_rose(each(`,"thrown_out":24`, `,"thrown_out":-1`)) fails json.Error { .. }
}

test "a held list starts again if a file throws out stems that were bought from it" {
  sheet = throwing_out(5, bridal_and_cafe())
  expect sheet.purchases_before_list == [0]
  expect Plan(sheet).after_list.bunches == [1] and Plan(sheet).purchases_before_list == [1]
}

test "she can't be left with fewer stems than she has thrown out" {
  var state = App(throwing_out(22, roses(3, 2)))
  keys = each("-", "c1\r", "e\r\r\r{clear}1\r", "e\r\r\r{clear}\r")
  expect type_keys(edit state, keys).contains("That's fewer Rose than the 22 thrown out.")
  expect state.revision == 0
}

test "she can be left with just that many" {
  var state = App(throwing_out(13, roses(13, 1)))
  _ = type_keys(edit state, each("-", "c3\r", "e\r\r\r{clear}3\r"))
  expect state.sheet.flowers[0].in_hand() == 0 and state.sheet.flowers[0].thrown_out == 13
}

test "a bunch is taken back at the size that it was bought at" {
  var sheet = throwing_out(11, roses(0, 2))
  sheet.change_flower(0, rose => rose.bunch_size = 5)
  var state = App(sheet)
  expect type_keys(edit state, "-").contains("That's fewer Rose") and state.revision == 0
  expect type_keys(edit state, "+-").contains("Took back 1 bunch")
}

fn bench_text(sheet: Sheet) -> Text {
  report.bench_list(sheet, Plan(sheet)).map(line => line.text).join("\n")
}

test "the bench list has what's thrown out just before the money, in the market's order" {
  var sheet = sample.morning()
  expect not bench_text(sheet).contains("THROWN OUT")

  sheet.change_flower(6, eucalyptus => eucalyptus.thrown_out = 7)
  expect bench_text(throwing_out(1, sheet))
    .contains("\n\nTHROWN OUT\n    1 White rose\n    7 Eucalyptus\n\nMONEY\n")
}
