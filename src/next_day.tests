// Starts the next day from the screen, while some of the bench list has a warning.
import ./allocation { Outcome }
import ./app { App }
import ./builders { add, in_cooler, sheet_of, sold_out }
import ./flower { Flower }
import ./model
import ./report
import ./screen { rows_with_no_warning, type_keys, warnings }
import ./sheet { Buying, Kind, Recipe, Sheet }

const white_rose = 0
const peony = 1
const tulip = 2

// The roses are sold out, and the bride can only have hers once the peonies are bought.
fn waiting_bride() -> Sheet {
  peonies = Flower { name: "Peony", bunch_size: 5, price: 25 }
  var sheet = sheet_of([sold_out("White rose", 10), peonies])
  add(edit sheet, :order, "Bridal", "10 White rose, 5 Peony", price: 180)
  sheet
}

fn with_cafe(take sheet: Sheet) -> Sheet {
  add(edit sheet, :order, "Cafe", "10 White rose", price: 40)
  sheet
}

fn with_bouquets(take sheet: Sheet) -> Sheet {
  sheet.put_flower(tulip, Flower { name: "Tulip", bunch_size: 10, price: 8, cooler: 7 })
  add(edit sheet, :bouquet, "Posy", "5 White rose", price: 15)
  add(edit sheet, :bouquet, "Jam jar", "3 Tulip", price: 9)
  sheet
}

fn orders(state: App) -> List<Text> { state.sheet.orders.map(order => Text(order.name)) }

test "an order that she was warned not to make stays, and its roses go in the cooler" {
  var state = App(with_cafe(waiting_bride()))
  screen = type_keys(edit state, "4ny")
  expect orders(state) == ["Bridal", "Cafe"] and in_cooler(state.sheet) == [10, 0]
  expect state.plan.after_list.bunches == [1, 1] and screen.contains("To buy 45.00")
}

test "the same order counts as made once it has no warning" {
  var state = App(with_cafe(waiting_bride()))
  state.toggle_sold_out(peony)
  expect not type_keys(edit state, "4n").contains("kept back")
  _ = type_keys(edit state, "y")
  expect orders(state) == ["Bridal"] and in_cooler(state.sheet) == [0, 0]
}

test "a batch of bouquets with a warning goes in the cooler, and one with none is made" {
  var state = App(with_bouquets(waiting_bride()))
  _ = type_keys(edit state, "4ny")
  expect in_cooler(state.sheet) == [10, 0, 1] and state.plan.after_list.bunches == [0, 1, 0]
}

test "the question says how many orders and batches will be kept back" {
  (sheet, counts) = each(
    (with_cafe(waiting_bride()), "1 order"),
    (with_bouquets(waiting_bride()), "1 batch of bouquets"),
  )

  var state = App(sheet)
  expect type_keys(edit state, "4n").contains("But {counts} will be kept back.")
}

test "the day doesn't end if the cooler can't hold the stems that are kept back" {
  var sheet = with_cafe(waiting_bride())
  sheet.change_flower(white_rose, flower => {
    flower.cooler = 99_990
    flower.set_bought(1)
  })

  add(edit sheet, :order, "Arch", "99990 White rose, 5 Peony", price: 900)
  sheet.swap_recipes(:order, 1, 2)
  var state = App(sheet)
  expect type_keys(edit state, "4ny").contains("can't put over 99,999 White rose in the cooler.")
  expect state.sheet.value == sheet
}

test "the next day has just the orders and stems that she has, if she heeds every warning" (
  seed: u32,
  buying: Buying,
) {
  var sheet = model.contested_sheet(seed, each(1, 3))
  sheet.buying = buying
  sheet.change_flower(seed % 5, flower => flower.set_bought(1))
  var state = App(sheet)
  bench = state.plan.bench

  var made = List<Outcome>(), waiting = List<Recipe>()
  cleared = rows_with_no_warning(sheet, :order)
  for index, order in sheet.orders {
    if cleared.has(index) {
      made.push(bench.orders.outcomes[index])
      remaining = order.pieces - bench.pieces(index)
      if remaining > 0 {
        waiting.push(Recipe { ..order, pieces: remaining, fewest: 1 })
      }
    } else {
      waiting.push(order)
    }
  }

  for row in rows_with_no_warning(sheet, :bouquet) { made.push(bench.shop.outcomes[row]) }

  state.start_next_day()
  expect state.sheet.orders == waiting
  for index, flower in sheet.flowers {
    expect in_cooler(state.sheet)[index]
      == flower.in_hand() - made.sum(outcome => outcome.stems_of(index))
  }
}

test "the question counts just the bench list's warnings" (seed: u32) {
  state = App(model.contested_sheet(seed, each(1, 3)))
  (kind, noun) = each((Kind.order, "order"), (Kind.bouquet, "batch"))
  count = warnings(state.sheet, kind).count(is_warned => is_warned)
  question = report.kept_back(state.sheet, state.plan) else ""
  for told in 1..=5 {
    expect question.contains(" {told} {noun}") == (told == count)
  }
}
