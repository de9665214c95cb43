// The bench list's warnings, under what shouldn't be made until the shopping list is bought.
import ./allocation { Outcome }
import ./app { App }
import ./builders { add, in_cooler, on_sale, sheet_of, sold_out, with_list_bought }
import ./flower { Flower, Stems }
import ./model
import ./needs { Need }
import ./plan { Plan }
import ./sample
import ./screen { bench_text, dialog_text, rows_with_no_warning, screen_after, type_keys, warnings }
import ./several_pieces { jars, jars_below_bridal, no_orders }
import ./sheet { Buying, Kind, Recipe, Sheet }

const other_stems = "    it gets other stems once the list is bought"

// Stems that another order is to get.

test "an order that will lose its stems has a warning" {
  var sheet = sample.morning()
  sheet.change_flower(0, roses => {
    roses.set_bought(2)
    roses.set_left(0)
  })

  expect bench_text(sheet).contains("3 Eucalyptus\n    a higher order will need these stems")
}

// The roses are sold out, and the bride can only have hers once the peonies are bought.
fn bride_waiting_for_peonies(kind: Kind) -> Sheet {
  roses = Flower { ..on_sale("Rose", 10), supply: 0 }
  var sheet = sheet_of([roses, on_sale("Tulip"), on_sale("Peony")])
  add(edit sheet, :order, "Bridal", "10 roses, 5 peonies")
  add(edit sheet, kind, "Cafe", "10 roses or tulips", price: 20)
  sheet
}

test "a lower order or a shop bouquet isn't given the bride's roses without a warning" {
  sheet = bride_waiting_for_peonies(each(Kind.all))
  expect bench_text(sheet).contains("10 Rose\n    an order will need some of these stems")
}

// Orders of several pieces, which may need stems for the rest of their own.

fn pews() -> Sheet {
  var sheet = no_orders()
  sheet.put_flower(2, sold_out("Tulip", 10))
  add(edit sheet, :order, "Pews", "5 Rose or Tulip, 5 Tulip", price: 25, pieces: 2, fewest: 1)
  sheet
}

test "a piece has a warning if making it would cost its own order the next one" {
  expect screen_after(pews(), "1").contains("1 Pews to buy, 2 of 2 50.00")
  expect Plan(pews()).after_list.bunches == [1, 0, 0]
  expect bench_text(pews()).starts_with("""
    ORDERS TO MAKE
    1. Pews, 1 of 2: sells for 25.00, earns 25.00
      1 like this:
        5 Tulip (for Rose)
        5 Tulip
        an order will need some of these stems once the list is bought

    """)
}

test "an order with a warning has all its pieces the next day" {
  var state = App(pews())
  expect type_keys(edit state, "4n").contains("But 1 order will be kept back.")
  _ = type_keys(edit state, "y")
  expect state.sheet.orders == pews().orders and in_cooler(state.sheet) == [0, 0, 10]
}

test "four jars have no warning, until a higher order will take their roses" {
  expect bench_text(jars(1)).contains("1. Jars, 4 of 12: sells for 60.00")
  expect warnings(jars(1), :order) == [false]
  expect bench_text(jars_below_bridal()).starts_with("""
    ORDERS TO MAKE
    2. Jars, 4 of 12: sells for 60.00, earns 60.00
      4 like this:
        5 Rose
        a higher order will need these stems once the list is bought

    """)
}

// The first pew takes the tulips that the second was to have, which can have the spare ruscus.
fn pews_with_ruscus(stems: Str) -> Sheet {
  var sheet = no_orders()
  sheet.put_flower(2, Flower { name: "Tulip", bunch_size: 10, price: 9, cooler: 10, supply: 0 })
  sheet.put_flower(3, Flower { name: "Ruscus", bunch_size: 10, price: 9, cooler: 5, supply: 0 })
  add(edit sheet, :order, "Pews", stems, price: 25, pieces: 2, fewest: 1)
  add(edit sheet, :bouquet, "Posy", "5 Ruscus", price: 9)
  sheet
}

test "the remaining pieces may count on spare stems, which a bouquet then has to leave" {
  sheet = pews_with_ruscus("5 Rose or Tulip, 5 Tulip or Ruscus")
  expect Plan(sheet).bench.pieces(0) == 1 and Plan(sheet).after_list.pieces(0) == 2
  expect warnings(sheet, :order) == [false] and warnings(sheet, :bouquet) == [true]
}

test "pews that would take ten tulips, and are to get eight, have a warning too" {
  sheet = pews_with_ruscus("6 Rose or Tulip, 4 Tulip or Ruscus")
  expect Plan(sheet).bench.pieces(0) == 1 and Plan(sheet).after_list.pieces(0) == 2
  expect warnings(sheet, :order) == [true] and warnings(sheet, :bouquet) == [true]
}

// Orders that could be made now, but of other stems than they get once the list is bought.

fn bridal() -> Sheet {
  var sheet = sheet_of([on_sale("Rose"), on_sale("Lisianthus", 10)])
  add(edit sheet, :order, "Bridal", "10 Rose or Lisianthus")
  sheet
}

test "a bouquet of lisianthus has a warning while the list buys roses for it" {
  var state = App(bridal())
  expect state.plan.after_list.bunches == [1, 0]
  expect bench_text(bridal()).starts_with("""
    ORDERS TO MAKE
    1. Bridal: sells for 100.00, earns 100.00
        10 Lisianthus (for Rose)
    {other_stems}

    """)
  expect type_keys(edit state, "4").contains(other_stems)
}

test "the next day keeps it back" {
  var state = App(bridal())
  expect type_keys(edit state, "4n").contains("But 1 order will be kept back.")
  _ = type_keys(edit state, "y")
  expect state.sheet.orders == bridal().orders and state.sheet.flowers[1].cooler == 10
}

test "it has no warning once the roses are bought, sold out or off the list" {
  (keys, stems) =
    each((" ", "10 Rose"), ("s", "10 Lisianthus (for Rose)"), ("m", "10 Lisianthus (for Rose)"))
  var state = App(bridal())
  _ = type_keys(edit state, keys)
  expect bench_text(state.sheet).contains("\n    {stems}\n\n")
  expect warnings(state.sheet, :order) == [false]
}

test "two of four centres only have the warning if they're of the substitute" {
  (roses, listed, is_warned) = each((10, 1, false), (0, 2, true))
  var sheet = sheet_of([on_sale("Rose", roses), on_sale("Lisianthus", 10 - roses)])
  add(edit sheet, :order, "Centres", "5 Rose or Lisianthus", pieces: 4, fewest: 1)
  expect Plan(sheet).after_list.bunches == [listed, 0]
  expect bench_text(sheet).contains("1. Centres, 2 of 4: sells")
  expect warnings(sheet, :order) == [is_warned]
  expect bench_text(sheet).contains(other_stems) == is_warned
}

// The lisianthus is sold out, and the arch can only have its ten once the peonies are bought.
fn bridal_below_arch(lisianthus: Stems) -> Sheet {
  var sheet = sheet_of([on_sale("Rose"), sold_out("Lisianthus", lisianthus), on_sale("Peony")])
  add(edit sheet, :order, "Arch", "10 Lisianthus, 5 Peony")
  add(edit sheet, :order, "Bridal", "10 Rose or Lisianthus")
  sheet
}

test "if another order will need the stems, that's the only warning" {
  expect bench_text(bridal_below_arch(10))
    .contains("(for Rose)\n    an order will need some of these stems once the list is bought\n\n")
}

test "a shop bouquet may have spare stems, if there are enough for the bride to take hers too" {
  (lisianthus, is_warned) = each((31, false), (30, true))
  var sheet = bridal_below_arch(lisianthus)
  add(edit sheet, :bouquet, "Posy", "11 Lisianthus")
  expect bench_text(sheet).contains("(for Rose)\n{other_stems}\n\n")
  expect warnings(sheet, :bouquet) == [is_warned]
}

// Making a pew of tulips now would leave a rose for the place of the ruscus.
test "a shop bouquet doesn't get the stems that are promised to an order that's kept back" {
  var sheet =
    sheet_of([on_sale("Rose"), sold_out("Tulip", 5), sold_out("Fern", 2), sold_out("Ruscus", 1)])
  sheet.buying = :cheapest
  add(edit sheet, :order, "Pews", "5 Rose or Tulip, 2 Fern or Rose or Ruscus", pieces: 2, fewest: 1)
  add(edit sheet, :bouquet, "Sprig", "1 Ruscus")
  expect Plan(sheet).after_list.orders.outcomes[0].stems_of(3) == 1
  expect bench_text(sheet).contains(other_stems) and warnings(sheet, :bouquet) == [true]
}

test "the lower of two brides keeps the stronger warning, if both would leave the arch short" {
  var sheet = bridal_below_arch(20)
  add(edit sheet, :order, "Second bride", "10 Rose or Lisianthus")
  expect bench_text(sheet).contains("{other_stems}\n3. Second bride")
  expect bench_text(sheet).contains("(for Rose)\n    an order will need some of these stems")
}

// All the warnings together.

fn morning_with_every_warning() -> Sheet {
  var sheet = sheet_of([
    sold_out("Rose", 10),
    on_sale("Peony"),
    on_sale("Tulip"),
    on_sale("Iris", 10),
    sold_out("Fern", 5),
  ])

  add(edit sheet, :order, "Bridal", "10 Rose, 5 Peony, 5 Fern")
  add(edit sheet, :order, "Cafe", "10 Rose")
  add(edit sheet, :order, "Hotel", "10 Tulip or Iris")
  add(edit sheet, :bouquet, "Sprig", "5 Fern", price: 9)
  sheet
}

test "one bench list can have all three warnings" {
  expect bench_text(morning_with_every_warning()).starts_with("""
    ORDERS TO MAKE
    2. Cafe: sells for 100.00, earns 100.00
        10 Rose
        a higher order will need these stems once the list is bought
    3. Hotel: sells for 100.00, earns 100.00
        10 Iris (for Tulip)
        it gets other stems once the list is bought

    CAN'T BE FINISHED FROM THE STEMS IN HAND
    1. Bridal
        short of 5 Peony

    SHOP BOUQUETS
    1 × Sprig at 9.00
        5 Fern
        an order will need some of these stems once the list is bought

    """)
}

test "the next day keeps back whatever has any of them" {
  today = morning_with_every_warning()
  var state = App(today)
  question = dialog_text(type_keys(edit state, "4n"))
  expect question.contains("But 2 orders and 1 batch of bouquets will be kept back.")

  _ = type_keys(edit state, "y")
  expect state.sheet.orders == today.orders and in_cooler(state.sheet) == in_cooler(today)
  expect state.notice.text()
    == "It's a new day, and the leftovers are in the cooler. Now possible: Cafe. To buy: Rose 0→1."
}

// What holds on any sheet.

test "an order that's alone only has a warning for its other pieces, or else for other stems" (
  seed: u32,
) {
  var sheet = model.contested_sheet(seed, 6)
  while sheet.orders.size > 1 { _ = sheet.remove_recipe(:order, 0) }
  plan = Plan(sheet)
  if not plan.bench.makes(0) { return }

  made = plan.bench.orders.outcomes[0]
  left = List.filled_by(5, flower => Size(plan.after_list.stock[flower] - made.stems_of(flower)))
  rest = model.repeated(sheet.orders[0].needs, plan.after_list.pieces(0) - made.count)
  later = plan.after_list.orders.outcomes[0]
  takes_more = [0, 1, 2, 3, 4].any(flower => made.stems_of(flower) > later.stems_of(flower))
  can_finish = model.can_make(left, rest)
  expect warnings(sheet, :order) == [takes_more or not can_finish]
  expect bench_text(sheet).contains("it gets other stems") == (takes_more and can_finish)
}

// What an order has been promised: its lines, with as many first choices as it's shown to get.
fn promised_needs(order: Recipe, outcome: Outcome) -> List<Need> {
  var promised = List<Need>()
  for line, picks in outcome.shares {
    need = order.needs[line]
    for pick in picks {
      choices: List<Size> = if pick.flower == need.choices[0] {
        [pick.flower]
      } else {
        need.choices
      }

      promised.push(Need { stems: pick.stems, choices })
    }
  }

  promised
}

test "making all that has no warning, and then buying the list, breaks no promise" (
  seed: u32,
  buying: Buying,
) {
  var sheet = model.contested_sheet(seed, each(1, 3))
  sheet.buying = buying
  plan = Plan(sheet)
  bench = plan.bench

  var made = List<Outcome>(), waiting = List<Need>()
  cleared = rows_with_no_warning(sheet, :order)
  for index, order in sheet.orders {
    if cleared.has(index) {
      made.push(bench.orders.outcomes[index])
      waiting.append(
        model.repeated(order.needs, plan.after_list.pieces(index) - bench.pieces(index))
      )
    } else {
      waiting.append(promised_needs(order, plan.after_list.orders.outcomes[index]))
    }
  }

  for row in rows_with_no_warning(sheet, :bouquet) { made.push(bench.shop.outcomes[row]) }

  left = List.filled_by(sheet.flowers.size, flower => {
    Size(plan.after_list.stock[flower] - made.sum(outcome => outcome.stems_of(flower)))
  })

  expect model.can_make(left, waiting)
}

test "nothing has to wait once the list is bought" (seed: u32, buying: Buying) {
  var sheet = model.contested_sheet(seed, each(1, 3))
  sheet.buying = buying
  expect not warnings(with_list_bought(sheet), each(Kind.all)).has(true)
}

test "what she makes with no warning is still on the bench list once she has bought the list" (
  seed: u32,
  buying: Buying,
) {
  var sheet = model.contested_sheet(seed, each(1, 3))
  sheet.buying = buying
  var state = App(sheet)
  for row in 0..sheet.flowers.size { state.buy_as_listed(row) }

  (before, after) = (Plan(sheet).bench.orders.outcomes, state.plan.bench.orders.outcomes)
  for row in rows_with_no_warning(sheet, :order) {
    for flower in 0..sheet.flowers.size {
      expect before[row].stems_of(flower) <= after[row].stems_of(flower)
    }
  }
}
