// Orders that could be made now, but of other stems than they get once the list is bought.
import ./app { App }
import ./builders { add, on_sale, sheet_of, sold_out }
import ./flower { Stems }
import ./model
import ./plan { Plan }
import ./screen { bench_text, rows_with_no_warning, type_keys, warnings }
import ./sheet { Buying, Sheet }

const other_stems = "    it gets other stems once the list is bought"

fn bridal() -> Sheet {
  var sheet = sheet_of([on_sale("Rose"), on_sale("Lisianthus", 10)])
  add(edit sheet, :order, "Bridal", "10 Rose or Lisianthus")
  sheet
}

test "a bouquet of lisianthus has a warning while the list buys roses for it" {
  var state = App(bridal())
  expect state.plan.after_list.bunches == [1, 0]
  expect bench_text(bridal()).starts_with("""
    ORDERS TO MAKE
    1. Bridal: sells for 100.00, earns 100.00
        10 Lisianthus (for Rose)
    {other_stems}

    """)
  expect type_keys(edit state, "4").contains(other_stems)
}

test "the next day keeps it back" {
  var state = App(bridal())
  expect type_keys(edit state, "4n").contains("But 1 order will be kept back.")
  _ = type_keys(edit state, "y")
  expect state.sheet.orders == bridal().orders and state.sheet.flowers[1].cooler == 10
}

test "it has no warning once the roses are bought, sold out or off the list" {
  (keys, stems) =
    each((" ", "10 Rose"), ("s", "10 Lisianthus (for Rose)"), ("m", "10 Lisianthus (for Rose)"))
  var state = App(bridal())
  _ = type_keys(edit state, keys)
  expect bench_text(state.sheet).contains("\n    {stems}\n\n")
  expect warnings(state.sheet, :order) == [false]
}

test "two of four centres only have the warning if they're of the substitute" {
  (roses, listed, is_warned) = each((10, 1, false), (0, 2, true))
  var sheet = sheet_of([on_sale("Rose", roses), on_sale("Lisianthus", 10 - roses)])
  add(edit sheet, :order, "Centres", "5 Rose or Lisianthus", pieces: 4, fewest: 1)
  expect Plan(sheet).after_list.bunches == [listed, 0]
  expect bench_text(sheet).contains("1. Centres, 2 of 4: sells")
  expect warnings(sheet, :order) == [is_warned]
  expect bench_text(sheet).contains(other_stems) == is_warned
}

// The lisianthus is sold out, and the arch can only have its ten once the peonies are bought.
fn bridal_below_arch(lisianthus: Stems) -> Sheet {
  var sheet = sheet_of([on_sale("Rose"), sold_out("Lisianthus", lisianthus), on_sale("Peony")])
  add(edit sheet, :order, "Arch", "10 Lisianthus, 5 Peony")
  add(edit sheet, :order, "Bridal", "10 Rose or Lisianthus")
  sheet
}

test "if another order will need the stems, that's the only warning" {
  expect bench_text(bridal_below_arch(10))
    .contains("(for Rose)\n    an order will need some of these stems once the list is bought\n\n")
}

test "a shop bouquet may have spare stems, if there are enough for the bride to take hers too" {
  (lisianthus, is_warned) = each((31, false), (30, true))
  var sheet = bridal_below_arch(lisianthus)
  add(edit sheet, :bouquet, "Posy", "11 Lisianthus")
  expect bench_text(sheet).contains("(for Rose)\n{other_stems}\n\n")
  expect warnings(sheet, :bouquet) == [is_warned]
}

// Making a pew of tulips now would leave a rose for the place of the ruscus.
test "a shop bouquet doesn't get the stems that are promised to an order that's kept back" {
  var sheet =
    sheet_of([on_sale("Rose"), sold_out("Tulip", 5), sold_out("Fern", 2), sold_out("Ruscus", 1)])
  sheet.buying = :cheapest
  add(edit sheet, :order, "Pews", "5 Rose or Tulip, 2 Fern or Rose or Ruscus", pieces: 2, fewest: 1)
  add(edit sheet, :bouquet, "Sprig", "1 Ruscus")
  expect Plan(sheet).after_list.orders.outcomes[0].stems_of(3) == 1
  expect bench_text(sheet).contains(other_stems) and warnings(sheet, :bouquet) == [true]
}

test "the lower of two brides keeps the stronger warning, if both would leave the arch short" {
  var sheet = bridal_below_arch(20)
  add(edit sheet, :order, "Second bride", "10 Rose or Lisianthus")
  expect bench_text(sheet).contains("{other_stems}\n3. Second bride")
  expect bench_text(sheet).contains("(for Rose)\n    an order will need some of these stems")
}

test "what she makes with no warning is still on the bench list once she has bought the list" (
  seed: u32,
  buying: Buying,
) {
  var sheet = model.contested_sheet(seed, each(1, 3))
  sheet.buying = buying
  var state = App(sheet)
  for row in 0..sheet.flowers.size { state.buy_as_listed(row) }

  (before, after) = (Plan(sheet).bench.orders.outcomes, state.plan.bench.orders.outcomes)
  for row in rows_with_no_warning(sheet, :order) {
    for flower in 0..sheet.flowers.size {
      expect before[row].stems_of(flower) <= after[row].stems_of(flower)
    }
  }
}
