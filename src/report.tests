import json
import ./builders { add, on_sale, sheet_of, with_list_bought }
import ./model
import ./sample
import ./screen { bench_text, rows_with_no_warning, warnings }
import ./sheet { Buying }

fn after_buying(bought: [Int]) -> Sheet {
  var sheet = sample.morning()
  for index, count in bought {
    sheet.change_flower(index, flower => flower.set_bought(count))
  }

  sheet
}

// Mrs Lind will need 2 of the spray's roses, and the spray 2 of the jam jars' lisianthus. The
// list buys ranunculus for the hotel.
test "the bench list accounts for the whole morning" {
  expect bench_text(after_buying([2, 2, 2, 0, 2, 1, 1])) == """
    ORDERS TO MAKE
    1. Okafor bridal bouquet: sells for 185.00, earns 123.87
        18 White rose
        6 Peony
        5 Eucalyptus
    2. Hale funeral spray: sells for 160.00, earns 119.03
        8 White rose + 12 Lisianthus (for White rose)
        8 Freesia
        10 Eucalyptus
        an order will need some of these stems once the list is bought
    3. Hotel lobby: sells for 95.00, earns 83.38
        24 Tulip (for Ranunculus)
        6 Eucalyptus
        it gets other stems once the list is bought
    5. Cafe tables: sells for 40.00, earns 33.86
        15 Tulip

    CAN'T BE FINISHED FROM THE STEMS IN HAND
    4. Mrs Lind, anniversary
        short of 4 White rose

    SHOP BOUQUETS
    1 × Spring posy at 18.00
        5 Tulip
        2 Freesia
        1 Eucalyptus
    6 × Jam jar at 9.00
      1 like this:
        2 Freesia (for Tulip) + 1 Lisianthus (for Tulip)
      2 like this:
        1 Freesia (for Tulip) + 2 Lisianthus (for Tulip)
      3 like this:
        1 Freesia (for Tulip) + 1 Lisianthus (for Tulip) + 1 Peony (for Tulip)
        an order will need some of these stems once the list is bought

    LEFT OVER
        1 Peony
        3 Eucalyptus

    MONEY
        Orders                            480.00
        Shop bouquets, if they sell        72.00
        Spent at the market              -158.00
        The day earns                     394.00

    STILL TO BUY
    1 bunch of White rose: 24.00
    3 bunches of Ranunculus: 43.50
    """
}

test "a sheet from before there were pieces opens, and its jam jars are dealt out" {
  sheet = json.decode_saved<Sheet>("""
    \{"flowers": [
      \{"name": "Tulip", "bunch_size": 10, "price": 9, "cooler": 4},
      \{"name": "Freesia", "bunch_size": 10, "price": 8, "cooler": 5}
    ], "bouquets": [\{"name": "Jam jar", "price": 9, "needs": [\{"stems": 3, "choices": [0, 1]}]}]}
    """)
  jars = """
      1 like this:
        2 Tulip + 1 Freesia (for Tulip)
      2 like this:
        1 Tulip + 2 Freesia (for Tulip)
    """

  expect bench_text(sheet).contains("3 × Jam jar at 9.00\n{jars}\n\n")
  expect details(sheet, Plan(sheet), :bouquet, 0).map(line => line.text).join("\n").ends_with(jars)
}

test "an order that will lose its stems has a warning" {
  var sheet = after_buying([2])
  sheet.change_flower(0, flower => flower.set_left(0))
  expect bench_text(sheet).contains("3 Eucalyptus\n    a higher order will need these stems")
}

// The roses are sold out, and the bride can only have hers once the peonies are bought.
fn bride_waiting_for_peonies(kind: Kind) -> Sheet {
  roses = Flower { ..on_sale("Rose", 10), supply: 0 }
  var sheet = sheet_of([roses, on_sale("Tulip"), on_sale("Peony")])
  add(edit sheet, :order, "Bridal", "10 roses, 5 peonies")
  add(edit sheet, kind, "Cafe", "10 roses or tulips", price: 20)
  sheet
}

test "a lower order or a shop bouquet isn't given the bride's roses without a warning" {
  sheet = bride_waiting_for_peonies(each(Kind.all))
  expect bench_text(sheet).contains("10 Rose\n    an order will need some of these stems")
}

// What an order has been promised: its lines, with as many first choices as it's shown to get.
fn promised_needs(order: Recipe, outcome: Outcome) -> List<Need> {
  var promised = List<Need>()
  for line, picks in outcome.shares {
    need = order.needs[line]
    for pick in picks {
      choices: List<Size> = if pick.flower == need.choices[0] {
        [pick.flower]
      } else {
        need.choices
      }

      promised.push(Need { stems: pick.stems, choices })
    }
  }

  promised
}

test "making all that has no warning, and then buying the list, breaks no promise" (
  seed: u32,
  buying: Buying,
) {
  var sheet = model.contested_sheet(seed, each(1, 3))
  sheet.buying = buying
  plan = Plan(sheet)
  bench = plan.bench

  var made = List<Outcome>(), waiting = List<Need>()
  cleared = rows_with_no_warning(sheet, :order)
  for index, order in sheet.orders {
    if cleared.has(index) {
      made.push(bench.orders.outcomes[index])
      waiting.append(
        model.repeated(order.needs, plan.after_list.pieces(index) - bench.pieces(index))
      )
    } else {
      waiting.append(promised_needs(order, plan.after_list.orders.outcomes[index]))
    }
  }

  for row in rows_with_no_warning(sheet, :bouquet) { made.push(bench.shop.outcomes[row]) }

  left = List.filled_by(sheet.flowers.size, flower => {
    Size(plan.after_list.stock[flower] - made.sum(outcome => outcome.stems_of(flower)))
  })

  expect model.can_make(left, waiting)
}

test "nothing has to wait once the list is bought" (seed: u32, buying: Buying) {
  var sheet = model.contested_sheet(seed, each(1, 3))
  sheet.buying = buying
  expect not warnings(with_list_bought(sheet), each(Kind.all)).has(true)
}
