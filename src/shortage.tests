// What an order is said to lack, on its row, in its details and on the bench list.
import ./builders { add, on_sale, sheet_of, sold_out }
import ./entry
import ./model
import ./needs { Need }
import ./plan { Plan }
import ./report { Line }
import ./screen { bench_text, down, screen_after }
import ./sheet { Recipe, Sheet }

fn hotel_and_bridal() -> Sheet {
  var sheet = sheet_of([sold_out("Rose", 3), sold_out("Tulip", 7)])
  add(edit sheet, :order, "Hotel", "10 Rose or Tulip")
  add(edit sheet, :order, "Bridal", "10 Rose")
  sheet
}

test "a bride who only allows roses is only short of roses" {
  expect screen_after(hotel_and_bridal(), each("1", "2")).contains("short: needs 10 Rose 100.00")
  expect screen_after(hotel_and_bridal(), each("2{down}", "4")).contains("│ short of 10 Rose │")
}

test "those roses finish her bouquet, and tulips only free the hotel's three" {
  expect screen_after(hotel_and_bridal(), "+").contains("Orders · 2 ready")
  expect screen_after(hotel_and_bridal(), "{down}+").contains("Bridal short: needs 7 Rose 100.00")
}

test "each line lacks its own flowers, and lines that allow the same ones are added together" {
  (roses, stems, on_bench, on_row) = each(
    (0, "2 Tulip or Rose, 18 Rose", "18 Rose, 2 Rose or Tulip", "18 Rose"),
    (5, "2 Tulip or Rose, 18 Rose", "13 Rose, 2 Rose or Tulip", "13 Rose"),
    (5, "4 Rose, 6 Rose", "5 Rose", "5 Rose"),
    (0, "2 Tulip or Rose, 1 Rose, 3 Rose or Tulip", "1 Rose, 5 Rose or Tulip", "1 Rose"),
  )

  var sheet = sheet_of([sold_out("Rose", roses), on_sale("Tulip")])
  add(edit sheet, :order, "Bridal", stems)
  expect screen_after(sheet, "4").contains("│ short of {on_bench} │")
  expect screen_after(sheet, "1").contains("short: needs {on_row} 100.00")
}

test "lines with as many choices are filled as typed, and only then added together" {
  var sheet = sheet_of([sold_out("Rose"), sold_out("Tulip", 5), sold_out("Iris")])
  add(edit sheet, :order, "Arch", "2 Rose or Tulip, 4 Iris or Tulip, 3 Tulip or Rose")
  expect screen_after(sheet, "4").contains("│ short of 3 Rose or Tulip, 1 Tulip or Iris │")
}

test "two short orders each count on the same spare stems" {
  var sheet = sheet_of([sold_out("Rose", 6)])
  for name in ["Bridal", "Cafe"] { add(edit sheet, :order, name, "10 Rose") }
  expect bench_text(sheet).starts_with("""
    CAN'T BE FINISHED FROM THE STEMS IN HAND
    1. Bridal
        short of 4 Rose
    2. Cafe
        short of 4 Rose

    LEFT OVER
        6 Rose

    """)
}

// What the words say that an order lacks, with the stock and the higher orders' pieces behind them.
data Told { lacks: List<Need>, stock: List<Size>, higher: List<Need>, lines: List<Need> }

fn stems_after(opening: Str, sheet: Sheet, text: Str) -> List<Need> {
  (_, some(stems)) = text.cut_text(opening) else return []
  entry.needs(sheet, stems)
}

fn short_of(sheet: Sheet, lines: [Line]) -> List<Need> {
  lines.flat_map(line => stems_after("short of ", sheet, line.text))
}

// Reads every place that shows a shortage, on a sheet where one order has three to six lines.
fn all_that_is_told(seed: u32) -> List<Told> {
  var sheet = model.contested_sheet(seed, 3)
  needs = sheet.bouquets.flat_map(bouquet => bouquet.needs) + sheet.orders[0].needs
  sheet.insert_recipe(:order, seed % 6, Recipe { name: "Arch", price: 9, needs, pieces: 2 })

  plan = Plan(sheet)
  bench_list = report.bench_list(sheet, plan)
  in_hand = sheet.flowers.map(flower => flower.in_hand())
  market = sheet.flowers.map(flower => flower.stems_with(flower.on_sale()))
  var all = List<Told>(), now = List<Need>(), later = List<Need>()
  for index, order in sheet.orders {
    lines = order.needs.map(need => Need { ..need, stems: need.stems * order.pieces })
    title = bench_list.find_last_where(line => line.text.starts_with("{index + 1}. "))
      else panic("every order is on the bench list")
    on_bench = short_of(sheet, bench_list[title + 1..=title + 1])
    all.push(Told { lacks: on_bench, stock: in_hand, higher: now, lines })

    in_details = short_of(sheet, report.details(sheet, plan, :order, index))
    expect stems_after(": needs ", sheet, report.remark(sheet, plan, index)) == in_details
    all.push(Told { lacks: in_details, stock: market, higher: later, lines })

    now.extend(model.repeated(order.needs, plan.bench.pieces(index)))
    later.extend(model.repeated(order.needs, plan.after_list.pieces(index)))
  }

  all
}

// Each stock that she could have after finding these stems.
fn every_mix(stock: [Size], found: [Need]) -> Set<List<Size>> {
  var mixes = Set<List<Size>>()
  mixes.add(copy stock)
  for need in found {
    for _ in 0..need.stems {
      var next = Set<List<Size>>()
      for before in mixes {
        for flower in need.choices {
          var after = copy before
          after[flower] += 1
          next.add(after)
        }
      }

      mixes = next
    }
  }

  mixes
}

test "any mix of what an order is said to lack finishes it, and no fewer stems would" (seed: u32) {
  for told in all_that_is_told(seed) {
    wanted = told.higher + told.lines
    expect told.lacks.sum(need => need.stems) == model.stems_missing(told.stock, wanted)
    for stock in every_mix(told.stock, told.lacks) {
      expect model.stems_missing(stock, wanted) == 0
    }
  }
}

test "an order lacks what's left after filling its lines a stem at a time" (seed: u32) {
  for told in all_that_is_told(seed) {
    var filled = copy told.higher, lacking = Map<List<Size>, Size>()
    for line in told.lines.sorted_by(need => need.choices.size) {
      for _ in 0..line.stems {
        filled.push(Need { ..line, stems: 1 })
        if model.stems_missing(told.stock, filled) == 0 { continue }
        _ = filled.pop()
        lacking.get_or_insert(line.choices.sorted(), 0) += 1
      }
    }

    expect told.lacks
      == lacking.keys().sorted().map(choices => Need { stems: lacking[choices], choices })
  }
}

test "a flower that a file names twice in a line counts as one choice" {
  var sheet = sheet_of([sold_out("Rose", 5), sold_out("Tulip")])
  needs = [Need { stems: 5, choices: [1, 0] }, Need { stems: 6, choices: [0, 0] }]
  sheet.insert_recipe(:order, 0, Recipe { name: "Arch", price: 9, needs })
  expect screen_after(sheet, "4").contains("│ short of 1 Rose, 5 Rose or Tulip │")
}

test "a shortage of several parts takes the room that the names leave on its row" {
  var sheet = sheet_of([sold_out("Rose"), sold_out("Tulip")])
  add(edit sheet, :order, "Bridal", "2 Tulip or Rose, 18 Rose")
  expect screen_after(sheet, each("1", "2")).contains("needs 18 Rose, 2 Rose or Tulip 100.00")
}

test "a shortage that's too long for one row is wrapped in the details and on the bench list" {
  stems = "18 White garden rose, 2 White garden rose or Lisianthus, 7 Lisianthus or Ranunculus"
  var sheet =
    sheet_of([sold_out("White garden rose"), sold_out("Lisianthus"), sold_out("Ranunculus")])
  add(edit sheet, :order, "Bridal", stems)
  screen = screen_after(sheet, each("2", "4"))
  expect screen.replace(" │\n│", "").contains("short of {stems}")
}
