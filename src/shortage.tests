// What an order is said to lack, on its row, in its details and on the bench list.
import ./app { App }
import ./entry
import ./flower { Flower, Stems }
import ./screen { down, type_keys }
import ./sheet { Recipe, Sheet }

const tulip = 1

// Each flower has its name and its stems in the cooler, and is sold out.
fn sold_out(flowers: [(Str, Stems)], orders: [(Str, Str)]) -> Sheet {
  var sheet = Sheet.new()
  for index, (name, cooler) in flowers {
    sheet.put_flower(index, Flower { name, bunch_size: 10, price: 20, cooler, is_sold_out: true })
  }

  for index, (name, stems) in orders {
    recipe = Recipe { name, price: 100, needs: entry.needs(sheet, stems) }
    sheet.insert_recipe(:order, index, recipe)
  }

  sheet
}

// The screen after these keys, with each run of spaces as one.
fn screen_after(sheet: Sheet, keys: Str) -> Text {
  var state = App(sheet)
  type_keys(edit state, keys).lines().map(line => line.words().list().join(" ")).join("\n")
}

fn hotel_and_bridal() -> Sheet {
  sold_out([("Rose", 3), ("Tulip", 7)], [("Hotel", "10 Rose or Tulip"), ("Bridal", "10 Rose")])
}

test "a bride who only allows roses is only short of roses" {
  expect screen_after(hotel_and_bridal(), each("1", "2")).contains("short: needs 10 Rose 100.00")
  expect screen_after(hotel_and_bridal(), each("2{down}", "4")).contains("│ short of 10 Rose │")
}

test "those roses finish her bouquet, and tulips only free the hotel's three" {
  expect screen_after(hotel_and_bridal(), "+").contains("Orders · 2 ready")
  expect screen_after(hotel_and_bridal(), "{down}+").contains("Bridal short: needs 7 Rose 100.00")
}

test "each line lacks its own flowers, and lines that allow the same ones are added together" {
  (roses, stems, on_bench, on_row) = each(
    (0, "2 Tulip or Rose, 18 Rose", "18 Rose, 2 Rose or Tulip", "18 Rose"),
    (5, "2 Tulip or Rose, 18 Rose", "13 Rose, 2 Rose or Tulip", "13 Rose"),
    (5, "4 Rose, 6 Rose", "5 Rose", "5 Rose"),
    (0, "2 Tulip or Rose, 1 Rose, 3 Rose or Tulip", "1 Rose, 5 Rose or Tulip", "1 Rose"),
  )

  var sheet = sold_out([("Rose", roses), ("Tulip", 0)], [("Bridal", stems)])
  sheet.change_flower(tulip, flower => flower.is_sold_out = false)
  expect screen_after(sheet, "4").contains("│ short of {on_bench} │")
  expect screen_after(sheet, "1").contains("short: needs {on_row} 100.00")
}

test "lines with as many choices are filled as typed, and only then added together" {
  stems = "2 Rose or Tulip, 4 Iris or Tulip, 3 Tulip or Rose"
  sheet = sold_out([("Rose", 0), ("Tulip", 5), ("Iris", 0)], [("Arch", stems)])
  expect screen_after(sheet, "4").contains("│ short of 3 Rose or Tulip, 1 Tulip or Iris │")
}
