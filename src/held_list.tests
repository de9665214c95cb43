import ./app { App }
import ./entry
import ./flower { Flower }
import ./screen { down, type_keys }
import ./sheet { Recipe, Sheet }

// A tulip or an iris is as cheap as the other, so the search may settle on either.
fn lobby_morning() -> Sheet {
  var sheet = Sheet.new()
  sheet.buying = :cheapest
  sheet.put_flower(0, Flower { name: "Tulip", bunch_size: 10, price: 10 })
  sheet.put_flower(1, Flower { name: "Freesia", bunch_size: 5, price: 8 })
  sheet.put_flower(2, Flower { name: "Iris", bunch_size: 10, price: 10 })
  needs = entry.needs(sheet, "12 Tulip or Iris or Freesia")
  sheet.insert_recipe(:order, 0, Recipe { name: "Lobby", price: 50, needs })
  sheet
}

fn list_after(keys: Str) -> List<Size> {
  var state = App(lobby_morning())
  _ = type_keys(edit state, keys)
  state.plan.after_list.bunches
}

test "buying the listed freesia doesn't send her back for tulips" {
  expect list_after("") == [0, 1, 1]
  expect list_after(down + each(" ", "+", "b1\r\r", "b1\r8.00\r")) == [0, 0, 1]
}

test "undo brings back the list that she had" {
  expect list_after("{down} u") == [0, 1, 1]
  expect list_after("{down} {down}su") == [0, 0, 1]
}

test "a flower that sells out reworks the list that she was following" {
  expect list_after("{down} {down}s") == [1, 0, 0]
}
