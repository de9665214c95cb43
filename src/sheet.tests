import ./builders { named, on_sale, sheet_of }

fn recipe(name: Str, choices: [Size]) -> Recipe {
  Recipe { name, price: 20, needs: [Need { stems: 3, choices }] }
}

test "two flowers can't share a name, but one can change its capitals" {
  var sheet = sheet_of(named(["Rose", "Tulip"]))
  expect sheet.put_flower(each(1, 2), on_sale("ROSE")) fails NameTaken { name: "Rose" }

  sheet.put_flower(0, on_sale("ROSE"))
  expect sheet.flowers.map(flower => flower.name) == ["ROSE", "Tulip"]
}

test "a flower can't be removed while it's asked for or allowed" {
  var sheet = sheet_of(named(["Rose", "Tulip"]))
  sheet.insert_recipe(each(Kind.all), 0, recipe("Posy", [0, 1]))
  expect sheet.remove_flower(each(0, 1)) fails InUse { recipe: "Posy" }
}

test "removing a flower doesn't change what anyone asked for" {
  var sheet = sheet_of(named(["Rose", "Tulip", "Lily"]))
  kind = each(Kind.all)
  sheet.insert_recipe(kind, 0, recipe("Posy", [2, 0]))
  sheet.remove_flower(1)
  choices = sheet.recipes(kind)[0].needs[0].choices
  expect choices.map(index => sheet.flowers[index].name) == ["Lily", "Rose"]
}

test "an order moves up and down the list" {
  var sheet = sheet_of(named(["Rose"]))
  for index, name in ["A", "B", "C"] { sheet.insert_recipe(:order, index, recipe(name, [0])) }

  sheet.swap_recipes(:order, 2, 1)
  sheet.swap_recipes(:order, 0, 1)
  expect sheet.orders.map(order => order.name) == ["C", "A", "B"]
}
