import ./model { Lines, Stall }
import ./sample
import ./sheet { Buying }

const white_rose = 0

fn Plan.statuses(self) -> List<Status> {
  List.filled_by(@bench.orders.outcomes.size, order => @status(order))
}

test "a sheet with nothing on it has a plan" { expect Plan(Sheet.new()).after_list.spent() == 0 }

test "roses are scarce, so the funeral spray makes do to let the anniversary have them" {
  plan = Plan(sample.morning())
  expect plan.after_list.bunches == [3, 2, 1, 3, 2, 1, 1]
  expect plan.statuses() == [:to_buy, :to_buy, :to_buy, :to_buy, :to_buy]
  expect plan.after_list.spent() == 216.50
}

test "when the roses sell out, the list drops what only their orders needed" {
  var sheet = sample.morning()
  sheet.change_flower(white_rose, flower => flower.set_left(0))
  plan = Plan(sheet)
  expect plan.after_list.bunches == [0, 2, 1, 3, 0, 1, 1]
  expect plan.statuses() == [:short, :to_buy, :to_buy, :short, :to_buy]
}

test "an order that could be made now isn't called ready if a higher one will take its stems" {
  var sheet = sample.morning()
  sheet.change_flower(white_rose, flower => {
    flower.set_bought(2)
    flower.set_left(0)
  })

  plan = Plan(sheet)
  expect plan.status(3) == :outranked

  // The anniversary has 12 of the 26 roses, which cost 48, and eucalyptus from the cooler.
  expect plan.bench.earnings(sheet, 3) == 47.85 and plan.after_list.earnings(sheet, 3) is none
}

test "following the list, a bunch at a time, makes the orders that it promised" (
  stalls: [Stall; 3],
  orders: [Lines?; 6],
  buying: Buying,
) {
  var sheet = Sheet.new()
  sheet.buying = buying
  for index, flower in model.flowers(stalls) { sheet.put_flower(index, flower) }
  for lines in orders.filter_map(order => order) {
    sheet.insert_recipe(:order, 0, Recipe { name: "Order", price: 9, needs: lines.needs() })
  }

  promised = Plan(sheet)
  var plan = copy promised
  while plan.after_list.bunches.find_where(bunches => bunches > 0) is some(index) {
    sheet.change_flower(index, flower => flower.set_bought(flower.bought() + 1))
    plan = Plan(sheet)
  }

  for order in 0..sheet.orders.size {
    expect plan.bench.makes(order) == promised.after_list.makes(order)
  }

  expect plan.bench.spent() == sheet.flowers.sum(flower => flower.spent())
  expect plan.bench.spent() == promised.after_list.spent()
}

test "the next day starts with the leftovers and the unfinished orders" {
  var sheet = sample.morning()
  for index, bunches in [2, 2, 2, 0, 2, 1, 1] {
    sheet.change_flower(index, flower => flower.set_bought(bunches))
  }

  tomorrow = Plan(sheet).next_day(sheet)
  expect tomorrow.flowers.map(flower => flower.in_hand()) == [0, 0, 0, 0, 1, 0, 3]
  expect tomorrow.flowers.all(flower => flower.spent() == 0 and flower.supply is none)
  expect tomorrow.orders.map(order => order.name) == ["Mrs Lind, anniversary"]
}

test "leftovers that the cooler can't hold aren't dropped" {
  var sheet = sample.morning()
  sheet.change_flower(6, flower => flower.set_bought(9_999))
  expect Plan(sheet).next_day(sheet) fails CoolerFull { flower: "Eucalyptus" }
}
