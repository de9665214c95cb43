import ./sample

const white_rose = 0
const peony = 4
const eucalyptus = 6

test "selling out says what was lost and how the list has changed" {
  var app = App(sample.morning())
  app.toggle_sold_out(peony)
  expect app.notice.text() == "Peony is sold out. To buy: Peony 2→0."

  app.toggle_sold_out(white_rose)
  expect app.notice.text().contains("Now short: Okafor bridal bouquet; Mrs Lind, anniversary.")

  app.toggle_sold_out(white_rose)
  expect app.notice.text().contains("Now possible: Okafor")
    and app.sheet.flowers[white_rose].on_sale() == 3
}

test "a stall that she bought out can be on sale again" {
  var app = App(sample.morning())
  app.buy_as_listed(peony)
  expect app.sheet.flowers[peony].on_sale() == 0

  app.toggle_sold_out(peony)
  expect app.sheet.flowers[peony].on_sale() > 0
}

test "undo goes back through real changes only" {
  var app = App(sample.morning())
  app.buy(peony, 1)
  app.buy(white_rose, -1)
  expect app.notice.text() == "No White rose has been bought."

  app.switch_buying()
  app.buy(peony, 0)
  app.undo()
  app.undo()
  expect app.sheet.value == sample.morning() and app.plan.value == Plan(sample.morning())

  app.undo()
  expect app.notice.text() == "Nothing to undo."
}

test "the day doesn't end while there are more leftovers than the cooler can hold" {
  var app = App(sample.morning())
  app.buy(eucalyptus, 9_999)
  today = copy app.sheet.value
  app.start_next_day()
  expect app.sheet.value == today
  expect app.notice.text() == "The sheet can't put over 99,999 Eucalyptus in the cooler."
}
