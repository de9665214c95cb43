fn roses() -> Flower {
  Flower { name: "Rose", bunch_size: 10, price: 18.50, cooler: 4 }
}

test "bunches keep the price and the size that they were bought at" {
  var flower = roses()
  flower.set_bought(2)
  flower.price = 30
  flower.bunch_size = 20
  flower.set_bought(3)
  expect flower.spent() == 67 and flower.in_hand() == 44

  flower.set_bought(1)
  expect flower.spent() == 18.50 and flower.in_hand() == 14
}

test "buying empties a stall that's running low, and a slip can be taken back" {
  var flower = roses()
  flower.set_bought(1)
  flower.set_left(2)
  expect flower.on_sale() == 2

  flower.set_bought(5)
  expect flower.on_sale() == 0

  flower.set_bought(2)
  expect flower.on_sale() == 1
}

test "a flower stays sold out if a bunch is taken back" {
  var flower = roses()
  flower.set_bought(2)
  flower.set_left(0)
  flower.set_bought(1)
  expect flower.on_sale() == 0 and flower.in_hand() == 14

  flower.set_left(none)
  expect flower.on_sale() == max_bunches - 1
}

test "a name can't be mistaken for a list" {
  expect is_name("Orange rose") and is_name("Œillet")
  expect not is_name(each("", " Rose", "Rose  red", "Rose, red", "Red OR pink"))
}
