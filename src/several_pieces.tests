// Orders of several pieces, from the plan to the screen and the next day.
import json
import ./app { App }
import ./builders { add, in_cooler, on_sale, sheet_of, sold_out, with_list_bought }
import ./flower { Flower }
import ./forms
import ./model
import ./plan { Plan }
import ./report
import ./screen { bench_text, screen_after, type_keys }
import ./sheet { Pieces, Recipe, Sheet }
import ./sheet_file

const rose = 0

pub fn no_orders() -> Sheet {
  sheet_of([on_sale("Rose"), Flower { name: "Eucalyptus", bunch_size: 15, price: 7.50 }])
}

fn centres(fewest: Pieces? = none) -> Sheet {
  var sheet = no_orders()
  add(edit sheet, :order, "Centres", "5 Rose, 2 Eucalyptus", price: 35, pieces: 12, fewest: fewest)
  sheet
}

fn scarce_centres(fewest: Pieces?) -> Sheet {
  var sheet = centres(fewest)
  sheet.change_flower(rose, flower => flower.set_left(4))
  add(edit sheet, :order, "Cafe", "6 Rose", price: 30)
  sheet
}

pub fn jars(fewest: Pieces?) -> Sheet {
  var sheet = no_orders()
  sheet.change_flower(rose, flower => flower.cooler = 20)
  add(edit sheet, :order, "Jars", "5 Rose", price: 15, pieces: 12, fewest: fewest)
  sheet
}

pub fn jars_below_bridal() -> Sheet {
  var sheet = jars(1)
  sheet.change_flower(rose, flower => flower.set_left(0))
  sheet.put_flower(2, Flower { name: "Peony", bunch_size: 5, price: 25 })
  add(edit sheet, :order, "Bridal", "10 Rose, 5 Peony", price: 180)
  sheet.swap_recipes(:order, 0, 1)
  sheet
}

test "the list buys for twelve centres, which sell for twelve times the price" {
  plan = Plan(centres())
  expect plan.status(0) == :to_buy and plan.after_list.pieces(0) == 12
  expect plan.after_list.bunches == [6, 2] and plan.after_list.spent() == 135

  sheet = with_list_bought(centres())
  bench = Plan(sheet).bench
  expect bench.orders.leftover == [0, 6]
  expect bench.order_takings(sheet) == 420 and bench.earnings(sheet, 0) == 288
}

test "centres that can't reach their fewest hold nothing back" {
  plan = Plan(scarce_centres(each(none, 9)))
  expect plan.status(0) == :short and plan.status(1) == :to_buy
  expect plan.after_list.bunches == [1, 0]
}

test "eight centres come before a lower order, if the customer will take eight" {
  plan = Plan(scarce_centres(8))
  expect plan.status(0) == :to_buy and plan.status(1) == :short
  expect plan.after_list.bunches == [4, 2] and plan.after_list.spent() == 95
  expect Plan(with_list_bought(scarce_centres(8))).status(0) == :ready
}

test "the bench makes the jars that it can, if the customer will take that few" {
  (fewest, now) = each((Pieces.of(1), 4), (none, 0))
  plan = Plan(jars(fewest))
  expect plan.status(0) == :to_buy and plan.after_list.bunches == [4, 0]
  expect plan.bench.pieces(0) == now
}

test "jars that will have fewer pieces after the list are outranked" {
  plan = Plan(jars_below_bridal())
  expect plan.status(1) == :outranked and plan.after_list.bunches == [0, 0, 1]
  expect plan.bench.pieces(1) == 4 and plan.after_list.pieces(1) == 2
}

fn saved_order(numbers: Str) -> Recipe {
  flowers = `[{"name":"Rose","bunch_size":10,"price":20}]`
  order = `{"name":"Arch","price":9,"needs":[{"stems":101,"choices":[0]}]` + numbers + "}"
  json.decode_saved<Sheet>("\{\"flowers\":{flowers},\"orders\":[{order}]}").orders[0]
}

test "an order that was saved before there were pieces has one" {
  expect saved_order("").pieces == 1 and saved_order("").fewest is none
}

test "a file keeps both numbers, and can't have any that the form would refuse" {
  expect json.decode_saved<Sheet>(sheet_file.encode(centres(8))) == centres(8)
  expect saved_order(`,"pieces":990,"fewest":990`).pieces == 990

  numbers = each(`,"pieces":0`, `,"pieces":991`, `,"fewest":0`, `,"pieces":12,"fewest":13`)
  expect saved_order(numbers) fails json.Error { .. }
}

fn details_text(sheet: Sheet) -> Text {
  report.details(sheet, Plan(sheet), :order, 0).map(line => line.text).join("\n")
}

test "the bench list shows twelve like centres once" {
  expect bench_text(with_list_bought(centres())) == """
    ORDERS TO MAKE
    1. Centres, 12 of 12: sells for 420.00, earns 288.00
      12 like this:
        5 Rose
        2 Eucalyptus

    LEFT OVER
        6 Eucalyptus

    MONEY
        Orders                            420.00
        Shop bouquets, if they sell         0.00
        Spent at the market              -135.00
        The day earns                     285.00
    """
}

test "a partly made order is also among those that can't be finished" {
  expect bench_text(with_list_bought(scarce_centres(8))).starts_with("""
    ORDERS TO MAKE
    1. Centres, 8 of 12: sells for 280.00, earns 192.00
      8 like this:
        5 Rose
        2 Eucalyptus

    CAN'T BE FINISHED FROM THE STEMS IN HAND
    1. Centres, 4 of 12
        short of 20 Rose
    2. Cafe
        short of 6 Rose

    """)
  expect bench_text(jars(none)).starts_with("""
    CAN'T BE FINISHED FROM THE STEMS IN HAND
    1. Jars, 12 of 12
        short of 40 Rose

    """)
}

test "the bridesmaids share the roses, on the bench list and in the details" {
  stock = [("Rose", 14), ("Lisianthus", 20), ("Eucalyptus", 3), ("Ruscus", 5)]
  var sheet = sheet_of(stock.map(((name, stems)) => sold_out(name, stems)))
  add(
    edit sheet,
    :order,
    "Maids",
    "6 Rose or Lisianthus, 2 Eucalyptus or Ruscus",
    price: 60,
    pieces: 4,
  )
  maids = """
      2 like this:
        4 Rose + 2 Lisianthus (for Rose)
        1 Eucalyptus + 1 Ruscus (for Eucalyptus)
      1 like this:
        3 Rose + 3 Lisianthus (for Rose)
        1 Eucalyptus + 1 Ruscus (for Eucalyptus)
      1 like this:
        3 Rose + 3 Lisianthus (for Rose)
        2 Ruscus (for Eucalyptus)
    """

  title = "1. Maids, 4 of 4: sells for 240.00, earns 240.00"
  expect bench_text(sheet).contains("{title}\n{maids}\n\nLEFT OVER\n    10 Lisianthus\n\n")
  expect details_text(sheet).ends_with("it gets these, 4 of 4, costing 0.00:\n{maids}")
}

test "the details have both numbers, what the rest lack and what each piece gets" {
  expect details_text(scarce_centres(8)) == """
    Asks for 12 at 35.00 (fewest 8), each of 5 Rose, 2 Eucalyptus
    With all that's on sale, and the higher orders filled first, the rest is:
        short of 20 Rose
    After the list, it gets these, 8 of 12, costing 88.00:
      8 like this:
        5 Rose
        2 Eucalyptus
    """
  expect details_text(scarce_centres(none)) == """
    Asks for 12 at 35.00 (all or none), each of 5 Rose, 2 Eucalyptus
    With all that's on sale, and the higher orders filled first, it's:
        short of 20 Rose
    """
}

test "a row has the pieces after the list, what the rest lack, and the price of those made" {
  (sheet, row) = each(
    (centres(), "1 Centres to buy, 12 of 12 420.00 288.00"),
    (scarce_centres(none), "1 Centres short, 0 of 12: needs 20 Rose 420.00 ·"),
    (scarce_centres(9), "1 Centres short, 0 of 12: needs 20 Rose 420.00 ·"),
    (scarce_centres(9), "2 Cafe to buy 30.00 18.00"),
    (scarce_centres(8), "1 Centres to buy, 8 of 12: needs 20 Rose 280.00 192.00"),
    (scarce_centres(8), "2 Cafe short: needs 6 Rose 30.00 ·"),
    (scarce_centres(8), "To buy 95.00 Then orders 280.00 − flowers = 185.00"),
    (with_list_bought(scarce_centres(8)), "1 Centres ready, 8 of 12: needs 20 Rose 280.00 192.00"),
    (jars_below_bridal(), "2 Jars outranked, 2 of 12: needs 50 Rose 30.00 30.00"),
  )

  expect screen_after(sheet, each("1", "2")).contains(row)
}

test "a status takes the room that the names leave" {
  var sheet = scarce_centres(8)
  sheet.put_flower(rose, Flower { ..sheet.flowers[rose], name: "White garden rose" })
  expect screen_after(sheet, each("1", "2")).contains("8 of 12: needs 20 White garden rose 280.00")
}

test "the market lists a partly made order before those that are whole" {
  var sheet = no_orders()
  sheet.change_flower(rose, flower => flower.set_left(4))
  for _ in 0..30 { add(edit sheet, :order, "Garland", "1 Eucalyptus", price: 9) }
  add(edit sheet, :order, "Centres", "5 Rose", price: 35, pieces: 12, fewest: 8)
  expect screen_after(sheet, "1").contains("31 Centres to buy, 8 of 12")
}

test "counting a stall says how many pieces were lost or gained" {
  expect screen_after(centres(8), "l4\r").contains("Pieces: Centres 12→8. To buy: Rose 6→4.")
  expect screen_after(centres(8), "l3\r").contains("Now short: Centres.")
  expect screen_after(centres(8), "sl5\r").contains("Now possible: Centres, 10 of 12.")
}

fn numbers(state: App) -> List<Text> {
  state.sheet.orders.map(order => "{order.name} {order.pieces} {order.fewest else 0}")
}

test "the next day has the four centres that remain, and undo has all twelve" {
  var state = App(with_list_bought(scarce_centres(8)))
  _ = type_keys(edit state, "4ny")
  expect numbers(state) == ["Centres 4 1", "Cafe 1 0"] and in_cooler(state.sheet) == [0, 14]
  expect state.plan.after_list.bunches == [3, 0]

  _ = type_keys(edit state, "u")
  expect numbers(state) == ["Centres 12 8", "Cafe 1 0"]
}

test "however many days an order takes, each piece is made once" (sent: [model.Left; 6]) {
  var sheet = centres(1), made = 0
  for bunches in sent.map(few => Int(few)) + [6] {
    sheet.change_flower(rose, flower => flower.set_left(bunches))
    sheet = with_list_bought(sheet)
    plan = Plan(sheet)
    made += plan.bench.orders.counts().sum()
    sheet = plan.next_day(sheet)
    expect made + sheet.orders.sum(order => Int(order.pieces)) == 12
  }

  expect sheet.orders.is_empty()
}

test "both numbers are typed after the stems, and a copy keeps them" {
  (typed, wanted) = each(("12\r8", "12 8"), ("12\r", "12 0"), ("\r", "1 0"), (" \r1", "1 1"))
  var state = App(no_orders())
  _ = type_keys(edit state, "2aCentres\r35\r5 roses\r{typed}\rc")
  expect numbers(state) == ["Centres {wanted}", "Centres {wanted}"]
}

test "only an order's form has them" {
  for label in ["How many", "Fewest they'll take"] {
    expect screen_after(no_orders(), "2a").contains(label)
    expect not screen_after(no_orders(), "3a").contains(label)
  }
}

test "a number that's out of range is refused at its field" {
  (stems, pieces, fewest, label) = each(
    ("5 Rose", "0", "", "How many"),
    ("5 Rose", "1000", "", "How many"),
    ("5 Rose", "2.5", "", "How many"),
    ("5 Rose", "12", "0", "Fewest they'll take"),
    ("5 Rose", "12", "13", "Fewest they'll take"),
    ("5 Rose", "", "2", "Fewest they'll take"),
    ("101 Rose", "999", "", "Stems or substitutes"),
    ("1 Eucalyptus, 50000 Rose", "2", "1", "Stems or substitutes"),
  )

  var state = App(no_orders()), form = forms.new_recipe(no_orders(), :order)
  for field, text in ["Centres", "35", stems, pieces, fewest] { form.fields[field].text = text }
  state.open(form)
  expect state.submit_form().map(field => form.fields[field].question.label) == label
  expect state.revision == 0
}

test "a line may have just 99,999 stems over its pieces, and the form says so" {
  expect screen_after(no_orders(), "2aArch\r9\r33333 Rose\r3\r\r").contains("Saved Arch.")
  expect screen_after(no_orders(), "2aArch\r9\r101 Rose\r999\r\r")
    .contains(`999 pieces of "101 Rose" are over 99,999 stems in all.`)
}

test "the largest order is saved, and its amounts are shown in full" {
  var state = App(no_orders())
  _ = type_keys(edit state, "2aGala\r1000000\r100 Rose\r999\r\r")
  row = "1 Gala to buy, 999 of 999 999,000,000.00 998,800,200.00"
  expect screen_after(state.sheet, "1").contains("· 9990 199,800.00 ·")
  expect screen_after(state.sheet, each("1", "2")).contains(row)
  expect screen_after(state.sheet, "1")
    .replace("\n", " ")
    .contains("To buy 199,800.00 Then orders 999,000,000.00 − flowers = 998,800,200.00")
  expect screen_after(with_list_bought(state.sheet), "4")
    .contains("1. Gala, 999 of 999: sells for 999,000,000.00, earns 998,800,200.00")
}

test "the help explains the numbers, and all of it is on the screen" {
  screen = screen_after(no_orders(), "?")
  for text in ["How many An order's", "Fewest If fewer", "8 of 12 Pieces", "Esc closes this"] {
    expect screen.contains(text)
  }
}
