// Stems that are thrown out, from the plan to the screen and the next day.
import json
import random
import ./app { App }
import ./builders { add, on_sale, sheet_of }
import ./flower { Bunches, Flower, Stems }
import ./model
import ./money { Money }
import ./plan { Plan, Status }
import ./sample
import ./screen { bench_text, clear, down, single_spaced, type_keys }
import ./sheet { Buying, Sheet }
import ./sheet_file

fn roses(cooler: Stems = 0, bought: Bunches = 0) -> Sheet {
  var rose = on_sale("Rose", cooler)
  rose.set_bought(bought)
  sheet_of([rose])
}

// She has bought the list, which is 2 Rose, and is still following it.
fn bridal_and_cafe(supply: Bunches? = none) -> Sheet {
  var sheet = roses()
  sheet.change_flower(0, rose => rose.supply = supply)
  add(edit sheet, :order, "Bridal", "10 Rose")
  add(edit sheet, :order, "Cafe", "6 Rose", price: 30)
  var state = App(sheet)
  state.buy_as_listed(0)
  state.sheet.value
}

fn jam_jars() -> Sheet {
  var sheet = sheet_of([Flower { name: "Tulip", bunch_size: 10, price: 8, cooler: 14 }])
  add(edit sheet, :bouquet, "Jam jar", "3 Tulip", price: 9)
  sheet
}

fn throwing_out(stems: Size, take sheet: Sheet) -> Sheet {
  sheet.change_flower(0, flower => flower.thrown_out = stems)
  sheet
}

test "the good stems share what's spent" {
  sheet = throwing_out(4, bridal_and_cafe())
  bench = Plan(sheet).bench
  expect bench.earnings(sheet, 0) == 75 and bench.earnings(sheet, 1) == 15
  expect bench.shop.leftover == [0] and bench.spent() == 40
}

test "if every stem is thrown out, the money is still spent, and the next bunches bear it" {
  sheet = throwing_out(20, bridal_and_cafe())
  plan = Plan(sheet)
  expect plan.bench.orders.counts() == [0, 0] and plan.bench.spent() == 40
  expect plan.after_list.bunches == [2] and plan.after_list.earnings(sheet, 0) == 60
}

test "the next day's cooler only has good stems, and none is thrown out" {
  sheet = throwing_out(6, jam_jars())
  tulip = Plan(sheet).next_day(sheet).flowers[0]
  expect tulip.cooler == 2 and tulip.thrown_out == 0
}

fn saved_rose(number: Str) -> Flower {
  purchases = `"purchases":[{"bunches":2,"bunch_size":10,"price":20}]`
  rose = `{"name":"Rose","bunch_size":10,"price":20,"cooler":3,` + purchases + number + "}"
  json.decode_saved<Sheet>("\{\"flowers\":[{rose}]}").flowers[0]
}

test "a sheet that was saved before has none thrown out" { expect saved_rose("").in_hand() == 23 }

test "a file keeps the number, and can't have one that the form would refuse" {
  sheet = throwing_out(6, jam_jars())
  expect json.decode_saved<Sheet>(sheet_file.encode(sheet)) == sheet
  expect saved_rose(`,"thrown_out":23`).in_hand() == 0
  expect saved_rose(each(`,"thrown_out":24`, `,"thrown_out":-1`)) fails json.Error { .. }
}

test "a held list starts again if a file throws out stems that were bought from it" {
  sheet = throwing_out(5, bridal_and_cafe())
  expect sheet.purchases_before_list == [0]
  expect Plan(sheet).after_list.bunches == [1] and Plan(sheet).purchases_before_list == [1]
}

test "she can't be left with fewer stems than she has thrown out" {
  var state = App(throwing_out(22, roses(3, 2)))
  keys = each("-", "c1\r", "e\r\r\r{clear}1\r", "e\r\r\r{clear}\r")
  expect type_keys(edit state, keys).contains("That's fewer Rose than the 22 thrown out.")
  expect state.revision == 0
}

test "she can be left with just that many" {
  var state = App(throwing_out(13, roses(13, 1)))
  _ = type_keys(edit state, each("-", "c3\r", "e\r\r\r{clear}3\r"))
  expect state.sheet.flowers[0].in_hand() == 0 and state.sheet.flowers[0].thrown_out == 13
}

test "a bunch is taken back at the size that it was bought at" {
  var sheet = throwing_out(11, roses(0, 2))
  sheet.change_flower(0, rose => rose.bunch_size = 5)
  var state = App(sheet)
  expect type_keys(edit state, "-").contains("That's fewer Rose") and state.revision == 0
  expect type_keys(edit state, "+-").contains("Took back 1 bunch")
}

test "the bench list has what's thrown out just before the money, in the market's order" {
  var sheet = sample.morning()
  expect not bench_text(sheet).contains("THROWN OUT")

  sheet.change_flower(6, eucalyptus => eucalyptus.thrown_out = 7)
  expect bench_text(throwing_out(1, sheet))
    .contains("\n\nTHROWN OUT\n    1 White rose\n    7 Eucalyptus\n\nMONEY\n")
}

fn statuses(state: App) -> List<Status> { [state.plan.status(0), state.plan.status(1)] }

fn earnings(state: App) -> List<Money?> {
  [state.plan.bench.earnings(state.sheet, 0), state.plan.bench.earnings(state.sheet, 1)]
}

fn day_earns(state: App) -> Text {
  line = bench_text(state.sheet).lines().first_where(text => text.contains("The day earns"))
  line?.words().last() else panic("the bench list has the day's earnings")
}

test "four spare roses are thrown out, and the orders pay for them" {
  var state = App(bridal_and_cafe())
  expect earnings(state) == [80, 18] and state.plan.bench.shop.leftover == [4]
  expect single_spaced(type_keys(edit state, "x")).contains("Stems thrown out 0 ")

  _ = type_keys(edit state, "4\r")
  expect state.notice.text() == "4 Rose thrown out today."
  expect statuses(state) == [:ready, :ready] and state.plan.after_list.bunches == [0]
  expect bench_text(state.sheet) == """
    ORDERS TO MAKE
    1. Bridal: sells for 100.00, earns 75.00
        10 Rose
    2. Cafe: sells for 30.00, earns 15.00
        6 Rose

    THROWN OUT
        4 Rose

    MONEY
        Orders                            130.00
        Shop bouquets, if they sell         0.00
        Spent at the market               -40.00
        The day earns                      90.00
    """
}

test "a fifth sends her back for another bunch" {
  var state = App(bridal_and_cafe())
  expect single_spaced(type_keys(edit state, "x4\rx")).contains("Stems thrown out 4 ")

  _ = type_keys(edit state, "\x7f5\r")
  expect state.notice.text() == "5 Rose thrown out today. To buy: Rose 0→1."
  expect statuses(state) == [:ready, :to_buy] and state.plan.after_list.bunches == [1]

  _ = type_keys(edit state, " ")
  expect earnings(state) == [76, 15.60] and day_earns(state) == "70.00"
  expect bench_text(state.sheet).contains("LEFT OVER\n    9 Rose\n\nTHROWN OUT\n    5 Rose\n")
}

test "if the stall has no more, the lower order is short until undo" {
  var state = App(bridal_and_cafe(supply: 2))
  screen = single_spaced(type_keys(edit state, "x5\r"))
  expect screen.contains("Rose 10 20.00 sold out 10 · 2 ")
  expect screen.contains("2 Cafe short: needs 1 Rose") and screen.contains("Now short: Cafe.")
  expect state.plan.bench.shop.leftover == [5] and day_earns(state) == "60.00"

  _ = type_keys(edit state, "u")
  expect statuses(state) == [:ready, :ready] and not bench_text(state.sheet).contains("THROWN OUT")
}

test "tulips from the cooler make fewer jam jars, and the next day has none thrown out" {
  var state = App(jam_jars())
  expect state.plan.bench.shop.counts() == [4]
  expect single_spaced(type_keys(edit state, "x6\r")).contains("Tulip 10 8.00 plenty · 14 ")
  expect state.plan.bench.shop.counts() == [2] and state.plan.bench.shop.leftover == [2]

  expect single_spaced(type_keys(edit state, "4nyx")).contains("Stems thrown out 0 ")
  expect state.sheet.flowers[0].cooler == 2
}

test "twelve centres lose a piece, and then fall below their fewest" {
  var state = App(roses(60))
  _ = type_keys(edit state, "s2aCentres\r35\r5 Rose\r12\r8\r1")
  screen = single_spaced(type_keys(edit state, "x1\r"))
  expect screen.contains("Centres ready, 11 of 12: needs 1 Rose")
  expect screen.contains("Pieces: Centres 12→11.")

  expect single_spaced(type_keys(edit state, "x{clear}21\r")).contains("Centres short")
  expect state.plan.bench.shop.leftover == [39]
}

test "the field refuses all but a whole number, up to the stems in the cooler and bought" {
  var state = App(roses(3, 2))
  screen = type_keys(edit state, "x{each("24", "-1", "2.5", "four")}\r")
  expect screen.contains("Type a whole number from 0 to 23.")
  expect state.revision == 0 and state.forms.size == 1
}

test "the number is today's total, which Enter keeps and a blank makes 0" {
  var state = App(roses(3, 2))
  steps: List<(Text, Int)> = [("22", 1), ("", 1), ("{clear}23", 0), (clear, 23)]
  for (typed, in_hand) in steps {
    _ = type_keys(edit state, "x{typed}\r")
    expect state.forms.is_empty() and state.plan.bench.stock == [in_hand]
  }
}

const reminder = "Include any of the 6 thrown out that came from the cooler."

test "the forms that count the cooler say to include what's thrown out, even after a mistake" {
  var state = App(throwing_out(6, jam_jars()))
  expect type_keys(edit state, each("c", "e", "c2\r", "e\r\r\r{clear}2\r")).contains(reminder)
}

test "a recount says how many stems that leaves in hand" {
  (keys, opening) = each(("c", "The cooler has 8 Tulip."), ("e\r\r\r{clear}", "Saved Tulip."))
  var state = App(throwing_out(6, jam_jars()))
  notice = "{opening} With 6 thrown out, that leaves 2 in hand."
  expect type_keys(edit state, "{keys}8\r").contains(notice) and state.notice.text() == notice

  _ = type_keys(edit state, "+{keys}14\r")
  expect state.notice.text().ends_with(" With 6 thrown out, that leaves 18 in hand.")
}

test "nothing is added if none is thrown out, or the cooler is left alone" {
  var state = App(jam_jars())
  expect not type_keys(edit state, each("c", "e", "a")).contains("Include any")

  state.forms.clear()
  _ = type_keys(edit state, "c8\r")
  expect state.notice.text() == "The cooler has 8 Tulip."

  _ = type_keys(edit state, "x6\re\r\r{clear}9\r\r")
  expect state.notice.text() == "Saved Tulip."
}

test "the key is in the hints and the help, and both still fit" {
  var state = App(roses())
  hints = type_keys(edit state, "").replace("\u{a0}", " ").lines().last_items(2).join("\n")
  expect hints.starts_with("p price")
    and hints.contains("x thrown out")
    and hints.contains("q quit")

  help = single_spaced(type_keys(edit state, "?"))
  expect help.contains("x Says how many stems you've thrown out") and help.contains("Esc closes")
}

test "once any are thrown out, the market shows the selected flower's number" {
  var state = App(sample.morning())
  size = each((80, 24), (50, 24))
  expect not type_keys(edit state, "", size).contains("Thrown out:")
  expect type_keys(edit state, "x4\r", size).contains("│Thrown out: 4 White rose ")
  expect type_keys(edit state, down, size).contains("│Thrown out: 0 Lisianthus ")
}

test "the largest number is shown in full, under the last of many flowers with a long name" {
  var sheet = Sheet.new()
  for index in 0..40 {
    name = "Flower {index}{" long".repeat(20)}"
    var flower = Flower { name, bunch_size: 999, price: 1_000_000, cooler: 99_999 }
    flower.set_bought(9_999)
    sheet.put_flower(index, flower)
  }

  var state = App(sheet)
  screen = type_keys(edit state, "{down.repeat(39)}x10089000\r")
  expect screen.contains("│Flower 39") and screen.contains("│Thrown out: 10089000 Flower 39")
}

test "the flower whose number is shown can be deleted, and brought back" {
  var sheet = roses(5)
  sheet.put_flower(1, Flower { name: "Iris", bunch_size: 5, price: 4, cooler: 3, thrown_out: 2 })
  var state = App(throwing_out(1, sheet))
  expect type_keys(edit state, "{down}d").contains("Thrown out: 1 Rose")
  expect type_keys(edit state, "duu{down}").contains("Thrown out: 2 Iris")
}

// What she has of one flower, counted apart from the sheet.
data Bucket { cooler: Int, bunches: Int = 0, bunch_size: Int, thrown_out: Int = 0 }

fn Bucket.good(self) -> Int { @cooler + @bunches * @bunch_size - @thrown_out }

// Returns some keys, and what she has if they aren't refused.
fn draw_keys(edit rng: random.Rng, had: Bucket, listed: Int) -> (Text, Bucket) {
  number = rng.below(8)
  match rng.below(7) {
    0 => ("+", Bucket { ..had, bunches: had.bunches + 1 })
    1 => ("-", Bucket { ..had, bunches: had.bunches - 1 })
    2 => (" ", Bucket { ..had, bunches: had.bunches + listed })
    3 => ("c{number}\r", Bucket { ..had, cooler: number })
    4 => ("e\r\r\r{clear}{number}\r", Bucket { ..had, cooler: number })
    else => ("x{clear}{number}\r", Bucket { ..had, thrown_out: number })
  }
}

test "whatever she buys, takes back or recounts, only good stems are used or kept" (
  seed: u32,
  buying: Buying,
) {
  var rng = random.new(seed), sheet = model.contested_sheet(seed, 3)
  sheet.buying = buying
  var state = App(sheet)
  var buckets =
    sheet.flowers.map(flower => Bucket { cooler: flower.cooler, bunch_size: flower.bunch_size })
  for _ in 0..12 {
    row = rng.below(3)
    (keys, bucket) = draw_keys(edit rng, buckets[row], state.plan.after_list.bunches[row])
    state.flower_row = row
    _ = type_keys(edit state, keys)
    state.forms.clear()
    if bucket.bunches >= 0 and bucket.good() >= 0 { buckets[row] = bucket }

    bench = state.plan.bench
    for index, has in buckets {
      used = (bench.orders.outcomes + bench.shop.outcomes).sum(outcome => outcome.stems_of(index))
      expect used + bench.shop.leftover[index] == has.good()
      expect state.sheet.flowers[index].thrown_out == has.thrown_out
    }

    paid = List.filled_by(buckets.size, at => sheet.flowers[at].price * buckets[at].bunches)
    expect bench.spent() == paid.sum()
  }

  state.start_next_day()
  for index, has in buckets { expect state.sheet.flowers[index].cooler <= has.good() }
}

test "whatever changes the cooler tells her what's in hand, just if any are thrown out" (
  seed: u32,
) {
  var rng = random.new(seed), state = App(roses(7)), had = Bucket { cooler: 7, bunch_size: 10 }
  for _ in 0..12 {
    (keys, has) = draw_keys(edit rng, had, 0)
    _ = type_keys(edit state, keys)
    state.forms.clear()
    if has.bunches < 0 or has.good() < 0 { continue }
    if has.cooler != had.cooler {
      told = "With {has.thrown_out} thrown out, that leaves {has.good()} in hand."
      expect state.notice.text().ends_with(told) == (has.thrown_out > 0)
    }

    had = has
  }
}

test "the plan is the same as if the thrown-out stems had never been in the cooler" (
  seed: u32,
  buying: Buying,
) {
  var rng = random.new(seed), sheet = model.contested_sheet(seed, 3)
  sheet.buying = buying
  var without = copy sheet
  for index, flower in copy sheet.flowers {
    stems = rng.below(flower.cooler + 1)
    sheet.change_flower(index, changed => changed.thrown_out = stems)
    without.change_flower(index, changed => changed.cooler -= stems)
  }

  expect Plan(sheet) == Plan(without)
  expect Plan(sheet).next_day(sheet) == Plan(without).next_day(without)
}

test "throwing out reworks a held list, and the new one is held in its turn" {
  var state = App(model.lobby_morning())
  _ = type_keys(edit state, "{down} x4\r")
  expect state.sheet.purchases_before_list is none and state.plan.after_list.bunches == [0, 1, 1]

  _ = type_keys(edit state, " ")
  expect state.sheet.purchases_before_list == [0, 1, 0]
  expect Plan(state.sheet).after_list.bunches == [0, 0, 1]
}
