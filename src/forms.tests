// Fills in the forms by their keys.
import ./app { App }
import ./builders { named, on_sale, sheet_of }
import ./flower { Flower }
import ./screen { clear, dialog_text, down, escape, sample_after, save, type_keys }

test "a price is typed, and the list is costed again" {
  expect sample_after("p30\r").contains("White rose 10 30.00 3 left 36 6 · 3 90.00")
  expect sample_after("p\r") == sample_after("") and sample_after("p30{escape}") == sample_after("")
}

test "bunches are bought at the price that's typed, or else at the last one" {
  expect sample_after("b2\r26.5\rb1\r\rp99\r").contains("Spent 79.50")
}

test "the stall and the cooler are counted" {
  expect sample_after("l1\rc12\r").contains("White rose 10 24.00 1 left 22 12 · 1")
  expect sample_after("sl\r").contains("White rose 10 24.00 plenty 50")
}

test "a blank price or recount changes nothing, and leaves the last notice" {
  expect sample_after("+{each("p", "c")}\r") == sample_after("+")
}

test "a mistake keeps the form open, with the cursor at the field that has it" {
  keys = "aIris\r0\r4\r\r"
  expect sample_after(keys).contains("Type a whole number from 1 to 999.")
  expect sample_after("{keys}{clear}5\r\r\rp3\r").contains("Iris 5 3.00 plenty")
  expect sample_after("atulip\r5\r4\r\r").contains("Tulip is already on the sheet.")
}

test "she's told one mistake at a time, and what she types next goes in its field" {
  sheet = sheet_of([Flower { ..on_sale("Rose", 14), thrown_out: 6 }])
  steps: List<(Text, Text)> = [
    ("e\r{clear}0\r{clear}free\r{clear}2\r", "Type a whole number from 1 to 999."),
    ("{clear}5\r\r\r", "Type a price such as 12 or 12.50, up to a million."),
    ("{clear}9\r\r", "That's fewer Rose than the 6 thrown out. Lower those first, with x."),
  ]

  var keys = ""
  for (typed, mistake) in steps {
    keys.add(typed)
    var refused = App(sheet)
    expect dialog_text(type_keys(edit refused, keys)).contains(mistake) and refused.revision == 0
  }

  var state = App(sheet)
  _ = type_keys(edit state, "{keys}{clear}6\r")
  expect state.notice.text() == "Saved Rose. With 6 thrown out, that leaves 0 in hand."
  expect state.sheet.flowers
    == [Flower { name: "Rose", bunch_size: 5, price: 9, cooler: 6, thrown_out: 6 }]
}

test "changing a flower keeps what was bought, and its orders" {
  screen = sample_after("+e{clear}Avalanche\r\r\r\r")
  expect screen.contains("Avalanche 10 24.00 2 left 36 6 1 2")
}

test "an order is typed in, and its flowers are added as they come up" {
  var state = App(Sheet.new())
  screen =
    type_keys(edit state, "2aPosy\r25\r7 iris or tulip{save}\r5\r4\r\r{save}\r10\r3\r2\r{save}")
  expect screen.contains("Asks for 7 iris or tulip") and state.forms.is_empty()
  expect state.plan.after_list.bunches == [2, 0]
}

test "a misspelled flower can be corrected without typing the order again" {
  keys = "2aPosy\r25\r7 tulipz{save}"
  expect sample_after(keys).contains("\"tulipz\" isn't on the sheet.")
  expect sample_after("{keys}{escape}\x7fs{save}").contains("Asks for 7 Tulip")
}

// A form takes a flower by its singular or its plural, as entry.tests has in detail.

test "Roses can't join Rose, as a new flower or by renaming another" {
  var state = App(sheet_of(named(["Rose", "Tulip"])))
  keys = each("aRoses\r10\r5\r\r", "{down}e{clear}roses\r\r\r\r")
  expect type_keys(edit state, keys).contains("Rose is already on the sheet.")
  expect state.revision == 0
}

test "Rose itself can become Roses, and Spray rose is another flower" {
  var state = App(sheet_of(named(["Rose", "Tulip"])))
  _ = type_keys(edit state, "aSpray rose\r10\r5\r\r\x1b[He{clear}Roses\r\r\r\r")
  expect state.sheet.flowers.map(flower => flower.name) == ["Roses", "Tulip", "Spray rose"]
}

test "if a sheet already has both, either can be changed in its form" {
  var state = App(
    sheet_of(
      named(each(["Rose", "Roses"], ["Gladiolus", "Gladioli"], ["Tea rose", "Tea\u{a0}rose"]))
    )
  )
  _ = type_keys(edit state, "e\r\r{clear}7\r\r{down}e\r\r{clear}8\r\r")
  expect state.sheet.flowers.map(flower => flower.price) == [7, 8]
}

fn with_twelve_of_each() -> App {
  var state =
    App(sheet_of(named(["Lily of the valley", "Gladiolus", "Bird of paradise", "Narcissus"])))
  _ = type_keys(edit state, "c12\r{down}".repeat(4))
  state
}

test "lilies of the valley and gladioli are the ones in the cooler" {
  var state = with_twelve_of_each()
  stems = "12 lilies of the valley, 5 gladioli, 3 birds of paradise, 10 narcissi"
  _ = type_keys(edit state, "2aSpring\r90\r{stems}{save}")
  expect state.forms.is_empty() and state.plan.status(0) == :ready
  expect state.plan.after_list.bunches == [0, 0, 0, 0]
  expect type_keys(edit state, "aPosy\r9\r3 lilies{save}")
    .contains("\"lilies\" isn't on the sheet.")
}

test "Gladioli can't join Gladiolus, nor Birds of paradise its singular" {
  (typed, saved) = each(("Gladioli", "Gladiolus"), ("Birds of paradise", "Bird of paradise"))
  var state = with_twelve_of_each()
  expect type_keys(edit state, "a{typed}\r10\r20\r\r").contains("{saved} is already on the sheet.")
  expect state.sheet.flowers.size == 4
}
