// Changing the size of a flower's bunches, after some have been bought.
import ./app { App }
import ./builders { add, on_sale, sheet_of }
import ./model { Count, Left }
import ./screen { clear, type_keys }

fn bridal() -> App {
  var sheet = sheet_of([on_sale("Peony")])
  add(edit sheet, :order, "Bridal", "20 Peony")
  App(sheet)
}

// The keys that change the size, and nothing else.
fn resize(stems: Int) -> Text { "e\r{clear}{stems}\r\r\r" }

test "the notice says that two bought bunches keep their size, and how to correct that" {
  var state = bridal()
  screen = type_keys(edit state, " {resize(5)}")
  notice = "Saved Peony. The 2 bunches already bought still count as 20 stems. To correct that, take them back and buy them again."
  expect state.notice.text() == notice and screen.words().list().join(" ").contains(notice)
  expect state.plan.status(0) == :ready

  _ = type_keys(edit state, "--++")
  expect state.plan.status(0) == :to_buy and state.plan.after_list.bunches == [2]
}

test "it's worded to suit one bunch, and one stem" {
  (size, stems) = each((10, "10 stems"), (1, "1 stem"))
  var state = bridal()
  _ = type_keys(edit state, "{resize(size)}+{resize(5)}")
  expect state.notice.text().starts_with(
    "Saved Peony. The 1 bunch already bought still counts as {stems}. To correct that, take it back and buy it again."
  )
}

test "it adds nothing if none was bought at another size, or the size is left alone" {
  keys = each(resize(5), " {resize(5)}{resize(10)}", " {resize(5)}e\r\r{clear}25\r\r")
  var state = bridal()
  _ = type_keys(edit state, keys)
  expect state.notice.text().starts_with("Saved Peony.")
    and not state.notice.text().contains("bought")
}

data Step { bunches: Left, size: Count }

test "whenever she changes the size, she's told of just the stems that don't go by it" (
  steps: [Step; 5],
) {
  var state = bridal(), size = 10, bought = List<Int>()
  for step in steps {
    _ = type_keys(edit state, "b{step.bunches}\r\r")
    bought.grow_by(step.bunches, size)
    if step.size == size { continue }

    size = step.size
    _ = type_keys(edit state, resize(size))
    others = bought.filter(stems => stems != size)
    expect state.sheet.flowers[0].in_hand() == bought.sum()
    expect state.notice.text().contains("The {others.size} bunch") == not others.is_empty()
    expect state.notice.text().contains(" as {others.sum()} stem") == not others.is_empty()
  }
}

test "all that's said of a new size and a recount can be read, whatever else is on the screen" {
  name = each("Peony", "Lily of the valley", "Eucalyptus parvifolia ".repeat(4) + "60cm")
  var state = bridal()
  state.save_problem = each(none, "the disk is full")
  screen = type_keys(edit state, " x6\re{clear}{name}\r{clear}5\r\r{clear}3\r")
  notice = "Saved {name}. The 2 bunches already bought still count as 20 stems. To correct that, take them back and buy them again. With 6 thrown out, that leaves 17 in hand."
  expect screen.words().list().join(" ").contains(notice)
  expect screen.contains("1 Bridal") and screen.contains("quit")
}
