import ./flower { Flower }
import ./forms { WrongField }
import ./model { Lines }

fn sheet_of(names: [Str]) -> Sheet {
  var sheet = Sheet.new()
  for index, name in names {
    sheet.put_flower(index, Flower { name, bunch_size: 10, price: 5 })
  }

  sheet
}

fn understood(text: Str) -> Text {
  sheet = sheet_of(["White rose", "Peony", "Iris", "Tulips", "Œillet"])
  needs_text(sheet, needs(sheet, text))
}

test "an order is typed as it would be said" {
  expect understood("12 white  roses OR peonies or tulip,3 irises,\n1 œillet")
    == "12 White rose or Peony or Tulips, 3 Iris, 1 Œillet"
  expect understood("2 iris or iris") == "2 Iris"
}

test "part of a name isn't guessed at" {
  expect understood("3 rose") fails UnknownFlower { name: "rose" }
}

test "a list with a piece missing is refused" {
  text = each("", " , ", "iris", "0 iris", "100000 iris", "3", "3 iris or", "3 or iris", "1.5 iris")
  expect understood(text) fails Mistake { .. }
}

test "a price is never rounded or negative" {
  expect price(" 12.5 ") == 12.50 and price("0") == 0 and price("1000000") == max_price
  expect price(each("", "-1", "1.005", "1,50", "1000000.01", "cheap")) fails Mistake { .. }
}

test "an order that's edited and not changed stays the same" (lines: Lines) {
  sheet = sheet_of(["Rose", "Roses", "3 rose"])
  expect needs(sheet, needs_text(sheet, lines.needs())) == lines.needs()
}

test "any text is read or refused" (text: Text) {
  _ = understood(text) catch _ {}
  _ = understood("3 {text}") catch _ {}
}

// Text that's pasted from a message has no-break spaces, and a Japanese keyboard types wide ones.
test "any kind of space is a space" {
  space = each("\u{a0}", "\u{202f}", "\u{3000}")
  expect understood("3 white{space}roses") == "3 White rose"
  expect understood("3{space}iris{space}or{space}peony") == "3 Iris or Peony"
  expect flower_name("{space}White{space}rose") == "White rose"
  expect title("Mrs{space}Lind{space}") == "Mrs Lind"
}

test "a flower that was saved with another kind of space is still found" {
  sheet = sheet_of(["Iris", "White\u{a0}rose"])
  expect needs(sheet, each("3 White\u{a0}rose", "3 white roses"))[0].choices == [1]
}

test "one iris is found among the irises, and leaves by their leaf" {
  sheet = sheet_of(["Irises", "Monstera leaf"])
  expect needs_text(sheet, needs(sheet, "1 iris, 3 monstera leaves")) == "1 Irises, 3 Monstera leaf"
}

test "one gladiolus is found among the gladioli, and one bell among the bells of Ireland" {
  sheet = sheet_of(["Gladioli", "Bells of Ireland"])
  expect needs_text(sheet, needs(sheet, "5 gladiolus, 1 bell of Ireland"))
    == "5 Gladioli, 1 Bells of Ireland"
}

const singulars_and_plurals: List<(Text, Text)> = [
  ("rose", "roses"),
  ("iris", "irises"),
  ("peony", "peonies"),
  ("bay", "bays"),
  ("grass", "grasses"),
  ("phlox", "phloxes"),
  ("willow branch", "willow branches"),
  ("galax leaf", "galax leaves"),
  ("olive", "olives"),
  ("œillet", "Œillets"),
]

test "whichever way a flower is on the sheet, it's found both ways, and no other is" {
  saved = each(
    singulars_and_plurals.map(names => Str(names.0)),
    singulars_and_plurals.map(names => Str(names.1)),
  )

  sheet = sheet_of(saved)
  for index, (singular, plural) in singulars_and_plurals {
    expect needs(sheet, "1 {singular} or {plural}")[0].choices == [index]
  }
}

test "no way of writing a flower's name can be given to a second flower" {
  (singular, plural) = each(singulars_and_plurals)
  (saved, typed) = each((singular, plural), (plural, singular), (singular, singular))
  var sheet = sheet_of([saved.replace(" ", each(" ", "\u{a0}")), "Fern"])
  var form = each(forms.new_flower(sheet), forms.edit_flower(sheet, 1))
  for field, text in [typed.upper_ascii(), "10", "5"] { form.fields[field].text = text }

  expect form.apply(edit sheet) fails WrongField { field: 0, .. }
}
