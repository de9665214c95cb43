// Reads an order's or a bouquet's details off a screen of 80 by 24.
import ./app { App }
import ./builders { add, named, sheet_of }
import ./flower { Flower }
import ./needs { Need }
import ./report
import ./screen { type_keys, up }
import ./sheet { Kind, Recipe, Sheet }

// The rows inside the lowest panel.
fn details_rows(screen: Str) -> List<Text> {
  lines = screen.lines()
  top = lines.find_last_where(line => line.starts_with("╭")) else panic("there's a panel")
  bottom = lines.find_last_where(line => line.starts_with("╰")) else panic("it has an end")
  lines[top + 1..bottom].map(line => {
    var row = ""
    for char in line.chars {
      if char.utf8_size() == 1 { row.push_char(char) }  // This leaves out borders and scrollbars.
    }

    Text(row.trim())
  })
}

// Presses ] until nothing new appears, and joins up what was shown.
fn read_details(edit state: App, tab: Str) -> Text {
  var seen = List<Text>(), keys = Text(tab)
  loop {
    rows = details_rows(type_keys(edit state, keys))
    var overlap = min(seen.size, rows.size)
    while seen.last_items(overlap) != rows[..overlap] { overlap -= 1 }
    if overlap == rows.size { return seen.join(" ") }
    seen.extend(rows[overlap..])
    keys.add("]")
  }
}

const bridal_stems = "3 White rose, 4 Spray rose, 5 Peony, 6 Ranunculus, 7 Lisianthus, 8 Astilbe, 9 Waxflower, 10 Eucalyptus or Ruscus, 11 Ruscus"

fn bridal_morning() -> Sheet {
  var sheet = sheet_of(named([
    "White rose", "Spray rose", "Peony", "Ranunculus", "Lisianthus", "Astilbe", "Waxflower",
    "Eucalyptus", "Ruscus",
  ]))

  sheet.change_flower(7, eucalyptus => eucalyptus.is_sold_out = true)
  add(edit sheet, :order, "Bridal", bridal_stems)
  sheet
}

test "all nine lines of a bridal bouquet can be read" {
  var state = App(bridal_morning())
  seen = read_details(edit state, "2")
  expect seen.starts_with("Asks for {bridal_stems} After the list")
  expect seen.ends_with(
    ": 3 White rose 4 Spray rose 5 Peony 6 Ranunculus 7 Lisianthus 8 Astilbe 9 Waxflower 10 Ruscus (for Eucalyptus) 11 Ruscus"
  )
}

type LineCount = Int where 1 <= it <= 25
type NameLength = Int where 1 <= it <= 90

// Each line has a flower of its own. With none in the cooler or on sale, the recipe isn't made.
test "all of the details can be read, however many lines they have and however those wrap" (
  kind: Kind,
  line_count: LineCount,
  name_length: NameLength,
  is_made: Bool,
) {
  var sheet = Sheet.new()
  for index in 0..line_count {
    (name, cooler) = ("{index}{"x".repeat(name_length)}{index}", if is_made { 3 } else { 0 })
    sheet.put_flower(index, Flower { name, bunch_size: 1, price: 1, cooler, is_sold_out: true })
  }

  needs = List.filled_by(line_count, index => Need { stems: 3, choices: [index] })
  sheet.insert_recipe(kind, 0, Recipe { name: "Large", price: 9, needs })

  var state = App(sheet)
  wanted = report.details(sheet, state.plan, kind, 0).map(line => line.text).join("")
  seen = read_details(edit state, if kind is :order { "2" } else { "3" })
  expect seen.replace(" ", "") == wanted.replace(" ", "")
}

test "every group of an order's like pieces can be read" {
  var sheet = bridal_morning()
  for index in 0..6 {
    sheet.change_flower(index, flower => flower.cooler = index + 1)
  }

  for index in 0..8 {
    sheet.change_flower(index, flower => flower.is_sold_out = true)
  }

  needs = List.filled_by(6, index => Need { stems: 2, choices: [index, 8] })
  sheet.insert_recipe(:order, 0, Recipe { name: "Centres", price: 35, needs, pieces: 12 })

  var state = App(sheet)
  wanted = report.details(sheet, state.plan, :order, 0).map(line => line.text.trim()).join(" ")
  expect wanted.count("like this") == 7 and read_details(edit state, "2") == wanted
}

test "the keys are on the screen, and [ goes back up" {
  var state = App(bridal_morning())
  expect type_keys(edit state, each("2", "3")).replace("\u{a0}", " ").contains("[ ] scroll details")
  expect type_keys(edit state, "2]]]][") == type_keys(edit state, "2")
}

test "the arrows still choose an order, and its details start at their top" {
  var state = App(bridal_morning())
  state.copy_recipe(:order, 0)
  expect type_keys(edit state, "2]{up}").contains("Asks for") and state.recipe_row(:order) == 0
}
