// The forms that the florist fills in, and what each does to the sheet.
import unicode
import ./entry { Mistake }
import ./flower { Bunches, Flower, Name, Stems, max_bunch_size, max_bunches, max_stems }
import ./needs { Need }
import ./notices
import ./report { amount }
import ./sheet { Kind, Pieces, Recipe, Sheet, max_pieces }

// Each holds the row that the form is about. A new row is the one just past the last.
pub type Purpose =
  | flower(Size)
  | price(Size)
  | purchase(Size)
  | left(Size)
  | cooler(Size)
  | thrown_out(Size)
  | recipe(Kind, Size)

// The hint is shown while the field is blank.
pub data Field { label: Text, text: Text = "", hint: Text = "" }

pub data Form {
  title: Text,
  purpose: Purpose,
  fields: List<Field>,
  reminder: Text? = none,
  error: Text = "",

  // The field that has the cursor when the form appears.
  start: Size = 0,
}

pub data WrongField { field: Size, message: Text }

pub fn new_flower(sheet: Sheet, name: Str = "") -> Form {
  flower_form("New flower", sheet.flowers.size, [name, "", "", ""])
}

pub fn edit_flower(sheet: Sheet, row: Size) -> Form {
  flower = sheet.flowers[row]
  texts: List<Text> = [flower.name, "{flower.bunch_size}", flower.price.text(), "{flower.cooler}"]
  Form { ..flower_form("Change {flower.name}", row, texts), reminder: cooler_reminder(flower) }
}

fn flower_form(title: Str, row: Size, texts: [Text]) -> Form {
  fields: List<Field> = [
    Field { label: "Name", text: texts[0] },
    Field { label: "Stems in a bunch", text: texts[1] },
    Field { label: "Price of a bunch", text: texts[2], hint: "a guess will do" },
    Field { label: "Stems in the cooler", text: texts[3], hint: "0" },
  ]

  Form { title, purpose: :flower(row), fields }
}

// The forms for the market start blank, so that there's nothing to rub out with cold fingers.
pub fn price(sheet: Sheet, row: Size) -> Form {
  Form { title: sheet.flowers[row].name, purpose: :price(row), fields: [price_field(sheet, row)] }
}

pub fn purchase(sheet: Sheet, row: Size) -> Form {
  fields: List<Field> = [Field { label: "Bunches just bought" }, price_field(sheet, row)]
  Form { title: sheet.flowers[row].name, purpose: :purchase(row), fields }
}

pub fn left(sheet: Sheet, row: Size) -> Form {
  field = Field { label: "Bunches left to buy", hint: "blank for plenty, 0 for sold out" }
  Form { title: sheet.flowers[row].name, purpose: :left(row), fields: [field] }
}

pub fn cooler(sheet: Sheet, row: Size) -> Form {
  flower = sheet.flowers[row]
  field = Field { label: "Stems in the cooler", hint: "{flower.cooler}" }
  Form {
    title: flower.name,
    purpose: :cooler(row),
    fields: [field],
    reminder: cooler_reminder(flower),
  }
}

// The sheet can't know where the bad stems came from, so it takes them off whatever she counts.
fn cooler_reminder(flower: Flower) -> Text? {
  if flower.thrown_out == 0 { return none }
  "Include any of the {flower.thrown_out} thrown out that came from the cooler."
}

// Blank means 0 here, so any other number has to be in the field, or Enter alone would lose it.
pub fn thrown_out(sheet: Sheet, row: Size) -> Form {
  flower = sheet.flowers[row]
  text = if flower.thrown_out > 0 { "{flower.thrown_out}" } else { "" }
  field = Field { label: "Stems thrown out", text, hint: "0" }
  Form { title: flower.name, purpose: :thrown_out(row), fields: [field] }
}

fn price_field(sheet: Sheet, row: Size) -> Field {
  Field { label: "Price of a bunch", hint: amount(sheet.flowers[row].price) }
}

pub const stems_field = 2
const pieces_field = 3
const fewest_field = 4

pub fn new_recipe(sheet: Sheet, kind: Kind) -> Form {
  recipe_form("New {kind.name}", kind, sheet.recipes(kind).size, ["", "", "", "", ""])
}

pub fn edit_recipe(sheet: Sheet, kind: Kind, row: Size) -> Form {
  recipe = sheet.recipes(kind)[row]
  texts: List<Text> = [
    recipe.name,
    recipe.price.text(),
    entry.needs_text(sheet, recipe.needs),
    if recipe.pieces > 1 { "{recipe.pieces}" } else { "" },
    if recipe.fewest is some(fewest) { "{fewest}" } else { "" },
  ]

  recipe_form("Change {recipe.name}", kind, row, texts)
}

fn recipe_form(title: Str, kind: Kind, row: Size, texts: [Text]) -> Form {
  var fields: List<Field> = [
    Field { label: "Name", text: texts[0] },
    Field { label: "Sells for", text: texts[1] },
    Field {
      label: "Stems or substitutes",
      text: texts[2],
      hint: "12 roses or tulips, 5 eucalyptus",
    },
  ]

  if kind is :order {
    hint = "1 (the price and stems are for one)"
    fields.push(Field { label: "How many", text: texts[pieces_field], hint })
    fields.push(Field { label: "Fewest they'll take", text: texts[fewest_field], hint: "all" })
  }

  Form { title, purpose: :recipe(kind, row), fields }
}

// Reads one field, and says that it was this one if there's a mistake.
fn Form.read<T: Owned>(self, field: Size, parse: fn(Str) -> T fails Mistake) -> T {
  parse(@fields[field].text) catch mistake { fail WrongField { field, message: mistake.message } }
}

fn Form.read_optional<T: Owned>(self, field: Size, parse: fn(Str) -> T fails Mistake) -> T? {
  if unicode.trim(@fields[field].text).is_empty() { none } else { @read(field, parse) }
}

// Changes the sheet as the form says, and returns a notice of what was done.
pub fn Form.apply(self, edit sheet: Sheet) -> Text {
  match @purpose {
    :flower(row) => @apply_flower(edit sheet, row)
    :recipe(kind, row) => @apply_recipe(edit sheet, kind, row)
    :price(row) => {
      typed = @read_optional(0, entry.price) else return ""
      sheet.change_flower(row, flower => flower.price = typed)
      notices.priced(sheet.flowers[row])
    }
    :purchase(row) => {
      before = sheet.flowers[row].bought()
      more = @read(0, text => entry.number(text, 0, max_bunches - before))
      paid = @read_optional(1, entry.price) else sheet.flowers[row].price
      sheet.change_flower(row, flower => {
        flower.price = paid
        flower.set_bought(before + more)
      })

      notices.bought(sheet.flowers[row], more)
    }
    :left(row) => {
      most = max_bunches - sheet.flowers[row].bought()
      count = @read_optional(0, text => Bunches(entry.number(text, 0, most)))
      sheet.change_flower(row, flower => flower.set_left(count))
      notices.stall_counted(sheet.flowers[row], count)
    }
    :cooler(row) => {
      stems = @read_optional(0, text => entry.number(text, 0, max_stems)) else return ""
      before = sheet.flowers[row]
      check_cooler(before, stems, 0)

      // allow(slow-guard): a flower has only a few purchases to add up.
      sheet.change_flower(row, flower => flower.cooler = stems)
      notices.cooler_counted(before, sheet.flowers[row])
    }
    :thrown_out(row) => {
      most = sheet.flowers[row].all_stems()
      stems = @read_optional(0, text => entry.number(text, 0, most)) else 0

      // allow(slow-guard): as above.
      sheet.change_flower(row, flower => flower.thrown_out = stems)
      notices.thrown_out(sheet.flowers[row])
    }
  }
}

fn Form.apply_flower(self, edit sheet: Sheet, row: Size) -> Text {
  name = @read(0, text => name_for_flower(sheet, row, text))
  bunch_size = @read(1, text => entry.number(text, 1, max_bunch_size))
  cost = @read(2, entry.price)
  stems = @read_optional(3, text => entry.number(text, 0, max_stems)) else 0

  // What's bought, thrown out or left at the stall isn't on this form, and stays as it is.
  // allow(slow-guard): a new flower has no purchases to add up.
  before = sheet.flowers.get(row) else Flower { name, bunch_size, price: cost }
  check_cooler(before, stems, 3)

  // allow(slow-guard): a flower has only a few purchases to add up.
  after = Flower { ..before, name, bunch_size, price: cost, cooler: stems }
  sheet.put_flower(row, after) catch _ { panic("no other flower has this name") }
  notices.flower_saved(before, after)
}

fn check_cooler(flower: Flower, stems: Stems, field: Size) {
  if not flower.can_set_cooler(stems) {
    fail WrongField { field, message: notices.below_thrown_out(flower) }
  }
}

// A new name mustn't be one by which an order would find another flower. A name that's left alone
// isn't checked, since a saved sheet may have both Rose and Roses.
fn name_for_flower(sheet: Sheet, row: Size, text: Str) -> Name {
  name = entry.flower_name(text)
  if sheet.flowers.get(row) is some(flower) and flower.name == text { return flower.name }
  if entry.find_flower(sheet, name) is some(other) and other != row {
    fail Mistake { message: "{sheet.flowers[other].name} is already on the sheet." }
  }

  name
}

fn Form.apply_recipe(self, edit sheet: Sheet, kind: Kind, row: Size) -> Text {
  name = @read(0, entry.title)
  sells_for = @read(1, entry.price)
  needs = entry.needs(sheet, @fields[stems_field].text) catch Mistake(mistake) {
    fail WrongField { field: stems_field, message: mistake.message }
  }

  (pieces, fewest) = if kind is :order { @read_pieces(sheet, needs) } else { (1, none) }

  // allow(slow-guard): a recipe has only a few needs to check.
  recipe = Recipe { name, price: sells_for, needs, pieces, fewest }
  if row < sheet.recipes(kind).size { _ = sheet.remove_recipe(kind, row) }

  // allow(slow-guard): as above.
  sheet.insert_recipe(kind, row, recipe)
  notices.saved(name)
}

// Returns how many pieces an order has, and the fewest that the customer will take.
fn Form.read_pieces(self, sheet: Sheet, needs: [Need]) -> (Pieces, Pieces?) {
  pieces = @read_optional(pieces_field, text => entry.number(text, 1, max_pieces)) else 1
  fewest = @read_optional(fewest_field, text => Pieces(entry.number(text, 1, pieces)))
  if needs.first_where(need => need.stems * pieces > max_stems) is some(need) {
    line = entry.need_text(sheet, need)
    message = "{pieces} pieces of \"{line}\" are over {max_stems.with_commas()} stems in all."
    fail WrongField { field: stems_field, message }
  }

  (pieces, fewest)
}
