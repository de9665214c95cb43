// The forms that the florist fills in, and what each does to the sheet. Below `Form.apply`, each
// form is followed by the function that applies it.
import unicode
import ./entry { Mistake }
import ./flower { Bunches, Flower, Name, Stems, max_bunch_size, max_bunches, max_stems }
import ./money { Price }
import ./needs { Need }
import ./notices
import ./report { amount }
import ./sheet { Kind, Pieces, Recipe, Sheet, max_pieces }

// Each holds the row that the form is about. A new row is the one just past the last.
pub type Purpose =
  | flower(Size)
  | price(Size)
  | purchase(Size)
  | left(Size)
  | cooler(Size)
  | thrown_out(Size)
  | recipe(Kind, Size)

// What a field asks. No form asks the same thing twice.
pub table Question | label: Str {
  name             | "Name"
  bunch_size       | "Stems in a bunch"
  price            | "Price of a bunch"
  cooler           | "Stems in the cooler"
  bought           | "Bunches just bought"
  left             | "Bunches left to buy"
  thrown_out       | "Stems thrown out"
  sells_for        | "Sells for"
  stems            | "Stems or substitutes"
  pieces           | "How many"
  fewest           | "Fewest they'll take"
}

// The hint is shown while the field is blank.
pub data Field { question: Question, text: Text = "", hint: Text = "" }

pub data Form {
  title: Text,
  purpose: Purpose,
  fields: List<Field>,
  reminder: Text? = none,
  error: Text = "",

  // The position of the field that has the cursor when the form appears.
  start: Size = 0,
}

// `field` is its position in the form.
pub data WrongField { field: Size, message: Text }

pub fn Form.position(self, question: Question) -> Size {
  @fields.find_where(field => field.question == question) else panic("the form asks this")
}

fn Form.typed(self, question: Question) -> Str { @fields[@position(question)].text }

fn Form.wrong(self, question: Question, message: Str) -> WrongField {
  WrongField { field: @position(question), message }
}

// Reads one field, and says that it was this one if there's a mistake.
fn Form.read<T: Owned>(self, question: Question, parse: fn(Str) -> T fails Mistake) -> T {
  parse(@typed(question)) catch mistake { fail @wrong(question, mistake.message) }
}

fn Form.read_optional<T: Owned>(self, question: Question, parse: fn(Str) -> T fails Mistake) -> T? {
  if unicode.trim(@typed(question)).is_empty() { none } else { @read(question, parse) }
}

// Changes the sheet as the form says, and returns a notice of what was done. The fields are read
// from the top, so she's told of the first mistake.
pub fn Form.apply(self, edit sheet: Sheet) -> Text {
  match @purpose {
    :price(row) => @apply_price(edit sheet, row)
    :purchase(row) => @apply_purchase(edit sheet, row)
    :left(row) => @apply_left(edit sheet, row)
    :cooler(row) => @apply_cooler(edit sheet, row)
    :thrown_out(row) => @apply_thrown_out(edit sheet, row)
    :flower(row) => @apply_flower(edit sheet, row)
    :recipe(kind, row) => @apply_recipe(edit sheet, kind, row)
  }
}

// The forms for the market start blank, so that there's nothing to rub out with cold fingers.
pub fn price(sheet: Sheet, row: Size) -> Form {
  flower = sheet.flowers[row]
  Form { title: flower.name, purpose: :price(row), fields: [price_field(flower)] }
}

fn Form.apply_price(self, edit sheet: Sheet, row: Size) -> Text {
  typed = @read_price(sheet.flowers[row])
  sheet.change_flower(row, flower => flower.price = typed)
  notices.priced(sheet.flowers[row])
}

fn price_field(flower: Flower) -> Field { Field { question: :price, hint: amount(flower.price) } }

fn Form.read_price(self, flower: Flower) -> Price {
  @read_optional(:price, entry.price) else flower.price
}

pub fn purchase(sheet: Sheet, row: Size) -> Form {
  flower = sheet.flowers[row]
  fields: List<Field> = [Field { question: :bought }, price_field(flower)]
  Form { title: flower.name, purpose: :purchase(row), fields }
}

fn Form.apply_purchase(self, edit sheet: Sheet, row: Size) -> Text {
  before = sheet.flowers[row].bought()
  more = @read(:bought, text => entry.number(text, 0, max_bunches - before))
  paid = @read_price(sheet.flowers[row])
  sheet.change_flower(row, flower => {
    flower.price = paid
    flower.set_bought(before + more)
  })

  notices.bought(sheet.flowers[row], more)
}

pub fn left(sheet: Sheet, row: Size) -> Form {
  field = Field { question: :left, hint: "blank for plenty, 0 for sold out" }
  Form { title: sheet.flowers[row].name, purpose: :left(row), fields: [field] }
}

fn Form.apply_left(self, edit sheet: Sheet, row: Size) -> Text {
  most = max_bunches - sheet.flowers[row].bought()
  count = @read_optional(:left, text => Bunches(entry.number(text, 0, most)))
  sheet.change_flower(row, flower => flower.set_left(count))
  notices.stall_counted(sheet.flowers[row], count)
}

pub fn cooler(sheet: Sheet, row: Size) -> Form {
  flower = sheet.flowers[row]
  Form {
    title: flower.name,
    purpose: :cooler(row),
    fields: [Field { question: :cooler, hint: "{flower.cooler}" }],
    reminder: cooler_reminder(flower),
  }
}

fn Form.apply_cooler(self, edit sheet: Sheet, row: Size) -> Text {
  before = sheet.flowers[row]
  stems = @read_cooler(before, if_blank: before.cooler)

  // allow(slow-guard): a flower has only a few purchases to add up.
  sheet.change_flower(row, flower => flower.cooler = stems)
  notices.cooler_counted(before, sheet.flowers[row])
}

// The sheet can't know where the bad stems came from, so it takes them off whatever she counts.
fn cooler_reminder(flower: Flower) -> Text? {
  if flower.thrown_out == 0 { return none }
  "Include any of the {flower.thrown_out} thrown out that came from the cooler."
}

// Reads a recount, in this form or in the one for the whole flower.
fn Form.read_cooler(self, flower: Flower, if_blank: Stems) -> Stems {
  stems = @read_optional(:cooler, text => entry.number(text, 0, max_stems)) else if_blank
  if not flower.can_set_cooler(stems) { fail @wrong(:cooler, notices.below_thrown_out(flower)) }
  stems
}

// Blank means 0 here, so any other number has to be in the field, or Enter alone would lose it.
pub fn thrown_out(sheet: Sheet, row: Size) -> Form {
  flower = sheet.flowers[row]
  text = if flower.thrown_out > 0 { "{flower.thrown_out}" } else { "" }
  field = Field { question: :thrown_out, text, hint: "0" }
  Form { title: flower.name, purpose: :thrown_out(row), fields: [field] }
}

fn Form.apply_thrown_out(self, edit sheet: Sheet, row: Size) -> Text {
  most = sheet.flowers[row].all_stems()
  stems = @read_optional(:thrown_out, text => entry.number(text, 0, most)) else 0

  // allow(slow-guard): a flower has only a few purchases to add up.
  sheet.change_flower(row, flower => flower.thrown_out = stems)
  notices.thrown_out(sheet.flowers[row])
}

pub fn new_flower(sheet: Sheet, name: Str = "") -> Form {
  Form { title: "New flower", purpose: :flower(sheet.flowers.size), fields: flower_fields(name) }
}

pub fn edit_flower(sheet: Sheet, row: Size) -> Form {
  flower = sheet.flowers[row]
  fields = flower_fields(
    flower.name,
    bunch_size: "{flower.bunch_size}",
    cost: flower.price.text(),
    stems: "{flower.cooler}",
  )

  Form {
    title: "Change {flower.name}",
    purpose: :flower(row),
    fields,
    reminder: cooler_reminder(flower),
  }
}

fn flower_fields(name: Str, bunch_size: Str = "", cost: Str = "", stems: Str = "") -> List<Field> {
  [
    Field { question: :name, text: name },
    Field { question: :bunch_size, text: bunch_size },
    Field { question: :price, text: cost, hint: "a guess will do" },
    Field { question: :cooler, text: stems, hint: "0" },
  ]
}

fn Form.apply_flower(self, edit sheet: Sheet, row: Size) -> Text {
  name = @read(:name, text => name_for_flower(sheet, row, text))
  bunch_size = @read(:bunch_size, text => entry.number(text, 1, max_bunch_size))
  cost = @read(:price, entry.price)

  // allow(slow-guard): a new flower has no purchases to add up.
  before = sheet.flowers.get(row) else Flower { name, bunch_size, price: cost }
  stems = @read_cooler(before, if_blank: 0)

  // What's bought, thrown out or left at the stall isn't on this form, and stays as it is.
  // allow(slow-guard): a flower has only a few purchases to add up.
  after = Flower { ..before, name, bunch_size, price: cost, cooler: stems }
  sheet.put_flower(row, after) catch _ { panic("no other flower has this name") }
  notices.flower_saved(before, after)
}

// A new name mustn't be one by which an order would find another flower. A name that's left alone
// isn't checked, since a saved sheet may have both Rose and Roses.
fn name_for_flower(sheet: Sheet, row: Size, text: Str) -> Name {
  name = entry.flower_name(text)
  if sheet.flowers.get(row) is some(flower) and flower.name == text { return flower.name }
  if entry.find_flower(sheet, name) is some(other) and other != row {
    fail Mistake { message: "{sheet.flowers[other].name} is already on the sheet." }
  }

  name
}

pub fn new_recipe(sheet: Sheet, kind: Kind) -> Form {
  row = sheet.recipes(kind).size
  Form { title: "New {kind.name}", purpose: :recipe(kind, row), fields: recipe_fields(kind) }
}

pub fn edit_recipe(sheet: Sheet, kind: Kind, row: Size) -> Form {
  recipe = sheet.recipes(kind)[row]
  fields = recipe_fields(
    kind,
    name: recipe.name,
    sells_for: recipe.price.text(),
    stems: entry.needs_text(sheet, recipe.needs),
    pieces: if recipe.pieces > 1 { "{recipe.pieces}" } else { "" },
    fewest: if recipe.fewest is some(fewest) { "{fewest}" } else { "" },
  )

  Form { title: "Change {recipe.name}", purpose: :recipe(kind, row), fields }
}

fn recipe_fields(
  kind: Kind,
  name: Str = "",
  sells_for: Str = "",
  stems: Str = "",
  pieces: Str = "",
  fewest: Str = "",
) -> List<Field> {
  var fields: List<Field> = [
    Field { question: :name, text: name },
    Field { question: :sells_for, text: sells_for },
    Field { question: :stems, text: stems, hint: "12 roses or tulips, 5 eucalyptus" },
  ]

  if kind is :order {
    fields.push(Field {
      question: :pieces,
      text: pieces,
      hint: "1 (the price and stems are for one)",
    })

    fields.push(Field { question: :fewest, text: fewest, hint: "all" })
  }

  fields
}

fn Form.apply_recipe(self, edit sheet: Sheet, kind: Kind, row: Size) -> Text {
  name = @read(:name, entry.title)
  sells_for = @read(:sells_for, entry.price)

  // An unknown flower isn't a mistake. That failure goes to the caller, who offers to add it.
  needs = entry.needs(sheet, @typed(:stems)) catch Mistake(mistake) {
    fail @wrong(:stems, mistake.message)
  }

  (pieces, fewest) = if kind is :order { @read_pieces(sheet, needs) } else { (1, none) }

  // allow(slow-guard): a recipe has only a few needs to check.
  recipe = Recipe { name, price: sells_for, needs, pieces, fewest }
  if row < sheet.recipes(kind).size { _ = sheet.remove_recipe(kind, row) }

  // allow(slow-guard): as above.
  sheet.insert_recipe(kind, row, recipe)
  notices.saved(name)
}

// Returns how many pieces an order has, and the fewest that the customer will take.
fn Form.read_pieces(self, sheet: Sheet, needs: [Need]) -> (Pieces, Pieces?) {
  pieces = @read_optional(:pieces, text => entry.number(text, 1, max_pieces)) else 1
  fewest = @read_optional(:fewest, text => Pieces(entry.number(text, 1, pieces)))
  if needs.first_where(need => need.stems * pieces > max_stems) is some(need) {
    line = entry.need_text(sheet, need)
    message = "{pieces} pieces of \"{line}\" are over {max_stems.with_commas()} stems in all."
    fail @wrong(:stems, message)
  }

  (pieces, fewest)
}
