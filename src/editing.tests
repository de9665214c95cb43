// Edits a sheet through the interface's forms, beside a model that knows flowers only by name.
import random
import ./app { App }
import ./flower { Flower }
import ./forms { Form }
import ./sheet { Kind, Sheet }

// Two are alike but for a plural, and one starts as a line of an order does.
const names: List<Text> = ["Rose", "Roses", "Iris", "Œillet", "3 leaf fern", "Tulip"]

data NamedLine { stems: Int, flowers: List<Text> }
data NamedRecipe { name: Text, lines: List<NamedLine>, pieces: Int = 1, fewest: Int? = none }

// `recipes` has the orders and then the bouquets.
data Model { flowers: List<Text>, recipes: List<List<NamedRecipe>> }

type Step =
  | add_flower
  | rename_flower
  | remove_flower
  | add_recipe
  | retype_recipe
  | resave_recipe
  | copy_recipe
  | remove_recipe
  | move_recipe

fn by_names(saved: Sheet) -> Model {
  recipes = Kind.all.map(kind => saved.recipes(kind).map(recipe => NamedRecipe {
    name: recipe.name,
    pieces: recipe.pieces,
    fewest: recipe.fewest.map(fewest => Int(fewest)),
    lines: recipe.needs.map(need => NamedLine {
      stems: need.stems,
      flowers: need.choices.map(flower => Text(saved.flowers[flower].name)),
    }),
  }))

  Model { flowers: saved.flowers.map(flower => Text(flower.name)), recipes }
}

// Types over the first fields, and gives up on the form if it's refused.
fn submit(edit state: App, take form: Form, texts: [Text]) {
  for index, text in texts { form.fields[index].text = text }
  state.open(form)
  _ = state.submit_form()
  state.forms.clear()
}

fn Model.rename(edit self, row: Size, name: Str) {
  for edit recipes in @recipes {
    for edit recipe in recipes {
      for edit line in recipe.lines {
        if line.flowers.find(@flowers[row]) is some(rank) { line.flowers[rank] = name }
      }
    }
  }

  @flowers[row] = name
}

// The row that an order would find by this name.
fn Model.find(self, name: Text) -> Size? {
  @flowers.find(name) else @flowers.find_where(other => other == "{name}s" or name == "{other}s")
}

fn Model.is_wanted(self, name: Text) -> Bool {
  @recipes.any(all => all.any(recipe => recipe.lines.any(line => line.flowers.has(name))))
}

fn draw_recipe(edit rng: random.Rng, kind: Kind, flowers: [Text]) -> NamedRecipe {
  lines = List.filled_by(1 + rng.below(2), _ => {
    var choices = List<Text>()
    for _ in 0..2 { choices.push_unique(flowers[rng.below(flowers.size)]) }
    NamedLine { stems: 1 + rng.below(9), flowers: choices }
  })

  var recipe = NamedRecipe { name: "Recipe {rng.below(99)}", lines }
  if kind is :order {
    recipe.pieces = 1 + rng.below(3)
    if rng.below(2) == 0 { recipe.fewest = 1 + rng.below(recipe.pieces) }
  }

  recipe
}

fn NamedRecipe.typed(self, kind: Kind) -> List<Text> {
  stems = @lines.map(line => "{line.stems} {line.flowers.join(" or ")}").join(", ")
  if kind is :bouquet { return [@name, "9", stems] }
  [@name, "9", stems, "{@pieces}", if @fewest is some(fewest) { "{fewest}" } else { "" }]
}

fn take_step(edit state: App, edit model: Model, edit rng: random.Rng) {
  step = Step.all[rng.below(Step.all.size)]
  name = names[rng.below(names.size)]
  if step is :add_flower or model.flowers.is_empty() {
    submit(edit state, forms.new_flower(state.sheet), [name, "5", "4"])
    if model.find(name) is none { model.flowers.push(name) }
    return
  }

  kind = Kind.all[rng.below(2)]
  (flower, recipe) = (rng.below(model.flowers.size), draw_recipe(edit rng, kind, model.flowers))
  count = model.recipes[Int(kind)].size
  row = rng.below(max(count, 1))
  match step {
    :rename_flower => {
      submit(edit state, forms.edit_flower(state.sheet, flower), [name])
      if (model.find(name) else flower) == flower { model.rename(flower, name) }
    }
    :remove_flower => {
      state.remove_flower(flower)
      if not model.is_wanted(model.flowers[flower]) { model.flowers.remove(flower) }
    }
    :add_recipe => {
      submit(edit state, forms.new_recipe(state.sheet, kind), recipe.typed(kind))
      model.recipes[Int(kind)].push(recipe)
    }
    :retype_recipe if count > 0 => {
      submit(edit state, forms.edit_recipe(state.sheet, kind, row), recipe.typed(kind))
      model.recipes[Int(kind)][row] = recipe
    }
    :resave_recipe if count > 0 => submit(edit state, forms.edit_recipe(state.sheet, kind, row), [])
    :copy_recipe if count > 0 => {
      state.copy_recipe(kind, row)
      model.recipes[Int(kind)].insert(row, copy model.recipes[Int(kind)][row])
    }
    :remove_recipe if count > 0 => {
      state.remove_recipe(kind, row)
      model.recipes[Int(kind)].remove(row)
    }
    :move_recipe if count > 0 => {
      to = row + 2 * rng.below(2) - 1
      state.move_recipe(kind, row, to)
      if 0 <= to < count { model.recipes[Int(kind)].swap(row, to) }
    }
    else => {}
  }
}

test "no edit changes what another customer asked for, and each can be undone" (
  seed: u32,
  has_both_roses: Bool,
) {
  // No edit leads to both Rose and Roses, but a saved sheet may have them.
  var start = Sheet.new()
  if has_both_roses {
    for index, name in names[..2] {
      start.put_flower(index, Flower { name, bunch_size: 5, price: 4 })
    }
  }

  var rng = random.new(seed), state = App(start)
  var model = by_names(start), earlier = List<Sheet>()
  for _ in 0..40 {
    before = copy state.sheet.value
    take_step(edit state, edit model, edit rng)
    expect by_names(state.sheet) == model
    if state.sheet.value != before { earlier.push(before) }
  }

  for before in reverse earlier {
    state.undo()
    expect state.sheet.value == before
  }
}

test "a form with a mistake changes nothing, and says which field has it" {
  var state = App(Sheet.new())
  submit(edit state, forms.new_flower(state.sheet), ["Rose", "5", "4"])
  submit(edit state, forms.new_recipe(state.sheet, :order), ["Posy", "9", "3 roses"])
  before = copy state.sheet.value

  (flower, order) = (forms.edit_flower(before, 0), forms.edit_recipe(before, :order, 0))
  var (form, field, text) = each(
    (flower, 0, " "),
    (flower, 0, "Red or pink"),
    (flower, 1, "1000"),
    (flower, 2, "-1"),
    (flower, 3, "100000"),
    (order, 0, " "),
    (order, 1, ""),
    (order, 2, "roses"),
    (forms.purchase(before, 0), 0, "10000"),
    (forms.left(before, 0), 0, "10000"),
    (forms.cooler(before, 0), 0, "-1"),
  )

  form.fields[field].text = text
  state.open(form)
  expect state.submit_form() == field
  expect state.sheet.value == before and state.forms.size == 1
}
