import random
import ./builders { named, sheet_of }
import ./forms { WrongField }
import ./model { Lines }

fn understood(text: Str) -> Text {
  sheet = sheet_of(named(["White rose", "Peony", "Iris", "Tulips", "Œillet"]))
  needs_text(sheet, needs(sheet, text))
}

test "an order is typed as it would be said" {
  expect understood("12 white  roses OR peonies or tulip,3 irises,\n1 œillet")
    == "12 White rose or Peony or Tulips, 3 Iris, 1 Œillet"
  expect understood("2 iris or iris") == "2 Iris"
}

test "part of a name isn't guessed at" {
  expect understood("3 rose") fails UnknownFlower { name: "rose" }
}

test "a list with a piece missing is refused" {
  text = each("", " , ", "iris", "0 iris", "100000 iris", "3", "3 iris or", "3 or iris", "1.5 iris")
  expect understood(text) fails Mistake { .. }
}

test "a price is never rounded or negative" {
  expect price(" 12.5 ") == 12.50 and price("0") == 0 and price("1000000") == max_price
  expect price(each("", "-1", "1.005", "1,50", "1000000.01", "cheap")) fails Mistake { .. }
}

test "an order that's edited and not changed stays the same" (lines: Lines) {
  sheet = sheet_of(named(["Rose", "Roses", "3 rose"]))
  expect needs(sheet, needs_text(sheet, lines.needs())) == lines.needs()
}

test "any text is read or refused" (text: Text) {
  _ = understood(text) catch _ {}
  _ = understood("3 {text}") catch _ {}
}

// Text that's pasted from a message has no-break spaces, and a Japanese keyboard types wide ones.
test "any kind of space is a space" {
  space = each("\u{a0}", "\u{202f}", "\u{3000}")
  expect understood("3 white{space}roses") == "3 White rose"
  expect understood("3{space}iris{space}or{space}peony") == "3 Iris or Peony"
  expect flower_name("{space}White{space}rose") == "White rose"
  expect title("Mrs{space}Lind{space}") == "Mrs Lind"
}

test "a flower that was saved with another kind of space is still found" {
  sheet = sheet_of(named(["Iris", "White\u{a0}rose"]))
  expect needs(sheet, each("3 White\u{a0}rose", "3 white roses"))[0].choices == [1]
}

test "one iris is found among the irises, and leaves by their leaf" {
  sheet = sheet_of(named(["Irises", "Monstera leaf"]))
  expect needs_text(sheet, needs(sheet, "1 iris, 3 monstera leaves")) == "1 Irises, 3 Monstera leaf"
}

test "one gladiolus is found among the gladioli, and one bell among the bells of Ireland" {
  sheet = sheet_of(named(["Gladioli", "Bells of Ireland"]))
  expect needs_text(sheet, needs(sheet, "5 gladiolus, 1 bell of Ireland"))
    == "5 Gladioli, 1 Bells of Ireland"
}

const singulars_and_plurals: List<(Text, Text)> = [
  ("rose", "roses"),
  ("iris", "irises"),
  ("peony", "peonies"),
  ("bay", "bays"),
  ("grass", "grasses"),
  ("phlox", "phloxes"),
  ("willow branch", "willow branches"),
  ("galax leaf", "galax leaves"),
  ("olive", "olives"),
  ("œillet", "Œillets"),
  ("ranunculus", "ranunculi"),
  ("cactus", "cactuses"),
  ("paper narcissus", "paper narcissi"),
  ("lily of the valley", "lilies of the valley"),
  ("blue bell of Ireland", "blue bells OF Ireland"),
  ("crown of thorn", "crown of thorns"),
]

test "whichever way a flower is on the sheet, it's found both ways, and no other is" {
  saved = each(
    singulars_and_plurals.map(names => Str(names.0)),
    singulars_and_plurals.map(names => Str(names.1)),
  )

  sheet = sheet_of(named(saved))
  for index, (singular, plural) in singulars_and_plurals {
    expect needs(sheet, "1 {singular} or {plural}")[0].choices == [index]
  }
}

test "no way of writing a flower's name can be given to a second flower" {
  (singular, plural) = each(singulars_and_plurals)
  (saved, typed) = each((singular, plural), (plural, singular), (singular, singular))
  var sheet = sheet_of(named([saved.replace(" ", each(" ", "\u{a0}")), "Fern"]))
  var form = each(forms.new_flower(sheet), forms.edit_flower(sheet, 1))
  for field, text in [typed.upper_ascii(), "10", "5"] { form.fields[field].text = text }

  expect form.apply(edit sheet) fails WrongField { field: 0, .. }
}

// Words that are a singular or a plural of several of the others, and some that aren't.
const words: List<Text> = [
  "iris", "iri", "irises", "irus", "iruses", "lily", "lilies", "lilys", "leaf", "leaves", "roof",
]

fn is_plural(many: Str, one: Str, has_i: Bool) -> Bool {
  many == "{one}s"
    or many == "{one}es"
    or (one.strip_suffix("y") is some(stem) and many == "{stem}ies")
    or (one.strip_suffix("f") is some(stem) and many == "{stem}ves")
    or (has_i and one.strip_suffix("us") is some(stem) and many == "{stem}i")
}

// With `is_plain`, it's only by an English ending on the last word.
fn is_twin(one: Str, other: Str, is_plain: Bool) -> Bool {
  (ours, theirs) = (one.words().list(), other.words().list())
  if ours.size != theirs.size { return false }
  for at, word in ours {
    may_differ = at == ours.size - 1 or (not is_plain and ours.find("of") == at + 1)
    is_alike =
      is_plural(word, theirs[at], not is_plain) or is_plural(theirs[at], word, not is_plain)
    if word != theirs[at] and not (may_differ and is_alike) { return false }
  }

  true
}

// Returns names of this shape, in which each _ is a word. They mostly share their words' stems.
fn draw_names(seed: u32, shape: Str) -> List<Text> {
  var rng = random.new(seed), names = List<Text>()
  first = rng.below(words.size - 3)
  for _ in 0..12 {
    drawn =
      shape.words().map(word => if word == "_" { words[first + rng.below(4)] } else { Text(word) })
    names.push_unique(drawn.join(" "))
  }

  names
}

test "a name finds its own flower, or else a plain plural, or else any twin, and no other" (
  seed: u32,
) {
  names = draw_names(seed, each("_", "_ _", "_ of _", "_ _ of the _", "_ of _ of _", "of _ of _"))
  saved = names[..names.size.ceil_div(2)]
  sheet = sheet_of(named(saved.map(name => Str(name))))
  for typed in names {
    found = find_flower(sheet, flower_name(typed)).map(index => saved[index])
    expect (found is not none) == saved.any(name => is_twin(typed, name, false))
    name = found else continue
    expect is_twin(typed, name, saved.any(other => is_twin(typed, other, true)))
    expect name == typed or not saved.has(typed)
  }
}
