// Reads what the florist types in a form, and writes it back for her to edit.
import unicode
import ./flower { Name, max_stems }
import ./money { Money, Price, max_price }
import ./needs { Need }
import ./sheet { Sheet, Title }

// The message is a sentence for the florist.
pub data Mistake { message: Text }
pub data UnknownFlower { name: Name }

pub fn number(text: Str, low: Int, high: Int) -> Int {
  claim if succeeds { low <= result <= high }

  if unicode.trim(text).to_int() is some(value) and low <= value <= high { return value }
  fail Mistake { message: "Type a whole number from {low} to {high.with_commas()}." }
}

pub fn price(text: Str) -> Price {
  if Money.read(unicode.trim(text)) is some(amount) and 0 <= amount <= max_price { return amount }
  fail Mistake { message: "Type a price such as 12 or 12.50, up to a million." }
}

fn single_spaced(text: Str) -> Text { unicode.words(text).join(" ") }

pub fn title(text: Str) -> Title {
  Title.of(single_spaced(text)) else fail Mistake { message: "Type a name." }
}

pub fn flower_name(text: Str) -> Name {
  if text.is_blank() { fail Mistake { message: "Type the flower's name." } }
  Name.of(single_spaced(text))
    else fail Mistake { message: "A flower's name can't have a comma or the word \"or\"." }
}

// Reads a list such as "12 white roses or lisianthus, 5 eucalyptus".
pub fn needs(sheet: Sheet, text: Str) -> List<Need> {
  var all = List<Need>()
  for line in text.lines() {
    for part in line.split(',') {
      if not part.is_blank() { all.push(need(sheet, part)) }
    }
  }

  if all.is_empty() {
    fail Mistake { message: "List the stems, as in: 12 roses or tulips, 5 fern" }
  }

  all
}

fn need(sheet: Sheet, text: Str) -> Need {
  words = unicode.words(text)
  stems = number(words[0], 1, max_stems) catch _ {
    fail Mistake {
      message: "Start \"{text.trim()}\" with its number of stems, from 1 to {max_stems.with_commas()}.",
    }
  }

  var choices = List<Size>()
  for name in words[1..].split_where(word => word.equals_no_case_ascii("or")) {
    if name.is_empty() {
      fail Mistake { message: "A flower is missing in \"{text.trim()}\"." }
    }

    typed = flower_name(name.join(" "))
    choices.push_unique(find_flower(sheet, typed) else fail UnknownFlower { name: typed })
  }

  Need { stems, choices }
}

// A plural finds its flower, but nothing looser does, since a wrong guess would be a substitute
// that nobody allowed.
pub fn find_flower(sheet: Sheet, name: Name) -> Size? {
  if sheet.find_flower(name) is some(index) { return index }

  // A name in a file may have any kind of space in it.
  keys = sheet.flowers.map(flower => unicode.name_key(single_spaced(flower.name)))
  for key in spellings(unicode.name_key(name)) {
    if keys.find(key) is some(index) { return index }
  }

  none
}

// The names that could mean the same flower, from the closest. Its last word may be a singular or a
// plural, and so may the word before its first "of".
fn spellings(name: Str) -> List<Text> {
  words = name.words().list()
  at = words.find("of") else 0
  if at == 0 { return with_each_ending(name) }

  ends = with_each_ending(words[at..].join(" "))
  with_each_ending(words[..at].join(" ")).flat_map(start => ends.map(end => "{start} {end}"))
}

// Each has the ending of a singular, and that of its plural.
const english_endings: List<(Text, Text)> = [("", "s"), ("", "es"), ("y", "ies"), ("f", "ves")]
const latin_endings: List<(Text, Text)> = [("us", "i")]

// A name as it stands, then the singulars that it could have, and then the plurals. Latin ones come
// after all of those.
fn with_each_ending(name: Str) -> List<Text> {
  var all: List<Text> = [name]
  for endings in [english_endings, latin_endings] {
    for (typed, meant) in endings.map(((one, many)) => (many, one)) + endings {
      if name.strip_suffix(typed) is some(stem) { all.push("{stem}{meant}") }
    }
  }

  all
}

pub fn need_text(sheet: Sheet, wanted: Need) -> Text {
  "{wanted.stems} {wanted.choices.map(flower => sheet.flowers[flower].name).join(" or ")}"
}

pub fn needs_text(sheet: Sheet, all: [Need]) -> Text {
  all.map(wanted => need_text(sheet, wanted)).join(", ")
}
