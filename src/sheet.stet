// Everything that the florist types. All else is worked out from it.
import json { Json }
import unicode
import ./flower { Flower, max_stems }
import ./money { Price }
import ./needs { Need }

pub type Title = Text where not it.is_blank(), "can't be blank"

pub const max_pieces = 999

pub type Pieces = Int where 1 <= it <= max_pieces

// An order, or a kind of shop bouquet. The price and the needs are for one piece.
pub data Recipe {
  name: Title,
  price: Price,
  needs: List<Need>,

  // Only an order has a use for these. With no fewest, the customer only takes all of them.
  pieces: Pieces = 1,
  fewest: Pieces? = none,
}
  where needs.size > 0,
    needs.all(need => need.stems <= max_stems / pieces),
    (fewest else pieces) <= pieces

pub type Kind = order | bouquet

// Which of the two shopping lists she follows.
pub type Buying = first_choice | cheapest

// Orders and bouquets are each in order of priority, the highest first.
pub type Sheet {
  pub readonly flowers: List<Flower> = [],
  pub readonly orders: List<Recipe> = [],
  pub readonly bouquets: List<Recipe> = [],
  pub buying: Buying = :first_choice,

  // While she's following the list, how many purchases of each flower came before it.
  pub purchases_before_list: List<Size>? = none,
}
  claim every recipe in @orders { recipe.names_only_first(@flowers.size) }
  claim every recipe in @bouquets { recipe.names_only_first(@flowers.size) }

  // A file that has two flowers with one name is refused, so no edit may lead to one.
  claim every method {
    if has_distinct_names(old @flowers) { has_distinct_names(@flowers) }
  }

pub Sheet is Json { is_saved = true }

pub data NameTaken { name: Text }
pub data InUse { recipe: Text }

pub fn Recipe.names_only_first(self, flower_count: Int) -> Bool {
  @needs.all(need => need.choices.all(flower => flower < flower_count))
}

fn Recipe.names(self, flower: Size) -> Bool { @needs.any(need => need.choices.has(flower)) }

pub spec fn has_distinct_names(flowers: [Flower]) -> Bool {
  every later in 0..flowers.size {
    every earlier in 0..later {
      unicode.name_key(flowers[earlier].name) != unicode.name_key(flowers[later].name)
    }
  }
}

pub fn Sheet.new() -> Sheet { Sheet {} }

pub fn Sheet.find_flower(self, name: Str) -> Size? {
  key = unicode.name_key(name)
  @flowers.find_where(flower => unicode.name_key(flower.name) == key)
}

// Replaces a flower, or adds one if `index` is just past the last.
pub fn Sheet.put_flower(edit self, index: Size, take flower: Flower) {
  require index <= @flowers.size

  // No other flower changes or moves, so the orders still name the same ones.
  claim identical(self, Sheet { ..old self, flowers: @flowers })
  claim @flowers
    == if fails {
      old @flowers
    } else if index == (old @flowers).size {
      old @flowers + [old flower]
    } else {
      (old @flowers).with_item_at(index, old flower)
    }

  if @find_flower(flower.name) is some(other) and other != index {
    fail NameTaken { name: @flowers[other].name }
  }

  if index == @flowers.size { @flowers.push(flower) } else { @flowers[index] = flower }
}

// Changes what's known of a flower. To rename it, use `put_flower`.
pub fn Sheet.change_flower(edit self, index: Size, change: fn(edit Flower)) {
  require index < @flowers.size

  claim identical(self, Sheet { ..old self, flowers: @flowers })
  claim @flowers == (old @flowers).with_item_at(index, @flowers[index])

  change(edit @flowers[index])
}

pub fn Sheet.remove_flower(edit self, index: Size) {
  require index < @flowers.size

  claim fails == (is_named_in(old @orders, index) or is_named_in(old @bouquets, index))
  claim if fails { identical(self, old self) }
  claim if succeeds {
    @flowers == (old @flowers).without(index)
      and ask_for_the_same(old @orders, old @flowers, @orders, @flowers)
      and ask_for_the_same(old @bouquets, old @flowers, @bouquets, @flowers)
      and @buying == old @buying
  }

  if (@orders + @bouquets).first_where(recipe => recipe.names(index)) is some(recipe) {
    fail InUse { recipe: recipe.name }
  }

  @orders = @orders.map(recipe => recipe.renumbered(index))
  @bouquets = @bouquets.map(recipe => recipe.renumbered(index))
  @flowers.remove(index)
}

spec fn is_named_in(recipes: [Recipe], flower: Size) -> Bool {
  any recipe in recipes {
    any need in recipe.needs { need.choices.has(flower) }
  }
}

// Whether two lists of recipes would read the same, each with its own list of flowers.
spec fn ask_for_the_same(
  before: [Recipe],
  old_flowers: [Flower],
  after: [Recipe],
  flowers: [Flower],
) -> Bool {
  after.size == before.size and every index, recipe in before {
    after[index].name == recipe.name
      and after[index].price == recipe.price
      and after[index].pieces == recipe.pieces
      and after[index].fewest == recipe.fewest
      and after[index].needs.size == recipe.needs.size
      and every line, need in recipe.needs {
        asks_for_the_same(need, old_flowers, after[index].needs[line], flowers)
      }
  }
}

spec fn asks_for_the_same(
  before: Need,
  old_flowers: [Flower],
  after: Need,
  flowers: [Flower],
) -> Bool {
  after.stems == before.stems
    and after.choices.size == before.choices.size
    and every rank, flower in before.choices { flowers[after.choices[rank]] == old_flowers[flower] }
}

// The flowers after the one that's removed each move up a row.
fn Recipe.renumbered(self, removed: Size) -> Recipe {
  needs = @needs.map(need => Need {
    ..need,
    choices: need.choices.map(flower => if flower > removed { Size(flower - 1) } else { flower }),
  })

  Recipe { ..self, needs }
}

pub fn Sheet.recipes(self, kind: Kind) -> [Recipe] {
  match kind {
    :order => @orders
    :bouquet => @bouquets
  }
}

pub fn Sheet.insert_recipe(edit self, kind: Kind, index: Size, take recipe: Recipe) {
  require index <= @recipes(kind).size, recipe.names_only_first(@flowers.size)

  spec before = (old self).recipes(kind)
  claim has_new_recipes(self, old self, kind, before[..index] + [old recipe] + before[index..])

  match kind {
    :order => @orders.insert(index, recipe)
    :bouquet => @bouquets.insert(index, recipe)
  }
}

pub fn Sheet.remove_recipe(edit self, kind: Kind, index: Size) -> Recipe {
  require index < @recipes(kind).size

  spec before = (old self).recipes(kind)
  claim result == before[index] and has_new_recipes(self, old self, kind, before.without(index))

  match kind {
    :order => @orders.remove(index)
    :bouquet => @bouquets.remove(index)
  }
}

pub fn Sheet.swap_recipes(edit self, kind: Kind, one: Size, other: Size) {
  require one < @recipes(kind).size, other < @recipes(kind).size

  spec before = (old self).recipes(kind)
  claim has_new_recipes(
    self,
    old self,
    kind,
    before.with_item_at(one, before[other]).with_item_at(other, before[one]),
  )

  match kind {
    :order => @orders.swap(one, other)
    :bouquet => @bouquets.swap(one, other)
  }
}

// Whether all that has changed is that these are now the recipes of this kind.
spec fn has_new_recipes(sheet: Sheet, before: Sheet, kind: Kind, recipes: [Recipe]) -> Bool {
  sheet.flowers == before.flowers and sheet.buying == before.buying and match kind {
    :order => sheet.orders == recipes and sheet.bouquets == before.bouquets
    :bouquet => sheet.bouquets == recipes and sheet.orders == before.orders
  }
}
