// The words of every notice, which says what the last key did or why it did nothing. Each function
// returns whole sentences.
import ./flower { Bunches, Flower, max_bunches, max_stems }
import ./plan { Plan }
import ./report { amount, bunches, count_of }
import ./sheet { Buying, Sheet }

// `changes` has a sentence for each thing that then changed in the plan.
pub data Notice { done: Text = "", changes: List<Text> = [] }

pub fn Notice.text(self) -> Text { ([@done] + @changes).join(" ") }

pub const sample_opened: Str = "White roses are scarce, and tulips are cheap."
pub const undone: Str = "Undone."
pub const nothing_to_undo: Str = "Nothing to undo."
pub const new_day: Str = "It's a new day, and the leftovers are in the cooler."

pub fn cooler_full(flower: Str) -> Text {
  "The sheet can't put over {max_stems.with_commas()} {flower} in the cooler."
}

pub table now_buying(buying: Buying) -> Str {
  :first_choice => "Buying first choices."
  :cheapest     => "Buying the cheapest that's allowed."
}

pub fn saved(name: Str) -> Text { "Saved {name}." }
pub fn removed(name: Str) -> Text { "Removed {name}. Press u to undo." }

pub fn in_use(flower: Str, recipe: Str) -> Text {
  "{flower} can't be removed, since it's in {recipe}."
}

pub fn copied(name: Str) -> Text { "Added another {name}." }
pub fn moved(name: Str, row: Size) -> Text { "{name} is now number {row + 1}." }

pub fn bought(flower: Flower, count: Int) -> Text {
  "Bought {bunches(count)} of {flower.name} at {amount(flower.price)}."
}

pub fn took_back(flower: Flower, count: Int) -> Text {
  "Took back {bunches(count)} of {flower.name}."
}

pub fn none_bought(flower: Flower) -> Text { "No {flower.name} has been bought." }
pub fn too_many_bought() -> Text { "The sheet only holds {bunches(max_bunches)} of a flower." }
pub fn not_listed(flower: Flower) -> Text { "{flower.name} isn't on the list." }
pub fn sold_out(flower: Flower) -> Text { "{flower.name} is sold out." }
pub fn on_sale_again(flower: Flower) -> Text { "{flower.name} is on sale again." }

pub fn stall_counted(flower: Flower, left: Bunches?) -> Text {
  what = if left is some(count) { bunches(count) } else { "plenty" }
  "The market has {what} of {flower.name} left."
}

pub fn priced(flower: Flower) -> Text {
  done = "{flower.name} is {amount(flower.price)} a bunch."
  if flower.bought() == 0 { done } else { "{done} What's already bought keeps its price." }
}

pub fn thrown_out(flower: Flower) -> Text { "{flower.thrown_out} {flower.name} thrown out today." }

// Why a bunch can't be taken back. A form says the same if the cooler can't be lowered.
pub fn below_thrown_out(flower: Flower) -> Text {
  "That's fewer {flower.name} than the {flower.thrown_out} thrown out. Lower those first, with x."
}

pub fn cooler_counted(before: Flower, after: Flower) -> Text {
  with_stems_explained("The cooler has {after.cooler} {after.name}.", before, after)
}

pub fn flower_saved(before: Flower, after: Flower) -> Text {
  with_stems_explained(saved(after.name), before, after)
}

// After a new size of bunch or a recount, the stems in hand may not be what she expects.
fn with_stems_explained(done: Str, before: Flower, after: Flower) -> Text {
  var sentences: List<Text> = [done]
  if after.bunch_size != before.bunch_size and bought_at_other_sizes(after) is some(text) {
    sentences.push(text)
  }

  if after.cooler != before.cooler and after.thrown_out > 0 {
    sentences.push("With {after.thrown_out} thrown out, that leaves {after.in_hand()} in hand.")
  }

  sentences.join(" ")
}

fn bought_at_other_sizes(flower: Flower) -> Text? {
  others = flower.purchases.filter(purchase => purchase.bunch_size != flower.bunch_size)
  count = others.sum(purchase => Int(purchase.bunches))
  if count == 0 { return none }

  stems = others.sum(purchase => purchase.bunches * purchase.bunch_size).with_noun("stem", "stems")
  (verb, them) = if count == 1 { ("counts", "it") } else { ("count", "them") }
  "The {bunches(count)} already bought still {verb} as {stems}. To correct that, take {them} back and buy {them} again."
}

// What a change to the sheet did to the plan. Rows are only compared if they're still the same
// rows.
pub fn changes(before: Sheet, old_plan: Plan, after: Sheet, new_plan: Plan) -> List<Text> {
  var lost = List<Text>(), gained = List<Text>(), resized = List<Text>(), relisted = List<Text>()
  if before.orders == after.orders {
    for index, order in after.orders {
      (from, to) = (old_plan.after_list.pieces(index), new_plan.after_list.pieces(index))
      if from == to { continue }
      if to == 0 {
        lost.push(order.name)
      } else if from == 0 {
        gained.push(order.name + count_of(order, to))
      } else {
        resized.push("{order.name} {from}→{to}")
      }
    }
  }

  if before.flowers.size == after.flowers.size {
    for index, flower in after.flowers {
      (from, to) = (old_plan.after_list.bunches[index], new_plan.after_list.bunches[index])
      if from != to { relisted.push("{flower.name} {from}→{to}") }
    }
  }

  kinds = [("Now short", lost), ("Now possible", gained), ("Pieces", resized), ("To buy", relisted)]
  kinds
    .filter(((_, items)) => not items.is_empty())
    .map(((opening, items)) => "{opening}: {items.join("; ")}.")
}
