// Keeps the shopping list as it is while she follows it.
//
// A new search after each purchase could settle on another list. So the sheet notes how many
// purchases of each flower she had made when the list was worked out. The search is run again from
// there, which gives the same list, and what she has bought since is ticked off. The list itself
// isn't saved, so no edit of the file can make it out of date.
import ./flower { Flower, bunches_in, had_enough, stems_after }
import ./needs { Need }
import ./sheet { Buying, Sheet }
import ./shopping { Lists }

// Returns the list that she's following and the one that she'd get by switching, along with how
// many purchases of each flower came before hers. If she has left it, it starts again from here.
pub fn lists(sheet: Sheet, needs: [Need]) -> (Lists, List<Size>) {
  flowers = sheet.flowers
  if sheet.purchases_before_list is some(counts) and rewound(flowers, counts) is some(start) {
    if tick_off(search(start, needs, sheet.buying), start, flowers) is some(rest) {
      held = match sheet.buying {
        :first_choice => Lists { first_choice: rest, cheapest: search(flowers, needs, :cheapest) }
        :cheapest => Lists { first_choice: search(flowers, needs, :first_choice), cheapest: rest }
      }

      return (held, purchase_counts(start))
    }
  }

  (shopping.lists(flowers, needs), purchase_counts(flowers))
}

// The flowers after so many purchases of each, or none if a file has counts that don't fit them.
fn rewound(flowers: [Flower], counts: [Size]) -> List<Flower>? {
  claim (result is not none)
    == (counts.size == flowers.size
      and every index, flower in flowers { had_enough(flower, counts[index]) })

  claim if result is some(start) {
    start.size == flowers.size and every index, flower in flowers {
      start[index] == Flower { ..flower, purchases: flower.purchases.first_items(counts[index]) }
    }
  }

  if counts.size != flowers.size { return none }

  var start = List<Flower>()
  for index, flower in flowers { start.push(try flower.after_purchases(counts[index])) }
  start
}

// Whether all that has changed, of what the list depends on, is that some of it has been bought.
pub fn is_followed(list: [Size], before: Sheet, after: Sheet) -> Bool {
  after.orders == before.orders
    and after.buying == before.buying
    and tick_off(list, before.flowers, after.flowers) is not none
}

// What's left of a list, or none if the flowers have changed in any way but by buying from it.
fn tick_off(list: [Size], before: [Flower], after: [Flower]) -> List<Size>? {
  require list.size == before.size

  claim (result is not none) == is_bought_from(list, before, after)
  claim if result is some(rest) { loses_just_those(list, before, after, rest) }

  if after.size != before.size { return none }

  var rest = List<Size>()
  for index, earlier in before {
    later = after[index]
    if later.after_purchases(earlier.purchases.size) != earlier { return none }
    more = later.bought() - earlier.bought()
    if more > list[index] or later.in_hand() != earlier.stems_with(more) { return none }
    rest.push(list[index] - more)
  }

  rest
}

fn search(flowers: [Flower], needs: [Need], buying: Buying) -> List<Size> {
  match buying {
    :first_choice => shopping.first_choice_list(flowers, needs)
    :cheapest => shopping.lists(flowers, needs).cheapest
  }
}

fn purchase_counts(flowers: [Flower]) -> List<Size> {
  flowers.map(flower => Size(flower.purchases.size))
}

// Whether each flower only has new purchases, in today's bunches and of no more than are listed.
pub spec fn is_bought_from(list: [Size], before: [Flower], after: [Flower]) -> Bool {
  list.size == before.size
    and after.size == before.size
    and every index, earlier in before { only_buys(earlier, after[index], list[index]) }
}

spec fn only_buys(earlier: Flower, later: Flower, listed: Int) -> Bool {
  earlier.purchases.size <= later.purchases.size
    and later.purchases[..earlier.purchases.size] == earlier.purchases
    // Without these, the next line's flower might have more thrown out than it has.
    and later.cooler == earlier.cooler
    and later.thrown_out == earlier.thrown_out
    and Flower { ..later, purchases: earlier.purchases } == earlier
    and bought_between(earlier, later) <= listed
    and stems_after(later, 0) == stems_after(earlier, bought_between(earlier, later))
}

pub spec fn loses_just_those(
  list: [Size],
  before: [Flower],
  after: [Flower],
  rest: [Size],
) -> Bool {
  rest.size == list.size and every index, listed in list {
    rest[index] == listed - bought_between(before[index], after[index])
  }
}

spec fn bought_between(earlier: Flower, later: Flower) -> Int {
  bunches_in(later.purchases) - bunches_in(earlier.purchases)
}

// What she buys only moves from the stall to her hands.
pub proof fn buying_keeps_the_total(earlier: Flower, later: Flower, listed: Int) {
  require only_buys(earlier, later, listed), listed <= earlier.on_sale()

  claim stems_after(later, later.on_sale()) == stems_after(earlier, earlier.on_sale())
}

// With the counts that came with a list, the search starts from the same flowers as it did then.
pub proof fn the_list_is_held(sheet: Sheet, later: Sheet, needs: [Need]) {
  require later.buying == sheet.buying

  claim if lists(sheet, needs) returns (had, counts)
      and lists(later, needs) returns (has, _)
      and later.purchases_before_list == counts
      and is_bought_from(had.chosen(sheet.buying), sheet.flowers, later.flowers) {
    loses_just_those(
      had.chosen(sheet.buying),
      sheet.flowers,
      later.flowers,
      has.chosen(sheet.buying),
    )
  }

  // The first search started from an earlier list's flowers if that was held, or else from today's.
  if lists(sheet, needs) returns (had, counts)
      and lists(later, needs) returns _
      and later.purchases_before_list == counts
      and is_bought_from(had.chosen(sheet.buying), sheet.flowers, later.flowers) {
    start = rewound(later.flowers, counts) else return
    if sheet.purchases_before_list is some(first_counts)
        and rewound(sheet.flowers, first_counts) is some(first)
        and tick_off(search(first, needs, sheet.buying), first, sheet.flowers) is not none {
      prove start == first
    } else {
      prove start == sheet.flowers
    }
  }
}
