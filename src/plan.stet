// All that follows from a sheet: what to buy, what can be made, and what it earns.
import ./allocation { Allocation, Outcome, improves, is_possible, stems_used, takes_turns }
import ./bouquets { Bouquets, follows_recipes, lines_take_turns, makes_the_most }
import ./costs { Costs, is_fair }
import ./flower { Flower, Stems, bunches_in, cents_after, max_bunches, max_stems, stems_after }
import ./head_start
import ./held_list { is_bought_from, loses_just_those }
import ./money { Cents, Money }
import ./needs { Need }
import ./sheet { Recipe, Sheet }
import ./shopping { Lists }

part plan_rules

// How the day turns out if she buys so many more bunches of each flower, and then stops.
pub data Outlook {
  bunches: List<Size>,
  stock: List<Size>,
  orders: Allocation,
  shop: Bouquets,
  costs: Costs,
}

pub data Plan {
  bench: Outlook,  // With the stems in hand.
  after_list: Outlook,
  whole_market: Allocation,  // If she bought everything on sale.
  saving: Money,             // How much less the cheapest list costs than the first-choice one.

  // What the sheet has to note, for this list to be held.
  purchases_before_list: List<Size>,
}

// An order is `outranked` if it could be made now, but a higher one will take its stems once the
// list is bought.
pub type Status = ready | to_buy | outranked | short

pub fn Plan.new(sheet: Sheet) -> Plan {
  // The list never asks for more than is on sale.
  claim every index in 0..sheet.flowers.size {
    result.after_list.bunches[index] <= sheet.flowers[index].on_sale()
  }

  // It completes the same orders as buying the whole market would.
  claim every index in 0..sheet.orders.size {
    (result.after_list.orders.outcomes[index] is :filled(_))
      == (result.whole_market.outcomes[index] is :filled(_))
  }

  // So no order is given up that more buying could have made, along with the higher ones.
  claim every index, outcome in result.after_list.orders.outcomes {
    if outcome is :short(_) {
      every rival: List<Outcome> {
        if is_possible(
          sheet.flowers.map(flower => flower.stems_with(flower.on_sale())),
          sheet.orders.map(order => order.needs),
          rival,
        ) {
          not improves(rival, result.after_list.orders.outcomes, index)
        }
      }
    }
  }

  // On the first-choice list, more buying couldn't get a line more of what it asked for, either.
  claim if sheet.buying is :first_choice {
    takes_turns(
      sheet.flowers.map(flower => flower.stems_with(flower.on_sale())),
      sheet.orders.map(order => order.needs),
      result.after_list.orders.outcomes,
    )
  }

  // Both outlooks keep all the rules.
  claim follows_from(sheet, result)

  // If she has been following a list, this is what's left of it.
  claim has_the_held_list(sheet, result)

  whole_market = buy_everything(sheet)
  (lists, purchases_before_list) = lists_for(sheet, whole_market)
  bunches = lists.chosen(sheet.buying)
  after_list = outlook(sheet, bunches)
  for index, flower in sheet.flowers {
    if bunches[index] > flower.on_sale() { panic("the list has bunches that aren't on sale") }
  }

  for index, outcome in whole_market.outcomes {
    is_same = (outcome is :filled(_)) == (after_list.orders.outcomes[index] is :filled(_))
    if not is_same {
      panic("the list doesn't complete the orders that the market could")
    }
  }

  (market, orders) = (shopping.stock_with_all_on_sale(sheet.flowers), needs_of(sheet.orders))
  if sheet.buying is :first_choice
      and not allocation.is_in_turn(market, orders, after_list.orders.outcomes) {
    panic("the list leaves out a first choice that the market has")
  }

  Plan {
    bench: outlook(sheet, List.filled(sheet.flowers.size, Size(0))),
    after_list,
    whole_market,
    saving: shopping.cost(sheet.flowers, lists.first_choice)
      - shopping.cost(sheet.flowers, lists.cheapest),
    purchases_before_list,
  }
}

fn buy_everything(sheet: Sheet) -> Allocation {
  allocation.allocate(shopping.stock_with_all_on_sale(sheet.flowers), needs_of(sheet.orders))
}

fn lists_for(sheet: Sheet, whole_market: Allocation) -> (Lists, List<Size>) {
  held_list.lists(sheet, filled_needs(sheet.orders, whole_market))
}

fn outlook(sheet: Sheet, bunches: [Size]) -> Outlook {
  require bunches.size == sheet.flowers.size

  claim result.bunches == bunches and result.orders.outcomes.size == sheet.orders.size
  claim keeps_the_rules(sheet, result)
  claim makes_bouquets(sheet, result)
  claim counts_the_stems(sheet, result)
  claim charges_every_cent(sheet, result)

  stock = shopping.stock_with(sheet.flowers, bunches)
  orders = allocation.allocate(stock, needs_of(sheet.orders))
  spent = List.filled_by(sheet.flowers.size, index => {
    sheet.flowers[index].spent() + sheet.flowers[index].price * bunches[index]
  })

  Outlook {
    bunches,
    stock,
    shop: bouquets.make(orders.leftover, needs_of(sheet.bouquets)),
    costs: costs.charge(orders, spent),
    orders,
  }
}

fn needs_of(recipes: [Recipe]) -> List<List<Need>> { recipes.map(recipe => recipe.needs) }

fn filled_needs(orders: [Recipe], shared_out: Allocation) -> List<Need> {
  var all = List<Need>()
  for index, order in orders {
    if shared_out.outcomes[index] is :filled(_) { all.extend(order.needs) }
  }

  all
}

pub fn Outlook.makes(self, order: Size) -> Bool { @orders.outcomes[order] is :filled(_) }

// An order's price less the cost of its stems, or none if it isn't made.
pub fn Outlook.earnings(self, sheet: Sheet, order: Size) -> Money? {
  claim (result is not none) == (@orders.outcomes[order] is :filled(_))
  claim if result is some(earned) {
    earned + @costs.arrangements[order] == sheet.orders[order].price
  }

  if @makes(order) { sheet.orders[order].price - @costs.arrangements[order] } else { none }
}

pub fn Outlook.spent(self) -> Money {
  claim result.units == @costs.arrangements.sum(cost => cost.units) + @costs.leftover.units

  @costs.arrangements.sum() + @costs.leftover
}

pub fn Outlook.order_takings(self, sheet: Sheet) -> Money {
  require @orders.outcomes.size == sheet.orders.size

  claim result.units == range_list(0, sheet.orders.size).sum(index => {
    if @orders.outcomes[index] is :filled(_) { sheet.orders[index].price.units } else { 0 }
  })

  var total: Money = 0
  for index, order in sheet.orders {
    if @makes(index) { total += order.price }
  }

  total
}

// Each stem can be a bouquet at the highest price, so this can be far more than the other totals.
pub fn Outlook.shop_takings(self, sheet: Sheet) -> Cents {
  require @shop.counts.size == sheet.bouquets.size

  claim result == range_list(0, sheet.bouquets.size)
    .sum(index => { sheet.bouquets[index].price.units * @shop.counts[index] })

  var total: Cents = 0
  for index, bouquet in sheet.bouquets { total += Cents(bouquet.price.units) * @shop.counts[index] }
  total
}

pub fn Plan.status(self, order: Size) -> Status {
  status(@bench.makes(order), @after_list.makes(order))
}

table status(is_made_now: Bool, is_made_after_list: Bool) -> Status {
  true  | true  => :ready
  false | true  => :to_buy
  true  | false => :outranked
  false | false => :short
}

// Whether each order and each batch of shop bouquets can be made as the bench list says, without
// taking stems that an order is to have once the list is bought.
pub data HeadStart { orders: List<Bool>, bouquets: List<Bool> }

pub fn Plan.head_start(self) -> HeadStart {
  claim result.orders.size == @bench.orders.outcomes.size
  claim result.bouquets.size == @bench.shop.batches.outcomes.size
  claim every index, outcome in @bench.orders.outcomes {
    if result.orders[index] { outcome is :filled(_) }
  }

  (orders, batches) = (@bench.orders.outcomes, @bench.shop.batches.outcomes)

  // Nothing is promised to a shop bouquet.
  promised = @after_list.orders.outcomes + List.filled(batches.size, Outcome.short([]))
  answers = head_start.may_go_ahead(orders + batches, promised, @after_list.orders.leftover)
  HeadStart { orders: copy answers[..orders.size], bouquets: copy answers[orders.size..] }
}

// How many orders, and how many batches of shop bouquets, have a warning on the bench list.
pub fn Plan.kept_back(self) -> (Size, Size) {
  made = @head_start()
  on_bench = @bench.orders.outcomes.count(outcome => outcome is :filled(_))
  (on_bench - made.orders.count(is_made => is_made), made.bouquets.count(is_made => not is_made))
}

// For each flower, the leftovers and the stems of whatever isn't made after all.
fn Outlook.unused_stems(self, made: HeadStart) -> List<Int> {
  require made.orders.size == @orders.outcomes.size
  require made.bouquets.size == @shop.batches.outcomes.size

  claim result.size == @shop.batches.leftover.size
  claim every flower, stems in result {
    stems >= 0
      and stems + stems_made_up(self, made, flower)
        == stems_used(@orders.outcomes, flower)
          + stems_used(@shop.batches.outcomes, flower)
          + @shop.batches.leftover[flower]
  }

  List.filled_by(@shop.batches.leftover.size, flower => {
    @shop.batches.leftover[flower]
      + head_start.stems_kept_back(@orders.outcomes, made.orders, flower)
      + head_start.stems_kept_back(@shop.batches.outcomes, made.bouquets, flower)
  })
}

pub data CoolerFull { flower: Text }

// The sheet after she has made all that has no warning on the bench list. Prices stay, as
// tomorrow's guesses.
pub fn Plan.next_day(self, take sheet: Sheet) -> Sheet {
  proved require follows_from(sheet, self)

  spec today = old sheet
  claim fails == any index in 0..today.flowers.size {
    stems_not_made_up(today, @bench, @head_start(), index) > max_stems
  }

  // Every stem that wasn't made up goes in the cooler, and nothing of today's buying stays.
  claim if succeeds {
    result.flowers.size == today.flowers.size and every index, flower in result.flowers {
      starts_afresh(
        flower,
        today.flowers[index],
        stems_not_made_up(today, @bench, @head_start(), index),
      )
    }
  }

  // The orders that weren't made stay, in the same order.
  claim if succeeds {
    result.orders == unfinished(today.orders, @head_start().orders, 0)
      and result.bouquets == today.bouquets
      and result.buying == today.buying
  }

  made = @head_start()
  unused = @bench.unused_stems(made)
  for index, stems in unused {
    invariant every done in 0..index {
      starts_afresh(sheet.flowers[done], today.flowers[done], unused[done])
    }

    invariant every later in index..unused.size { sheet.flowers[later] == today.flowers[later] }

    cooler = Stems.of(stems) else fail CoolerFull { flower: sheet.flowers[index].name }
    sheet.change_flower(index, flower => {
      flower = Flower {
        name: flower.name,
        bunch_size: flower.bunch_size,
        price: flower.price,
        cooler,
      }
    })
  }

  for order in reverse 0..sheet.orders.size {
    invariant sheet.orders == today.orders[..order] + unfinished(today.orders, made.orders, order)

    if made.orders[order] { _ = sheet.remove_recipe(:order, order) }
  }

  sheet
}
