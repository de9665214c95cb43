// All that follows from a sheet: what to buy, what can be made, and what it earns.
import ./allocation {
  Allocation, Outcome, is_possible, makes_the_most, stems_given, stems_used, takes_turns,
}
import ./costs { Costs, is_fair }
import ./flower {
  Flower, Stems, bunches_in, cents_after, max_bunches, max_stems, stems_after, stems_in,
}
import ./held_list { is_bought_from, loses_just_those }
import ./money { Cents, Money }
import ./needs { Arrangement, Need, times }
import ./sheet { Recipe, Sheet }
import ./shopping { Lists }
import ./warnings { Verdicts }

part plan_rules

// How the day turns out if she buys so many more bunches of each flower, and then stops.
pub data Outlook {
  bunches: List<Size>,
  stock: List<Size>,
  orders: Allocation,
  shop: Allocation,
  costs: Costs,
}

pub data Plan {
  bench: Outlook,  // With the stems in hand.
  after_list: Outlook,
  whole_market: Allocation,  // If she bought everything on sale.
  saving: Money,             // How much less the cheapest list costs than the first-choice one.

  // What the sheet has to note, for this list to be held.
  purchases_before_list: List<Size>,
}

// An order is `outranked` if it gets more pieces now than once the list is bought, when a higher
// one will take their stems.
pub type Status = ready | to_buy | outranked | short

pub fn Plan.new(sheet: Sheet) -> Plan {
  // The list never asks for more than is on sale.
  claim every index in 0..sheet.flowers.size {
    result.after_list.bunches[index] <= sheet.flowers[index].on_sale()
  }

  // It completes the same pieces as buying the whole market would.
  claim every index in 0..sheet.orders.size {
    result.after_list.orders.outcomes[index].count == result.whole_market.outcomes[index].count
  }

  // So no piece is given up that more buying could have made, along with the higher orders'.
  claim makes_the_most(
    sheet.flowers.map(flower => flower.stems_with(flower.on_sale())),
    ordered(sheet.orders),
    result.after_list.orders.outcomes,
  )

  // On the first-choice list, more buying couldn't get a line more of what it asked for, either.
  claim if sheet.buying is :first_choice {
    takes_turns(
      sheet.flowers.map(flower => flower.stems_with(flower.on_sale())),
      ordered(sheet.orders),
      result.after_list.orders.outcomes,
    )
  }

  // Both outlooks keep all the rules.
  claim follows_from(sheet, result)

  // If she has been following a list, this is what's left of it.
  claim has_the_held_list(sheet, result)

  whole_market = buy_everything(sheet)
  (lists, purchases_before_list) = lists_for(sheet, whole_market)
  bunches = lists.chosen(sheet.buying)
  after_list = outlook(sheet, bunches)
  for index, flower in sheet.flowers {
    if bunches[index] > flower.on_sale() { panic("the list has bunches that aren't on sale") }
  }

  for index, outcome in whole_market.outcomes {
    if outcome.count != after_list.orders.outcomes[index].count {
      panic("the list doesn't complete the pieces that the market could")
    }
  }

  (market, orders) = (shopping.stock_with_all_on_sale(sheet.flowers), as_orders(sheet.orders))
  if sheet.buying is :first_choice
      and not allocation.is_in_turn(market, orders, after_list.orders.outcomes) {
    panic("the list leaves out a first choice that the market has")
  }

  Plan {
    bench: outlook(sheet, List.filled(sheet.flowers.size, Size(0))),
    after_list,
    whole_market,
    saving: shopping.cost(sheet.flowers, lists.first_choice)
      - shopping.cost(sheet.flowers, lists.cheapest),
    purchases_before_list,
  }
}

fn buy_everything(sheet: Sheet) -> Allocation {
  allocation.allocate(shopping.stock_with_all_on_sale(sheet.flowers), as_orders(sheet.orders))
}

fn lists_for(sheet: Sheet, whole_market: Allocation) -> (Lists, List<Size>) {
  held_list.lists(sheet, filled_needs(sheet.orders, whole_market))
}

fn outlook(sheet: Sheet, bunches: [Size]) -> Outlook {
  require bunches.size == sheet.flowers.size

  claim result.bunches == bunches and result.orders.outcomes.size == sheet.orders.size
  claim keeps_the_rules(sheet, result)
  claim makes_bouquets(sheet, result)
  claim counts_the_stems(sheet, result)
  claim charges_every_cent(sheet, result)

  stock = shopping.stock_with(sheet.flowers, bunches)
  orders = allocation.allocate(stock, as_orders(sheet.orders))
  spent = List.filled_by(sheet.flowers.size, index => {
    sheet.flowers[index].spent() + sheet.flowers[index].price * bunches[index]
  })

  Outlook {
    bunches,
    stock,
    shop: allocation.allocate(orders.leftover, as_bouquets(sheet.bouquets)),
    costs: costs.charge(orders, spent),
    orders,
  }
}

fn as_orders(recipes: [Recipe]) -> List<Arrangement> {
  claim result == ordered(recipes)

  recipes.map(order => Arrangement {
    needs: order.needs,
    fewest: order.fewest else order.pieces,
    most: order.pieces,
  })
}

fn as_bouquets(recipes: [Recipe]) -> List<Arrangement> {
  claim result == unlimited(recipes)

  recipes.map(bouquet => Arrangement { needs: bouquet.needs, most: none })
}

fn filled_needs(orders: [Recipe], shared_out: Allocation) -> List<Need> {
  var all = List<Need>()
  for index, order in orders {
    all.extend(times(order.needs, shared_out.outcomes[index].count))
  }

  all
}

pub fn Outlook.pieces(self, order: Size) -> Size { @orders.outcomes[order].count }
pub fn Outlook.makes(self, order: Size) -> Bool { @pieces(order) > 0 }

pub fn Outlook.sells_for(self, sheet: Sheet, order: Size) -> Money {
  claim result.units == sheet.orders[order].price.units * @orders.outcomes[order].count

  sheet.orders[order].price * @pieces(order)
}

// What an order's pieces sell for less the cost of their stems, or none if none is made.
pub fn Outlook.earnings(self, sheet: Sheet, order: Size) -> Money? {
  claim (result is not none) == (@orders.outcomes[order].count > 0)
  claim if result is some(earned) {
    earned.units + @costs.arrangements[order].units
      == sheet.orders[order].price.units * @orders.outcomes[order].count
  }

  if @makes(order) { @sells_for(sheet, order) - @costs.arrangements[order] } else { none }
}

pub fn Outlook.spent(self) -> Money {
  claim result.units == @costs.arrangements.sum(cost => cost.units) + @costs.leftover.units

  @costs.arrangements.sum() + @costs.leftover
}

pub fn Outlook.order_takings(self, sheet: Sheet) -> Money {
  require @orders.outcomes.size == sheet.orders.size

  claim result.units == range_list(0, sheet.orders.size).sum(index => {
    sheet.orders[index].price.units * @orders.outcomes[index].count
  })

  var total: Money = 0
  for order in 0..sheet.orders.size { total += @sells_for(sheet, order) }
  total
}

// Each stem can be a bouquet at the highest price, so this can be far more than the other totals.
pub fn Outlook.shop_takings(self, sheet: Sheet) -> Cents {
  require @shop.outcomes.size == sheet.bouquets.size

  claim result == range_list(0, sheet.bouquets.size).sum(index => {
    sheet.bouquets[index].price.units * @shop.outcomes[index].count
  })

  var total: Cents = 0
  for index, bouquet in sheet.bouquets {
    total += Cents(bouquet.price.units) * @shop.outcomes[index].count
  }

  total
}

pub fn Plan.status(self, order: Size) -> Status {
  (now, later) = (@bench.pieces(order), @after_list.pieces(order))
  if later > now { return :to_buy }
  if later < now { return :outranked }
  if later > 0 { :ready } else { :short }
}

// Whether each order and each batch of shop bouquets can be made as the bench list says, before the
// list is bought.
pub fn Plan.verdicts(self, sheet: Sheet) -> Verdicts {
  claim result.orders.size == @bench.orders.outcomes.size
  claim result.bouquets.size == @bench.shop.outcomes.size
  claim every index, outcome in @bench.orders.outcomes {
    if result.orders[index].is_cleared() { outcome.count > 0 }
  }

  // An order with no warning uses only stems that it would still get once the list is bought.
  claim every index, now in @bench.orders.outcomes {
    if result.orders[index].is_cleared() {
      every flower in 0..@after_list.orders.leftover.size {
        stems_given(now, flower) <= stems_given(@after_list.orders.outcomes[index], flower)
      }
    }
  }

  warnings.judge(
    as_orders(sheet.orders),
    now: @bench.orders.outcomes,
    later: @after_list.orders.outcomes,
    batches: @bench.shop.outcomes,
    leftover: @after_list.orders.leftover,
  )
}

// For each flower, the leftovers and the stems of whatever has a warning.
fn Outlook.unused_stems(self, verdicts: Verdicts) -> List<Int> {
  require verdicts.orders.size == @orders.outcomes.size
  require verdicts.bouquets.size == @shop.outcomes.size

  claim result.size == @shop.leftover.size
  claim every flower, stems in result {
    stems >= 0
      and stems + stems_cleared(self, verdicts, flower)
        == stems_used(@orders.outcomes, flower)
          + stems_used(@shop.outcomes, flower)
          + @shop.leftover[flower]
  }

  List.filled_by(@shop.leftover.size, flower => {
    @shop.leftover[flower]
      + warnings.stems_warned(@orders.outcomes, verdicts.orders, flower)
      + warnings.stems_warned(@shop.outcomes, verdicts.bouquets, flower)
  })
}

pub data CoolerFull { flower: Text }

// The sheet after she has made all that has no warning on the bench list. Prices stay, as
// tomorrow's guesses.
pub fn Plan.next_day(self, take sheet: Sheet) -> Sheet {
  proved require follows_from(sheet, self)

  spec today = old sheet
  claim fails == any index in 0..today.flowers.size {
    stems_not_cleared(today, @bench, @verdicts(today), index) > max_stems
  }

  // Every good stem that isn't in something cleared goes in the cooler, and nothing of today's
  // buying stays.
  claim if succeeds {
    result.flowers.size == today.flowers.size and every index, flower in result.flowers {
      starts_afresh(
        flower,
        today.flowers[index],
        stems_not_cleared(today, @bench, @verdicts(today), index),
      )
    }
  }

  // The pieces that weren't made stay, in the same order.
  claim if succeeds {
    result.orders == unfinished(today.orders, @bench, @verdicts(today), 0)
      and result.bouquets == today.bouquets
      and result.buying == today.buying
  }

  // No piece is lost or repeated.
  claim if succeeds {
    result.orders.sum(order => order.pieces) + pieces_cleared(@bench, @verdicts(today), 0)
      == today.orders.sum(order => order.pieces)
  }

  verdicts = @verdicts(sheet)
  unused = @bench.unused_stems(verdicts)
  for index, stems in unused {
    invariant every done in 0..index {
      starts_afresh(sheet.flowers[done], today.flowers[done], unused[done])
    }

    invariant every later in index..unused.size { sheet.flowers[later] == today.flowers[later] }

    cooler = Stems.of(stems) else fail CoolerFull { flower: sheet.flowers[index].name }
    sheet.change_flower(index, flower => {
      flower = Flower {
        name: flower.name,
        bunch_size: flower.bunch_size,
        price: flower.price,
        cooler,
        thrown_out: 0,
      }
    })
  }

  for order in reverse 0..sheet.orders.size {
    invariant sheet.orders
      == today.orders[..order] + unfinished(today.orders, @bench, verdicts, order)
    invariant sheet.orders.sum(recipe => recipe.pieces) + pieces_cleared(@bench, verdicts, order)
      == today.orders.sum(recipe => recipe.pieces)

    if not verdicts.orders[order].is_cleared() { continue }
    recipe = sheet.remove_recipe(:order, order)
    remaining = recipe.pieces - @bench.pieces(order)
    if remaining > 0 {
      // allow(slow-guard): a recipe has only a few needs to check.
      sheet.insert_recipe(:order, order, Recipe { ..recipe, pieces: remaining, fewest: 1 })
    }
  }

  sheet
}
