// What the plan's claims mean. Nothing here is run.
part of plan

// The bench only has the stems in hand, and the other outlook has those on the list too.
pub spec fn follows_from(sheet: Sheet, plan: Plan) -> Bool {
  is_right(sheet, plan.bench)
    and is_right(sheet, plan.after_list)
    and every index, flower in sheet.flowers {
      plan.bench.bunches[index] == 0
        and bunches_in(flower.purchases) + plan.after_list.bunches[index] <= max_bunches
    }
}

spec fn is_right(sheet: Sheet, day: Outlook) -> Bool {
  counts_the_stems(sheet, day)
    and keeps_the_rules(sheet, day)
    and makes_bouquets(sheet, day)
    and charges_every_cent(sheet, day)
}

// The stock is the cooler, the purchases so far, and the bunches that the outlook goes on to buy,
// less what's thrown out.
spec fn counts_the_stems(sheet: Sheet, day: Outlook) -> Bool {
  day.bunches.size == sheet.flowers.size
    and day.stock.size == sheet.flowers.size
    and every index, flower in sheet.flowers {
      day.stock[index] == stems_after(flower, day.bunches[index])
    }
}

pub spec fn ordered(orders: [Recipe]) -> [Arrangement] {
  orders.map(order => Arrangement {
    needs: order.needs,
    fewest: order.fewest else order.pieces,
    most: order.pieces,
  })
}

// The shop can sell any number of a bouquet.
spec fn unlimited(bouquets: [Recipe]) -> [Arrangement] {
  bouquets.map(bouquet => Arrangement { needs: bouquet.needs, fewest: 1, most: none })
}

spec fn keeps_the_rules(sheet: Sheet, day: Outlook) -> Bool {
  orders = ordered(sheet.orders)
  day.stock.size == sheet.flowers.size
    and day.shop.leftover.size == sheet.flowers.size
    // The orders that are made have the stems that the sheet says.
    and is_possible(day.stock, orders, day.orders.outcomes)
    // Every stem is in one order, is in one batch of shop bouquets, or is left over.
    and every flower, stems in day.stock {
      stems
        == stems_used(day.orders.outcomes, flower)
          + stems_used(day.shop.outcomes, flower)
          + day.shop.leftover[flower]
    }
    // Each gets none, or from its fewest up to all, and only a higher order keeps it from more.
    and makes_the_most(day.stock, orders, day.orders.outcomes)
    // No order has a substitute so that a lower one can have the flower that it asked for.
    and takes_turns(day.stock, orders, day.orders.outcomes)
}

spec fn makes_bouquets(sheet: Sheet, day: Outlook) -> Bool {
  (spare, kinds) = (day.orders.leftover, unlimited(sheet.bouquets))
  spare.size == day.stock.size
    // They're made from just what the orders leave.
    and every flower, stems in day.stock {
      spare[flower] == stems - stems_used(day.orders.outcomes, flower)
    }
    // Each batch is its count times its recipe, from the flowers that the recipe allows.
    and is_possible(spare, kinds, day.shop.outcomes)
    and makes_the_most(spare, kinds, day.shop.outcomes)
    and takes_turns(spare, kinds, day.shop.outcomes)
}

spec fn charges_every_cent(sheet: Sheet, day: Outlook) -> Bool {
  require day.bunches.size == sheet.flowers.size

  cents = range_list(0, sheet.flowers.size)
    .map(index => cents_after(sheet.flowers[index], day.bunches[index]))
  day.costs.arrangements.size == day.orders.outcomes.size
    // The purchases and the outlook's bunches are all charged, to the orders or to the leftovers.
    and day.costs.arrangements.sum(cost => cost.units) + day.costs.leftover.units == cents.sum()
    and every index, outcome in day.orders.outcomes {
      is_fair(day.costs.arrangements[index], outcome, day.orders, cents)
        // No order is paid to take its stems, and none pays for stems that it doesn't get.
        and day.costs.arrangements[index] >= 0
        and (outcome.count > 0 or day.costs.arrangements[index] == 0)
    }
}

spec fn starts_afresh(flower: Flower, yesterday: Flower, leftover: Int) -> Bool {
  flower.cooler == leftover
    and flower.purchases.size == 0
    and flower.thrown_out == 0
    and flower.supply is none
    and not flower.is_sold_out
    and flower.name == yesterday.name
    and flower.bunch_size == yesterday.bunch_size
    and flower.price == yesterday.price
}

// The stems of a flower that are in hand, less those in what is cleared at the bench.
pub spec fn stems_not_cleared(
  sheet: Sheet,
  bench: Outlook,
  verdicts: Verdicts,
  flower: Int,
) -> Int {
  stems_after(sheet.flowers[flower], 0) - stems_cleared(bench, verdicts, flower)
}

spec fn stems_cleared(bench: Outlook, verdicts: Verdicts, flower: Int) -> Int {
  warnings.stems_cleared(bench.orders.outcomes, verdicts.orders, flower)
    + warnings.stems_cleared(bench.shop.outcomes, verdicts.bouquets, flower)
}

// What remains of the orders from this one on. One that isn't cleared stays as it is.
pub spec fn unfinished(
  orders: [Recipe],
  bench: Outlook,
  verdicts: Verdicts,
  from: Int,
) -> [Recipe] {
  require 0 <= from, orders.size == verdicts.orders.size, orders.size == bench.orders.outcomes.size
  decreases orders.size - from

  if from >= orders.size { return [] }
  (order, count) = (orders[from], bench.orders.outcomes[from].count)
  rest = unfinished(orders, bench, verdicts, from + 1)
  if not verdicts.orders[from].is_cleared() { return [order] + rest }
  if count >= order.pieces { return rest }
  [Recipe { ..order, pieces: order.pieces - count, fewest: 1 }] + rest
}

// The pieces that are cleared at the bench, of the orders from this one on.
spec fn pieces_cleared(bench: Outlook, verdicts: Verdicts, from: Int) -> Int {
  require 0 <= from, verdicts.orders.size == bench.orders.outcomes.size
  decreases verdicts.orders.size - from

  if from >= verdicts.orders.size { return 0 }
  count = if verdicts.orders[from].is_cleared() { bench.orders.outcomes[from].count } else { 0 }
  count + pieces_cleared(bench, verdicts, from + 1)
}

// However the good stems are counted, there are always enough that nothing uses to be those that
// were thrown out: on the bench, once the list is bought, and when the next day starts.
pub proof fn thrown_out_stems_go_nowhere(sheet: Sheet, plan: Plan, index: Size) {
  require follows_from(sheet, plan), index < sheet.flowers.size

  spec flower = sheet.flowers[index]
  spec had = flower.cooler + stems_in(flower.purchases)
  claim stems_arranged(plan.bench, index) + flower.thrown_out <= had
  claim stems_arranged(plan.after_list, index) + flower.thrown_out
    <= had + plan.after_list.bunches[index] * flower.bunch_size
  claim if plan.next_day(sheet) returns tomorrow {
    tomorrow.flowers[index].cooler
        + stems_cleared(plan.bench, plan.verdicts(sheet), index)
        + flower.thrown_out
      == had
  }
}

spec fn stems_arranged(day: Outlook, flower: Int) -> Int {
  stems_used(day.orders.outcomes, flower) + stems_used(day.shop.outcomes, flower)
}

// Once she has the stems that the list would give her, the bench makes just the pieces that it
// promised. `Flower.set_bought` claims that buying the listed bunches gives her those stems.
pub proof fn the_list_keeps_its_promise(sheet: Sheet, later: Sheet) {
  require later.orders == sheet.orders, later.flowers.size == sheet.flowers.size

  claim if Plan(sheet) returns promised
      and Plan(later) returns kept
      and has_bought(sheet, promised.after_list.bunches, later) {
    fills_the_same(
      kept.bench.orders.outcomes, promised.after_list.orders.outcomes, sheet.orders.size,
    )
  }

  if Plan(sheet) returns promised
      and Plan(later) returns kept
      and has_bought(sheet, promised.after_list.bunches, later) {
    same_stock_fills_the_same(sheet, kept.bench, promised.after_list, sheet.orders.size)
  }
}

spec fn has_bought(sheet: Sheet, bunches: [Size], later: Sheet) -> Bool {
  every index, flower in sheet.flowers {
    stems_after(later.flowers[index], 0) == stems_after(flower, bunches[index])
  }
}

spec fn fills_the_same(one: [Outcome], other: [Outcome], count: Int) -> Bool {
  every index in 0..count { one[index].count == other[index].count }
}

// At the first order where they differed, one would improve on the other.
proof fn same_stock_fills_the_same(sheet: Sheet, one: Outlook, other: Outlook, count: Int) {
  require keeps_the_rules(sheet, one), keeps_the_rules(sheet, other), one.stock == other.stock
  require 0 <= count <= sheet.orders.size
  claim fills_the_same(one.orders.outcomes, other.orders.outcomes, count)

  if count > 0 { same_stock_fills_the_same(sheet, one, other, count - 1) }
}

// Buying from the list takes just those bunches off it, once the sheet has the plan's note.
pub proof fn buying_only_ticks_off(sheet: Sheet, had: Plan, later: Sheet, has: Plan) {
  require has_the_held_list(sheet, had), has_the_held_list(later, has)
  require later.orders == sheet.orders, later.buying == sheet.buying
  require later.purchases_before_list == had.purchases_before_list
  require is_bought_from(had.after_list.bunches, sheet.flowers, later.flowers)

  claim loses_just_those(
    had.after_list.bunches, sheet.flowers, later.flowers, has.after_list.bunches,
  )

  // The market and her stems add up as before, so the same pieces can be made.
  prove every index, flower in sheet.flowers {
    stems_after(later.flowers[index], later.flowers[index].on_sale())
      == stems_after(flower, flower.on_sale())
  } by {
    held_list.buying_keeps_the_total(flower, later.flowers[index], had.after_list.bunches[index])
  }

  prove shopping.stock_with_all_on_sale(later.flowers)
    == shopping.stock_with_all_on_sale(sheet.flowers)

  held_list.the_list_is_held(sheet, later, filled_needs(sheet.orders, had.whole_market))
}

// Where a plan's list comes from, so that the lists of two plans can be compared.
pub spec fn has_the_held_list(sheet: Sheet, plan: Plan) -> Bool {
  list = plan.after_list.bunches
  buy_everything(sheet) returns _
    and plan.whole_market == buy_everything(sheet)
    and lists_for(sheet, plan.whole_market) returns _
    and list == lists_for(sheet, plan.whole_market).0.chosen(sheet.buying)
    and plan.purchases_before_list == lists_for(sheet, plan.whole_market).1
    and list.size == sheet.flowers.size
    and every index, flower in sheet.flowers { list[index] <= flower.on_sale() }
}
