// Turns the needs of the day's orders into a number of bunches to buy of each flower.
//
// Rounding to bunches makes the cheapest list a hard problem, since a dear stem in a small bunch
// can beat a cheap one in a large bunch. So this is a branch-and-bound search with a limit on its
// work. If that runs out, the best list so far is improved by trading bunches.
import ./flower { Flower }
import ./flows
import ./money { Money }
import ./needs { Need, Pool }
import ./sheet { Buying }
import ./trades

// The search runs after every key that changes the sheet, so it stops when it has done this much.
// That's counted, and not timed, so a sheet always gets the same list. With many flowers it would
// hardly ever finish, and the time is better spent on trades.
fn work_limit(flower_count: Size) -> Int {
  if flower_count <= 16 { 400_000 } else { 50_000 }
}

// `first_choice` only has substitutes for flowers that can't be had. `cheapest` has any that are
// allowed and save money, and never costs more.
pub data Lists { first_choice: List<Size>, cheapest: List<Size> }

pub fn Lists.chosen(self, buying: Buying) -> [Size] {
  match buying {
    :first_choice => @first_choice
    :cheapest => @cheapest
  }
}

// The needs have to be ones that the market can meet, in order of priority.
pub fn lists(flowers: [Flower], needs: [Need]) -> Lists {
  first_choice = first_choice_list(flowers, needs)
  Lists { first_choice, cheapest: improve(flowers, needs, first_choice) }
}

pub fn first_choice_list(flowers: [Flower], needs: [Need]) -> List<Size> {
  all_on_sale = flowers.map(flower => Size(flower.on_sale()))
  improve(flowers, pin_first_choices(flowers, needs), all_on_sale)
}

pub fn cost(flowers: [Flower], bunches: [Size]) -> Money {
  var total: Money = 0
  for index, flower in flowers { total += flower.price * bunches[index] }
  total
}

// The stems that she'd have after buying these bunches.
pub fn stock_with(flowers: [Flower], bunches: [Size]) -> List<Size> {
  List.filled_by(flowers.size, index => flowers[index].stems_with(bunches[index]))
}

pub fn stock_with_all_on_sale(flowers: [Flower]) -> List<Size> {
  flowers.map(flower => flower.stems_with(flower.on_sale()))
}

// Takes away the choice from every stem that could be the flower that was asked for.
fn pin_first_choices(flowers: [Flower], needs: [Need]) -> List<Need> {
  var pinned = List<Need>()
  for index, picks in flows.share(stock_with_all_on_sale(flowers), needs) {
    for pick in picks {
      is_first = pick.flower == needs[index].asked_for()
      choices: List<Size> = if is_first { [pick.flower] } else { needs[index].choices }
      pinned.push(Need { stems: pick.stems, choices })
    }
  }

  pinned
}

// Starts from a list that meets the needs, and returns one that does too and costs no more.
fn improve(flowers: [Flower], needs: [Need], start: [Size]) -> List<Size> {
  // Needs that allow the same flowers are one need, as far as buying goes.
  pooled = Pool(needs).needs
  var bunches = List.filled(flowers.size, Size(0))

  // Each group is searched by itself, or their choices would multiply.
  for group in flows.groups(flowers.size, pooled) {
    group_flowers = group.map(index => flowers[index])
    group_needs = pooled.filter(need => need.is_confined_to(group)).map(need => Need {
      ..need,
      choices: need.choices.map(
        index => group.find(index) else panic("it's confined to the group")
      ),
    })

    best = search(group_flowers, group_needs, group.map(index => start[index]))
    for place, index in group { bunches[index] = best[place] }
  }

  bunches
}

// The lists that have from `low` to `high` bunches of each flower.
type Branch { low: List<Size>, high: List<Size> }

fn search(flowers: [Flower], needs: [Need], take start: List<Size>) -> List<Size> {
  var by_stem_price = List.filled_by(flowers.size, index => Size(index))
  by_stem_price.sort_with((a, b) => {
    flowers[a].price * flowers[b].bunch_size < flowers[b].price * flowers[a].bunch_size
  })

  var best = without_spare_bunches(flowers, needs, start)
  var branches: List<Branch> = [
    Branch {
      low: List.filled(flowers.size, Size(0)),
      high: flowers.map(flower => Size(flower.on_sale())),
    },
  ]

  nodes = flowers.size + needs.size
  for _ in 0..work_limit(flowers.size).ceil_div(nodes * nodes) {
    branch = branches.pop() else break
    on_sale = by_stem_price.map(index => {
      (index, Size((branch.high[index] - branch.low[index]) * flowers[index].bunch_size))
    })

    stems = flows.stems_to_buy(stock_with(flowers, branch.low), on_sale, needs) else continue
    rounded = List.filled_by(flowers.size, index => {
      Size(branch.low[index] + stems[index].ceil_div(flowers[index].bunch_size))
    })

    waste = List.filled_by(flowers.size, index => rounding_cost(flowers[index], stems[index]))
    candidate = without_spare_bunches(flowers, needs, rounded)
    if cost(flowers, candidate) < cost(flowers, best) { best = candidate }

    // No list in this branch costs less than buying its stems singly would.
    if cost(flowers, rounded) - waste.sum() >= cost(flowers, best) { continue }

    // Either the most wasteful bunch is done without, or it's bought and its spare stems are free.
    worst = waste.find_max_by(amount => amount) else panic("a group has a flower")
    var without = copy branch, bought = copy branch
    without.high[worst] = rounded[worst] - 1
    bought.low[worst] = rounded[worst]
    branches.push(without)
    branches.push(bought)
  }

  if branches.is_empty() { return best }
  without_spare_bunches(flowers, needs, trades.cheapen(flowers, needs, best))
}

// What the rest of the last bunch costs.
fn rounding_cost(flower: Flower, stems: Size) -> Money {
  spare = stems.round_up(flower.bunch_size) - stems
  Money.units((flower.price.units * spare).ceil_div(flower.bunch_size))
}

// The stems that rounding adds to one flower can stand in for whole bunches of another.
fn without_spare_bunches(flowers: [Flower], needs: [Need], take bunches: List<Size>) -> List<Size> {
  dearest_first =
    List.filled_by(flowers.size, index => index).sorted_by(index => -flowers[index].price)
  for index in dearest_first {
    if bunches[index] == 0 { continue }
    bunches[index] = 0
    missing =
      flows.bottlenecks(stock_with(flowers, bunches), needs).sum(bottleneck => bottleneck.stems)
    bunches[index] = missing.ceil_div(flowers[index].bunch_size)
  }

  bunches
}
