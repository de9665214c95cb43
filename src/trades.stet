// Makes a shopping list cheaper by trading one bunch at a time for bunches of other flowers.
//
// A saving can take several trades, of which the first ones cost more. So a trade that's a little
// dearer is kept too, less and less often as the search goes on. That's simulated annealing.
import random
import ./flower { Flower }
import ./money { Money }
import ./needs { Need }

// More trades than this seldom find anything. There are fewer if each has many choices to look
// through, so that a change to the sheet stays quick.
const trades_per_flower = 200
const work_limit = 700_000

// One flower that a need allows.
type Choice { need: Size, flower: Size }

// The choices are numbered, and these are the numbers of each flower's and of each need's.
type Choices { all: List<Choice>, of_flower: List<List<Size>>, of_need: List<List<Size>> }

// A list, along with a way to share out its stems, so that a trade only has to move a few of them.
type Basket {
  bunches: List<Size>,
  cost: Money,
  spare: List<Int>,   // For each flower. It's negative while more is given out than there is.
  given: List<Size>,  // For each choice.
}

// A need gives up stems of one choice, and takes as many of another.
type Move { from: Size, to: Size }

// A search finds moves that lead to a flower with stems to spare, or else the flowers that it
// reached, none of which has any.
type Search = chain(end: Size, moves: List<Move>) | stuck(List<Size>)

// Starts from a list that meets the needs, and returns one that does too and costs no more.
pub fn cheapen(flowers: [Flower], needs: [Need], start: [Size]) -> List<Size> {
  choices = Choices(flowers.size, needs)
  var basket = Basket(flowers, needs, choices, start), best = copy basket

  // The seed is fixed, so a sheet always gets the same list.
  var rng = random.new(0)
  rows = List.filled_by(flowers.size, index => Size(index))
  count = min(trades_per_flower * flowers.size, work_limit / choices.all.size)
  for remaining in reverse 0..count {
    dropped = rng.choice(rows.filter(index => basket.bunches[index] > 0)) else break
    traded = basket.without(dropped, flowers, choices, edit rng) else continue

    // At first a trade may add up to two thirds of an average bunch's price, and at last nothing.
    leeway = basket.cost.units / basket.bunches.sum() * 2 / 3 * remaining / count
    if (traded.cost - basket.cost).units <= rng.below(leeway + 1) { basket = traded }
    if basket.cost < best.cost { best = copy basket }
  }

  best.bunches
}

fn Choices.new(flower_count: Size, needs: [Need]) -> Choices {
  var choices = Choices {
    all: [],
    of_flower: List.filled(flower_count, List<Size>()),
    of_need: List.filled(needs.size, List<Size>()),
  }

  for need, wanted in needs {
    for flower in wanted.choices {
      choices.of_flower[flower].push(choices.all.size)
      choices.of_need[need].push(choices.all.size)
      choices.all.push(Choice { need, flower })
    }
  }

  choices
}

fn Basket.new(flowers: [Flower], needs: [Need], choices: Choices, bunches: [Size]) -> Basket {
  var basket = Basket {
    bunches: List.filled(flowers.size, Size(0)),
    cost: 0,
    spare: flowers.map(flower => Int(flower.in_hand())),
    given: List.filled(choices.all.size, Size(0)),
  }

  for index, count in bunches { basket.add(index, flowers[index], count) }
  for index, need in needs {
    basket.given[choices.of_need[index][0]] = need.stems
    basket.spare[need.asked_for()] -= need.stems
    if basket.make_up(need.asked_for(), choices) is not none { panic("the list meets the needs") }
  }

  basket
}

fn Basket.add(edit self, index: Size, flower: Flower, count: Int) {
  @bunches[index] += count
  @spare[index] += count * flower.bunch_size
  @cost += flower.price * count
}

// Leaves out a bunch of one flower, and adds others at random until the needs are met again.
fn Basket.without(
  self,
  dropped: Size,
  flowers: [Flower],
  choices: Choices,
  edit rng: random.Rng,
) -> Basket? {
  var traded = copy self
  traded.add(dropped, flowers[dropped], -1)
  while traded.make_up(dropped, choices) is some(helpful) {
    added = try rng.choice(helpful.filter(index => {
      index != dropped and traded.bunches[index] < flowers[index].on_sale()
    }))

    flower = flowers[added]
    wanted = max(-traded.spare[dropped] / flower.bunch_size, 1)
    traded.add(added, flower, min(wanted, flower.on_sale() - traded.bunches[added]))
  }

  traded
}

// Moves needs to other flowers until no more of this one is given out than there is. If that can't
// be done, it returns the flowers that would help if there were more of them.
fn Basket.make_up(edit self, short: Size, choices: Choices) -> List<Size>? {
  while @spare[short] < 0 {
    match @search(short, choices) {
      :stuck(flowers) => return flowers
      :chain(end, moves) => {
        var stems = min(@spare[end], -@spare[short])
        for move in moves { stems = min(stems, @given[move.from]) }
        for move in moves {
          @given[move.from] -= stems
          @given[move.to] += stems
        }

        @spare[end] -= stems
        @spare[short] += stems
      }
    }
  }

  none
}

// Looks for the shortest chain of moves that frees a stem of this flower.
fn Basket.search(self, short: Size, choices: Choices) -> Search {
  var reached: List<Size> = [short], reached_by = List<Move?>.filled(@spare.size, none), next = 0
  while reached.get(next) is some(flower) {
    next += 1
    if @spare[flower] > 0 {
      var moves = List<Move>(), at = flower
      while reached_by[at] is some(move) {
        moves.push(move)
        at = choices.all[move.from].flower
      }

      return :chain(flower, moves)
    }

    for from in choices.of_flower[flower] {
      if @given[from] == 0 { continue }
      for to in choices.of_need[choices.all[from].need] {
        other = choices.all[to].flower
        if other == short or reached_by[other] is not none { continue }
        reached_by[other] = Move { from, to }
        reached.push(other)
      }
    }
  }

  :stuck(reached)
}
