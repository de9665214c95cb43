// Small markets for generated tests, and a slow model that's written from the spec's words.
import random
import ./entry
import ./flower { Bunches, Flower }
import ./money { Money }
import ./needs { Need }
import ./sheet { Pieces, Recipe, Sheet }

pub const flower_count = 3

pub type Kind = Int where 0 <= it < flower_count
pub type Few = Int where 0 <= it <= 7
pub type Count = Int where 1 <= it <= 4

pub data Line { stems: Count, flower: Kind, substitutes: [Kind?; 2] }
pub data Lines { first: Line, second: Line? }

pub fn Line.need(self) -> Need {
  var choices: List<Size> = [@flower]
  for substitute in @substitutes {
    if substitute is some(flower) { choices.push_unique(flower) }
  }

  Need { stems: @stems, choices }
}

pub fn Lines.needs(self) -> List<Need> {
  if @second is some(line) { [@first.need(), line.need()] } else { [@first.need()] }
}

// The lines of so many pieces, one piece after another.
pub fn repeated(needs: [Need], count: Int) -> List<Need> {
  List.filled(count, List<Need>() + needs).flat_map(lines => lines)
}

// The most that any set of flowers is overdrawn by the needs that allow no others.
pub fn stems_missing(stock: [Size], needs: [Need]) -> Int {
  var worst = 0
  for set in 0..(1 << stock.size) {
    var missing = needs.sum(need => {
      if need.choices.all(flower => (set >> flower) % 2 == 1) { need.stems } else { 0 }
    })

    for flower, stems in stock {
      if (set >> flower) % 2 == 1 { missing -= stems }
    }

    worst = max(worst, missing)
  }

  worst
}

// Tries every flower for every stem, and keeps each stock that could remain.
pub fn can_make(stock: [Size], needs: [Need]) -> Bool {
  var possible = Set<List<Size>>()
  possible.add(copy stock)
  for need in needs {
    for _ in 0..need.stems {
      var next = Set<List<Size>>()
      for before in possible {
        for flower in need.choices {
          if before[flower] == 0 { continue }
          var after = copy before
          after[flower] -= 1
          next.add(after)
        }
      }

      possible = next
    }
  }

  not possible.is_empty()
}

// How many stems each need gets of the flower that it asked for, in the way of meeting them all
// that's best for the first need, then for the second, and so on. It tries every flower for every
// stem, and keeps the best way to arrive at each stock that could remain.
pub fn best_first_choices(stock: [Size], needs: [Need]) -> List<Int> {
  var best = Map<List<Size>, List<Int>>()
  best[copy stock] = List.filled(needs.size, 0)
  for line, need in needs {
    for _ in 0..need.stems {
      var next = Map<List<Size>, List<Int>>()
      for before, so_far in best {
        for flower in need.choices {
          if before[flower] == 0 { continue }
          var after = copy before, counts = copy so_far
          after[flower] -= 1
          if flower == need.choices[0] { counts[line] += 1 }
          if next.get(after) is some(other) and other >= counts { continue }
          next[after] = counts
        }
      }

      best = next
    }
  }

  best.values().max() else panic("the needs can't be met")
}

pub type Left = Int where 0 <= it <= 3

pub data Stall { cooler: Few, bunch_size: Count, cents: u8, bought: Left, left: Left? }

pub fn flowers(stalls: [Stall]) -> List<Flower> {
  List.filled_by(stalls.size, index => {
    stall = stalls[index]
    var flower = Flower {
      name: "Flower {index}",
      bunch_size: stall.bunch_size,
      price: Money.units(stall.cents),
      cooler: stall.cooler,
    }

    flower.set_bought(stall.bought)
    flower.set_left(stall.left.map(bunches => Bunches(bunches)))
    flower
  })
}

// A sheet whose orders compete for scarce flowers, through chains of substitutes. Generated values
// lean toward sheets that are too short or too empty for that.
pub fn contested_sheet(seed: u32, most_pieces: Size = 1) -> Sheet {
  var rng = random.new(seed), made = Sheet.new()
  for index in 0..5 {
    flower = Flower {
      name: "Flower {index}",
      bunch_size: 1 + rng.below(2),
      price: Money.units(rng.below(9)),
      cooler: rng.below(6),
      supply: rng.below(3),
    }

    made.put_flower(index, flower)
  }

  for kind in [sheet.Kind.order, :order, :order, :order, :order, :bouquet, :bouquet] {
    needs = List.filled_by(1 + rng.below(2), _ => {
      var choices: List<Size> = [rng.below(3)]
      for _ in 0..2 { choices.push_unique(rng.below(5)) }
      Need { stems: 1 + rng.below(2), choices }
    })

    var recipe = Recipe { name: "Recipe", price: 9, needs }
    if kind is :order and most_pieces > 1 {
      recipe.pieces = 1 + rng.below(most_pieces)
      if rng.below(4) > 0 { recipe.fewest = 1 + rng.below(recipe.pieces) }
    }

    made.insert_recipe(kind, 0, recipe)
  }

  made
}

// A sheet whose substitutes tangle its flowers together. It has few prices, so many lists tie.
pub fn tangled_sheet(
  edit rng: random.Rng,
  rows: Size,
  order_count: Size,
  pieces: Pieces = 1,
) -> Sheet {
  var made = Sheet.new()
  for index in 0..rows {
    var flower = Flower {
      name: "Flower {index}",
      bunch_size: [5, 10][rng.below(2)],
      price: Money.units([800, 1000][rng.below(2)]),
      cooler: rng.below(3),
    }

    if rng.below(4) == 0 { flower.set_left(rng.below(4)) }
    made.put_flower(index, flower)
  }

  for _ in 0..order_count {
    needs = List.filled_by(1 + rng.below(2), _ => {
      var choices = List<Size>()
      for _ in 0..3 { choices.push_unique(rng.below(rows)) }
      Need { stems: 1 + rng.below(20), choices }
    })

    fewest = Pieces.of(pieces / 2)
    made.insert_recipe(:order, 0, Recipe { name: "Recipe", price: 50, needs, pieces, fewest })
  }

  made
}

// A tulip or an iris is as cheap as the other, so the search may settle on either.
pub fn lobby_morning() -> Sheet {
  var made = Sheet.new()
  made.buying = :cheapest
  made.put_flower(0, Flower { name: "Tulip", bunch_size: 10, price: 10 })
  made.put_flower(1, Flower { name: "Freesia", bunch_size: 5, price: 8 })
  made.put_flower(2, Flower { name: "Iris", bunch_size: 10, price: 10 })
  needs = entry.needs(made, "12 Tulip or Iris or Freesia")
  made.insert_recipe(:order, 0, Recipe { name: "Lobby", price: 50, needs })
  made
}
