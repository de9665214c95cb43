// Small markets for generated tests, and a slow model that's written from the spec's words.
import ./flower { Bunches, Flower }
import ./money { Money }
import ./needs { Need }

pub const flower_count = 3

pub type Kind = Int where 0 <= it < flower_count
pub type Few = Int where 0 <= it <= 7
pub type Count = Int where 1 <= it <= 4

pub data Line { stems: Count, flower: Kind, substitutes: [Kind?; 2] }
pub data Lines { first: Line, second: Line? }

pub fn Line.need(self) -> Need {
  var choices: List<Size> = [@flower]
  for substitute in @substitutes {
    if substitute is some(flower) { choices.push_unique(flower) }
  }

  Need { stems: @stems, choices }
}

pub fn Lines.needs(self) -> List<Need> {
  if @second is some(line) { [@first.need(), line.need()] } else { [@first.need()] }
}

// Tries every flower for every stem, and keeps each stock that could remain.
pub fn can_make(stock: [Size], needs: [Need]) -> Bool {
  var possible = Set<List<Size>>()
  possible.add(copy stock)
  for need in needs {
    for _ in 0..need.stems {
      var next = Set<List<Size>>()
      for before in possible {
        for flower in need.choices {
          if before[flower] == 0 { continue }
          var after = copy before
          after[flower] -= 1
          next.add(after)
        }
      }

      possible = next
    }
  }

  not possible.is_empty()
}

pub type Left = Int where 0 <= it <= 3

pub data Stall { cooler: Few, bunch_size: Count, cents: u8, bought: Left, left: Left? }

pub fn flowers(stalls: [Stall]) -> List<Flower> {
  List.filled_by(stalls.size, index => {
    stall = stalls[index]
    var flower = Flower {
      name: "Flower {index}",
      bunch_size: stall.bunch_size,
      price: Money.units(stall.cents),
      cooler: stall.cooler,
    }

    flower.set_bought(stall.bought)
    flower.set_left(stall.left.map(bunches => Bunches(bunches)))
    flower
  })
}
