// The words that the rest of the program shares. A flower is known by its position on the sheet,
// and a stock is a list with the number of stems of each flower.

// One line of an arrangement. The first of `choices` is the flower that the customer asked for, and
// the others are the substitutes that she allowed. They may be mixed.
pub data Need { stems: Size, choices: List<Size> } where stems > 0, choices.size > 0

// An order or a kind of shop bouquet, with the needs of one piece. Either none is made, or from the
// fewest up to the most, where there is a most.
pub data Arrangement { needs: List<Need>, fewest: Size = 1, most: Size? = 1 }
  where needs.size > 0, fewest > 0

// Some stems of one flower, which are given to a need.
pub data Pick { flower: Size, stems: Size }

pub fn Need.asked_for(self) -> Size { @choices[0] }

// In the market's order. A file may name a flower twice in a line, but it's only here once.
pub fn Need.allowed(self) -> List<Size> {
  var flowers = @choices.sorted()
  flowers.dedup()
  flowers
}

// Whether nothing but these flowers will do.
pub fn Need.is_confined_to(self, flowers: [Size]) -> Bool {
  @choices.all(flower => flowers.has(flower))
}

// The lines of so many pieces together.
pub fn times(needs: [Need], count: Size) -> List<Need> {
  if count == 0 {
    []
  } else {
    needs.map(need => Need { ..need, stems: need.stems * count })
  }
}

// Needs, with those that allow the same flowers added together. Their choices are in the market's
// order.
pub type Pool { pub readonly needs: List<Need> = [], places: Map<List<Size>, Size> = Map() }

pub fn Pool.new(needs: [Need]) -> Pool {
  var pool = Pool {}
  pool.add(needs)
  pool
}

pub fn Pool.add(edit self, needs: [Need]) {
  for need in needs {
    choices = need.allowed()
    if @places.get(choices) is some(place) {
      @needs[place].stems += need.stems
    } else {
      @places[choices] = @needs.size
      @needs.push(Need { ..need, choices })
    }
  }
}
