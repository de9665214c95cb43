// Gives each need in turn as many stems as it can have of the flower that it asked for.
//
// Every need stays met throughout. One gets more of its first choice by an exchange: somebody gives
// that flower up and takes another that's allowed, whose holder does the same, and so on round to a
// substitute that the first need no longer wants.
import ./needs { Need, Pick }

// Who holds which stems. The holders are the needs, in order, and last of all the leftovers, for
// which any flower will do.
type Holdings {
  choices: List<List<Size>>,    // For each holder.
  held: List<Map<Size, Size>>,  // For each flower, the stems that each holder has.
}

// A holder gives up stems of one flower, and takes as many of another.
type Move { holder: Size, from: Size, to: Size }

// A search finds an exchange, or else the flowers that it reached, none of which can be freed.
type Search = exchange(List<Move>) | contested(List<Size>)

// Starts from any picks that meet the needs.
pub fn take_turns(stock: [Size], needs: [Need], shares: [List<Pick>]) -> List<List<Pick>> {
  var holdings = Holdings(stock, needs, shares)
  for turn, need in needs {
    while holdings.stems(turn, need.asked_for()) < need.stems {
      :exchange(moves) = holdings.search(turn) else break
      holdings.exchange(moves)
    }
  }

  // A later turn can change which substitutes a need has, so none is read until the end.
  var settled = List<List<Pick>>()
  for holder, need in needs {
    var picks = List<Pick>()
    for flower in need.choices {
      stems = holdings.held[flower].swap_remove(holder) else continue
      if stems > 0 { picks.push(Pick { flower, stems }) }
    }

    settled.push(picks)
  }

  settled
}

// For each need, the flowers that keep it from having more of its first choice. There are none if
// it has all that it asked for, or if nothing keeps it from more.
pub fn contested(stock: [Size], needs: [Need], shares: [List<Pick>]) -> List<List<Size>> {
  holdings = Holdings(stock, needs, shares)
  List.filled_by(needs.size, turn => {
    if holdings.stems(turn, needs[turn].asked_for()) == needs[turn].stems { return [] }
    :contested(flowers) = holdings.search(turn) else return []
    flowers
  })
}

fn Holdings.new(stock: [Size], needs: [Need], shares: [List<Pick>]) -> Holdings {
  leftovers: Size = needs.size
  var choices = needs.map(need => need.choices)
  choices.push(List.filled_by(stock.size, flower => Size(flower)))

  var held = stock.map(stems => Map.of_pairs([(leftovers, stems)]))
  for holder, picks in shares {
    for pick in picks {
      held[pick.flower].get_or_insert(leftovers, 0) -= pick.stems
      held[pick.flower].get_or_insert(holder, 0) += pick.stems
    }
  }

  Holdings { choices, held }
}

fn Holdings.stems(self, holder: Size, flower: Size) -> Size { @held[flower].get(holder) else 0 }

// Looks for the shortest exchange that gives this need more of its first choice.
fn Holdings.search(self, turn: Size) -> Search {
  wanted = @choices[turn][0]
  var reached: List<Size> = [wanted], reached_by = List<Move?>.filled(@held.size, none), next = 0
  while reached.get(next) is some(from) {
    next += 1
    if from != wanted and @stems(turn, from) > 0 {
      var moves: List<Move> = [Move { holder: turn, from, to: wanted }]
      while reached_by[moves[moves.size - 1].from] is some(move) { moves.push(move) }
      return :exchange(moves)
    }

    for holder, stems in @held[from] {
      // Whoever has had a turn keeps its first choice.
      if stems == 0 or (holder <= turn and from == @choices[holder][0]) { continue }
      for to in @choices[holder] {
        if to == wanted or reached_by[to] is not none { continue }
        reached_by[to] = Move { holder, from, to }
        reached.push(to)
      }
    }
  }

  :contested(reached)
}

// Moves as many stems as every holder in the exchange can give up.
fn Holdings.exchange(edit self, moves: [Move]) {
  stems = moves.map(move => @stems(move.holder, move.from)).min() else panic("it has a move")
  for move in moves {
    @held[move.from].get_or_insert(move.holder, 0) -= stems
    @held[move.to].get_or_insert(move.holder, 0) += stems
  }
}
