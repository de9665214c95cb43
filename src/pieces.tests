import random
import ./builders { pick }

const rose = 0
const tulip = 1

test "the first pieces get the odd stems of the flower that was asked for" {
  expect deal([[pick(rose, 4), pick(tulip, 5)]], 3) == [
    Group { count: 1, shares: [[pick(rose, 2), pick(tulip, 1)]] },
    Group { count: 2, shares: [[pick(rose, 1), pick(tulip, 2)]] },
  ]
}

test "billions of pieces are dealt at once" {
  expect deal([[pick(rose, 3_000_000_000), pick(tulip, 2_000_000_000)]], 5_000_000_000) == [
    Group { count: 3_000_000_000, shares: [[pick(rose, 1)]] },
    Group { count: 2_000_000_000, shares: [[pick(tulip, 1)]] },
  ]
}

// Hands out one stem at a time, and returns each piece's lines.
fn deal_by_hand(shares: [List<Pick>], count: Size) -> List<List<List<Pick>>> {
  var pieces = List.filled(count, List.filled(shares.size, List<Pick>()))
  for line, picks in shares {
    for at, flower in picks.flat_map(given => List.filled(given.stems, given.flower)) {
      edit held = pieces[at % count][line]
      if held.last()?.flower != flower { held.push(pick(flower, 0)) }
      held[held.size - 1].stems += 1
    }
  }

  pieces
}

test "the groups are the pieces that dealing by hand gives, with like ones together" (seed: u32) {
  var rng = random.new(seed)
  count: Size = 1 + rng.below(12)
  shares = List.filled_by(1 + rng.below(3), _ => {
    var picks = List<Pick>(), left = count * (1 + rng.below(5))
    while left > 0 {
      stems = 1 + rng.below(left)
      picks.push(pick(picks.size, stems))
      left -= stems
    }

    picks
  })

  groups = deal(shares, count)
  expect groups.flat_map(group => List.filled(group.count, group.shares))
    == deal_by_hand(shares, count)
  expect Set.of(groups.map(group => group.shares)).size == groups.size
}
