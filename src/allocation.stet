// Decides how many pieces of each arrangement are made from a stock, and which stems go in them.
import ./flows
import ./needs { Arrangement, Need, Pick, Pool, times }
import ./turns

part allocation_check, allocation_turns

// How many pieces are made, with each line's picks for all of them together. If the arrangement has
// a most that isn't reached, `lacks` has the stems that its lines are short of, in any mix.
pub data Outcome { count: Size = 0, shares: List<List<Pick>> = [], lacks: List<Need> = [] }
  where count > 0 or shares.is_empty()

// There's an outcome for each arrangement, and a number left over for each flower.
pub data Allocation { outcomes: List<Outcome>, leftover: List<Size> }

pub fn Outcome.stems_of(self, flower: Size) -> Int {
  claim result == stems_given(self, flower)

  @shares.sum(picks => picks.sum(pick => if pick.flower == flower { pick.stems } else { 0 }))
}

pub fn Allocation.counts(self) -> List<Size> { @outcomes.map(outcome => outcome.count) }

fn total_stems(outcomes: [Outcome], flower: Size) -> Int {
  claim result == stems_used(outcomes, flower)

  var total = 0
  for outcome in outcomes { total += outcome.stems_of(flower) }

  total
}

// The arrangements are in order of priority, the highest first.
//
// The search isn't proved. Its answer is checked on every call, and the claims follow from that.
pub fn allocate(stock: [Size], arrangements: [Arrangement]) -> Allocation {
  // The pieces that are made get exactly their stems, from the flowers that they allow.
  claim is_possible(stock, arrangements, result.outcomes)

  // Every stem is in one arrangement or is left over.
  claim result.leftover.size == stock.size
  claim every flower in 0..stock.size {
    stems_used(result.outcomes, flower) + result.leftover[flower] == stock[flower]
  }

  // Each gets a number of pieces that it allows, and nobody could give it more of those without
  // giving fewer to a higher one.
  claim makes_the_most(stock, arrangements, result.outcomes)

  // A line only gets a substitute to finish another piece, or for an earlier line's sake.
  claim takes_turns(stock, arrangements, result.outcomes)

  (outcomes, scarce) = propose(stock, arrangements)
  if not is_sound(stock, arrangements, outcomes, scarce) {
    panic("the stems were shared out wrongly")
  }

  if not is_in_turn(stock, arrangements, outcomes) { panic("a line was passed over") }

  leftover =
    List.filled_by(stock.size, flower => Size(stock[flower] - total_stems(outcomes, flower)))
  Allocation { outcomes, leftover }
}

pub spec fn stems_picked(picks: [Pick], flower: Int) -> Int {
  picks.sum(pick => if pick.flower == flower { pick.stems } else { 0 })
}

pub spec fn stems_given(outcome: Outcome, flower: Int) -> Int {
  outcome.shares.sum(picks => stems_picked(picks, flower))
}

pub spec fn stems_used(outcomes: [Outcome], flower: Int) -> Int {
  outcomes.sum(outcome => stems_given(outcome, flower))
}

pub spec fn meets(picks: [Pick], need: Need, count: Int) -> Bool {
  picks.sum(pick => pick.stems) == count * need.stems
    and every pick in picks { need.choices.has(pick.flower) }
}

// Whether these are the stems of exactly so many pieces. If none is made, there are no stems.
pub spec fn completes(outcome: Outcome, needs: [Need]) -> Bool {
  outcome.count == 0
    or (outcome.shares.size == needs.size
      and every line in 0..needs.size { meets(outcome.shares[line], needs[line], outcome.count) })
}

// Whether a florist could really do this at the bench.
pub spec fn is_possible(stock: [Size], arrangements: [Arrangement], outcomes: [Outcome]) -> Bool {
  outcomes.size == arrangements.size
    and every index in 0..outcomes.size { completes(outcomes[index], arrangements[index].needs) }
    and every flower in 0..stock.size { stems_used(outcomes, flower) <= stock[flower] }
}

pub spec fn is_allowed(arrangement: Arrangement, count: Int) -> Bool {
  count == 0
    or (arrangement.fewest <= count and if arrangement.most is some(most) { count <= most })
}

pub spec fn makes_the_most(
  stock: [Size],
  arrangements: [Arrangement],
  outcomes: [Outcome],
) -> Bool {
  outcomes.size == arrangements.size and every index in 0..outcomes.size {
    is_allowed(arrangements[index], outcomes[index].count) and every rival: List<Outcome> {
      if is_possible(stock, arrangements, rival) {
        not improves(arrangements[index], rival, outcomes, index)
      }
    }
  }
}

// Whether a rival makes more of this arrangement, in a number that it allows, and at least as many
// as we do of every higher one.
pub spec fn improves(wanted: Arrangement, rival: [Outcome], ours: [Outcome], index: Int) -> Bool {
  rival[index].count > ours[index].count
    and is_allowed(wanted, rival[index].count)
    and every higher in 0..index { rival[higher].count >= ours[higher].count }
}

// Whether each line, from the top, has as many stems of its first choice as anyone could give it.
pub spec fn takes_turns(stock: [Size], arrangements: [Arrangement], outcomes: [Outcome]) -> Bool {
  require is_possible(stock, arrangements, outcomes)

  every index in 0..arrangements.size {
    every line in 0..arrangements[index].needs.size {
      every rival: List<Outcome> {
        if is_possible(stock, arrangements, rival) {
          not serves_better(arrangements, rival, outcomes, index, line)
        }
      }
    }
  }
}

// Whether a rival makes the same pieces, and gives this line more of its first choice without
// giving any earlier line less. What the later lines asked for doesn't count.
pub spec fn serves_better(
  arrangements: [Arrangement],
  rival: [Outcome],
  ours: [Outcome],
  index: Int,
  line: Int,
) -> Bool {
  (every other in 0..ours.size { rival[other].count == ours[other].count })
    and stems_as_asked(arrangements[index].needs, rival[index], line)
      > stems_as_asked(arrangements[index].needs, ours[index], line)
    and every higher in 0..=index {
      every earlier in 0..arrangements[higher].needs.size {
        if higher < index or earlier < line {
          stems_as_asked(arrangements[higher].needs, rival[higher], earlier)
            >= stems_as_asked(arrangements[higher].needs, ours[higher], earlier)
        }
      }
    }
}

// How many stems a line gets of the flower that it asked for.
pub spec fn stems_as_asked(needs: [Need], outcome: Outcome, line: Int) -> Int {
  if outcome.count > 0 { stems_picked(outcome.shares[line], needs[line].choices[0]) } else { 0 }
}

// No stems are handed out until it's known how many pieces will be made, so one that's accepted
// early can still move to its substitutes. Each outcome comes with its scarce flowers.
fn propose(stock: [Size], arrangements: [Arrangement]) -> (List<Outcome>, List<List<Size>>) {
  var accepted = List<Need>(), outcomes = List<Outcome>(), all_scarce = List<List<Size>>()
  var pool = Pool([])  // The same needs as fewer lines, which makes each try quicker.
  for wanted in arrangements {
    (outcome, scarce) = most_that_fit(stock, pool.needs, wanted)
    lines = times(wanted.needs, outcome.count)
    accepted.extend(lines)
    pool.add(lines)
    outcomes.push(outcome)
    all_scarce.push(scarce)
  }

  shares = flows.share(stock, accepted)
  var start = 0
  for index, wanted in arrangements {
    if outcomes[index].count == 0 { continue }
    outcomes[index].shares = copy shares[start..start + wanted.needs.size]
    start += wanted.needs.size
  }

  (outcomes, all_scarce)
}

// Returns how many can be made along with the accepted needs, as an outcome that has no stems yet,
// and some flowers that any more would run out of.
fn most_that_fit(stock: [Size], accepted: [Need], wanted: Arrangement) -> (Outcome, List<Size>) {
  needs = wanted.needs
  limits = needs.map(need => need.choices.sum(flower => stock[flower]) / need.stems)
  tightest = limits.find_min_by(limit => limit) else panic("an arrangement has stems")
  var high = limits[tightest], scarce = copy needs[tightest].choices, lacks = List<Need>()
  if wanted.most is some(most) {
    all_pieces = times(needs, most)
    bottlenecks = flows.bottlenecks(stock, accepted + all_pieces)
    bottleneck = bottlenecks.first() else return (Outcome { count: most }, [])
    lacks = flows.lacks(stock, accepted, all_pieces, bottlenecks)
    if most <= high { (high, scarce) = (most - 1, bottleneck.flowers) }
  }

  var low = wanted.fewest - 1
  while low < high {
    middle = (low + high + 1) / 2
    if flows.bottlenecks(stock, accepted + times(needs, middle)).first() is some(bottleneck) {
      (high, scarce) = (middle - 1, bottleneck.flowers)
    } else {
      low = middle
    }
  }

  (Outcome { count: if low < wanted.fewest { 0 } else { low }, lacks }, scarce)
}
