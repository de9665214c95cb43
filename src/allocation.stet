// Decides which arrangements are made from a stock, and which stems go in each.
import ./flows
import ./needs { Need, Pick, Shortage }
import ./turns

part allocation_check, allocation_turns

// An arrangement that's filled has a list of picks for each of its needs.
pub type Outcome = filled(List<List<Pick>>) | short(List<Shortage>)

// There's an outcome for each arrangement, and a number left over for each flower.
pub data Allocation { outcomes: List<Outcome>, leftover: List<Size> }

pub fn Outcome.stems_of(self, flower: Size) -> Int {
  claim result == stems_given(self, flower)

  :filled(shares) = self else return 0
  shares.sum(picks => picks.sum(pick => if pick.flower == flower { pick.stems } else { 0 }))
}

fn total_stems(outcomes: [Outcome], flower: Size) -> Int {
  claim result == stems_used(outcomes, flower)

  var total = 0
  for outcome in outcomes { total += outcome.stems_of(flower) }

  total
}

// The arrangements are in order of priority, the highest first.
//
// The search isn't proved. Its answer is checked on every call, and the claims follow from that.
pub fn allocate(stock: [Size], arrangements: [List<Need>]) -> Allocation {
  // An arrangement that's filled gets exactly its stems, from the flowers that it allows.
  claim is_possible(stock, arrangements, result.outcomes)

  // Every stem is in one arrangement or is left over.
  claim result.leftover.size == stock.size
  claim every flower in 0..stock.size {
    stems_used(result.outcomes, flower) + result.leftover[flower] == stock[flower]
  }

  // An arrangement is only turned down if nobody could make it without giving up a higher one.
  claim every index in 0..arrangements.size {
    if result.outcomes[index] is :short(_) {
      every rival: List<Outcome> {
        if is_possible(stock, arrangements, rival) { not improves(rival, result.outcomes, index) }
      }
    }
  }

  // A line only gets a substitute to finish another arrangement, or for an earlier line's sake.
  claim takes_turns(stock, arrangements, result.outcomes)

  outcomes = propose(stock, arrangements)
  if not is_sound(stock, arrangements, outcomes) { panic("the stems were shared out wrongly") }
  if not is_in_turn(stock, arrangements, outcomes) { panic("a line was passed over") }

  leftover =
    List.filled_by(stock.size, flower => Size(stock[flower] - total_stems(outcomes, flower)))
  Allocation { outcomes, leftover }
}

pub spec fn stems_picked(picks: [Pick], flower: Int) -> Int {
  picks.sum(pick => if pick.flower == flower { pick.stems } else { 0 })
}

pub spec fn stems_given(outcome: Outcome, flower: Int) -> Int {
  match outcome {
    :filled(shares) => shares.sum(picks => stems_picked(picks, flower))
    :short(_) => 0
  }
}

pub spec fn stems_used(outcomes: [Outcome], flower: Int) -> Int {
  outcomes.sum(outcome => stems_given(outcome, flower))
}

pub spec fn meets(picks: [Pick], need: Need) -> Bool {
  picks.sum(pick => pick.stems) == need.stems
    and every pick in picks { need.choices.has(pick.flower) }
}

pub spec fn completes(shares: [List<Pick>], needs: [Need]) -> Bool {
  shares.size == needs.size and every line in 0..needs.size { meets(shares[line], needs[line]) }
}

// Whether a florist could really do this at the bench.
pub spec fn is_possible(stock: [Size], arrangements: [List<Need>], outcomes: [Outcome]) -> Bool {
  outcomes.size == arrangements.size
    and every index in 0..outcomes.size {
      if outcomes[index] is :filled(shares) { completes(shares, arrangements[index]) }
    }
    and every flower in 0..stock.size { stems_used(outcomes, flower) <= stock[flower] }
}

// Whether a rival fills this arrangement, as well as every higher one that we do.
pub spec fn improves(rival: [Outcome], ours: [Outcome], index: Int) -> Bool {
  rival[index] is :filled(_) and every higher in 0..index {
    if ours[higher] is :filled(_) { rival[higher] is :filled(_) }
  }
}

// Whether each line, from the top, has as many stems of its first choice as anyone could give it.
pub spec fn takes_turns(stock: [Size], arrangements: [List<Need>], outcomes: [Outcome]) -> Bool {
  require is_possible(stock, arrangements, outcomes)

  every index in 0..arrangements.size {
    every line in 0..arrangements[index].size {
      every rival: List<Outcome> {
        if is_possible(stock, arrangements, rival) {
          not serves_better(arrangements, rival, outcomes, index, line)
        }
      }
    }
  }
}

// Whether a rival makes the same arrangements, and gives this line more of its first choice without
// giving any earlier line less. What the later lines asked for doesn't count.
pub spec fn serves_better(
  arrangements: [List<Need>],
  rival: [Outcome],
  ours: [Outcome],
  index: Int,
  line: Int,
) -> Bool {
  (every other in 0..ours.size { (rival[other] is :filled(_)) == (ours[other] is :filled(_)) })
    and stems_as_asked(arrangements[index], rival[index], line)
      > stems_as_asked(arrangements[index], ours[index], line)
    and every higher in 0..=index {
      every earlier in 0..arrangements[higher].size {
        if higher < index or earlier < line {
          stems_as_asked(arrangements[higher], rival[higher], earlier)
            >= stems_as_asked(arrangements[higher], ours[higher], earlier)
        }
      }
    }
}

// How many stems a line gets of the flower that it asked for.
pub spec fn stems_as_asked(needs: [Need], outcome: Outcome, line: Int) -> Int {
  match outcome {
    :filled(shares) => stems_picked(shares[line], needs[line].choices[0])
    :short(_) => 0
  }
}

// No stems are handed out until it's known which arrangements will be made, so one that's accepted
// early can still move to its substitutes.
fn propose(stock: [Size], arrangements: [List<Need>]) -> List<Outcome> {
  var accepted = List<Need>(), outcomes = List<Outcome>()
  for needs in arrangements {
    accepted.extend(needs)
    shortages = flows.shortages(stock, accepted)
    if shortages.is_empty() {
      outcomes.push(:filled([]))
    } else {
      accepted.truncate(accepted.size - needs.size)
      outcomes.push(:short(shortages))
    }
  }

  shares = flows.share(stock, accepted)
  var start = 0
  for index, needs in arrangements {
    if outcomes[index] is :filled(_) {
      outcomes[index] = :filled(copy shares[start..start + needs.size])
      start += needs.size
    }
  }

  outcomes
}
