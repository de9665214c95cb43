// Decides which arrangements are made from a stock, and which stems go in each.
import ./flows
import ./needs { Need, Pick, Shortage }

// An arrangement that's filled has a list of picks for each of its needs.
pub type Outcome = filled(List<List<Pick>>) | short(List<Shortage>)

// There's an outcome for each arrangement, and a number left over for each flower.
pub data Allocation { outcomes: List<Outcome>, leftover: List<Size> }

pub fn Outcome.stems_of(self, flower: Size) -> Int {
  :filled(shares) = self else return 0
  shares.sum(picks => picks.sum(pick => if pick.flower == flower { pick.stems } else { 0 }))
}

// The arrangements are in order of priority, the highest first.
pub fn allocate(stock: [Size], arrangements: [List<Need>]) -> Allocation {
  outcomes = propose(stock, arrangements)
  leftover = List.filled_by(stock.size, flower => {
    Size(stock[flower] - outcomes.sum(outcome => outcome.stems_of(flower)))
  })

  Allocation { outcomes, leftover }
}

// No stems are handed out until it's known which arrangements will be made, so one that's accepted
// early can still move to its substitutes.
fn propose(stock: [Size], arrangements: [List<Need>]) -> List<Outcome> {
  var accepted = List<Need>(), outcomes = List<Outcome>()
  for needs in arrangements {
    accepted.extend(needs)
    shortages = flows.shortages(stock, accepted)
    if shortages.is_empty() {
      outcomes.push(:filled([]))
    } else {
      accepted.truncate(accepted.size - needs.size)
      outcomes.push(:short(shortages))
    }
  }

  shares = flows.share(stock, accepted)
  var start = 0
  for index, needs in arrangements {
    if outcomes[index] is :filled(_) {
      outcomes[index] = :filled(copy shares[start..start + needs.size])
      start += needs.size
    }
  }

  outcomes
}
