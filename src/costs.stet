// Charges the money that's spent to the arrangements that use the stems.
import ./allocation { Allocation, Outcome, stems_given, stems_used }
import ./money { Money }

pub data Costs { arrangements: List<Money>, leftover: Money }

// `spent` has an amount for each flower, and all of that flower's stems share it equally. If it has
// none, because they were all thrown out, the leftovers bear it.
pub fn charge(shared_out: Allocation, spent: [Money]) -> Costs {
  require spent.size == shared_out.leftover.size, spent.all(amount => amount >= 0)

  // Every cent is charged once.
  claim result.arrangements.size == shared_out.outcomes.size
  claim result.arrangements.sum() + result.leftover == spent.sum()

  // Each arrangement pays for its own stems.
  spec cents = spent.map(amount => amount.units)
  claim every index, outcome in shared_out.outcomes {
    is_fair(result.arrangements[index], outcome, shared_out, cents)
  }

  claim every index, outcome in shared_out.outcomes {
    result.arrangements[index] >= 0 and (outcome.count > 0 or result.arrangements[index] == 0)
  }

  count = shared_out.outcomes.size
  var totals = List.filled(count + 1, Money.units(0))
  for flower, amount in spent {
    invariant totals.size == count + 1 and totals.sum() == spent[..flower].sum()
    invariant every index, outcome in shared_out.outcomes {
      is_fair(totals[index], outcome, shared_out, cents[..flower])
    }

    if amount == 0 { continue }
    add_each(edit totals, split(shared_out, flower, amount))
  }

  Costs { arrangements: copy totals[..count], leftover: totals[count] }
}

// Whether a cost adds up the outcome's share of each flower, each rounded down or up to a cent.
pub spec fn is_fair(cost: Money, outcome: Outcome, shared_out: Allocation, cents: [Int]) -> Bool {
  flowers = range_list(0, cents.size)
  flowers.sum(flower => least_share(outcome, shared_out, flower, cents[flower])) <= cost.units
    and cost.units <= flowers.sum(flower => most_share(outcome, shared_out, flower, cents[flower]))
}

spec fn least_share(outcome: Outcome, shared_out: Allocation, flower: Int, cents: Int) -> Int {
  (cents * stems_given(outcome, flower)).floor_div(sharing_stems(shared_out, flower))
}

spec fn most_share(outcome: Outcome, shared_out: Allocation, flower: Int, cents: Int) -> Int {
  (cents * stems_given(outcome, flower)).ceil_div(sharing_stems(shared_out, flower))
}

// All the stems of a flower. If there are none, every share is 0 whatever it's divided by.
spec fn sharing_stems(shared_out: Allocation, flower: Int) -> Int {
  claim result >= 1

  max(stems_used(shared_out.outcomes, flower) + (shared_out.leftover.get(flower) else 0), 1)
}

// Returns each arrangement's share of what's spent on one flower, and then that of the leftovers.
fn split(shared_out: Allocation, flower: Size, amount: Money) -> List<Money> {
  require flower < shared_out.leftover.size, amount >= 0

  claim result.size == shared_out.outcomes.size + 1 and result.sum() == amount
  claim every index, outcome in shared_out.outcomes {
    least_share(outcome, shared_out, flower, amount.units) <= result[index].units
      and result[index].units <= most_share(outcome, shared_out, flower, amount.units)
  }

  var stems: List<Int> = shared_out.outcomes.map(outcome => outcome.stems_of(flower))
  has_no_stems = stems.sum() + shared_out.leftover[flower] == 0
  stems.push(if has_no_stems { 1 } else { shared_out.leftover[flower] })
  shares = amount.split_by_weights(stems) else panic("some weight is above 0")
  prove stems.sum() == sharing_stems(shared_out, flower)
  shares
}

fn add_each(edit totals: List<Money>, shares: [Money]) {
  require totals.size == shares.size

  claim totals.size == shares.size and totals.sum() == (old totals).sum() + shares.sum()
  claim every index, share in shares { totals[index] == (old totals)[index] + share }

  for index, share in shares { totals[index] += share }
}
