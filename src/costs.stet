// Charges the money that's spent to the arrangements that use the stems.
import ./allocation { Allocation }
import ./money { Money }

pub data Costs { arrangements: List<Money>, leftover: Money }

// `spent` has an amount for each flower, and all of that flower's stems share it equally.
pub fn charge(shared_out: Allocation, spent: [Money]) -> Costs {
  require spent.size == shared_out.leftover.size

  // Every cent is charged once.
  claim result.arrangements.size == shared_out.outcomes.size
  claim result.arrangements.sum() + result.leftover == spent.sum()

  count = shared_out.outcomes.size
  var totals = List.filled(count + 1, Money.units(0))
  for flower, amount in spent {
    invariant totals.size == count + 1 and totals.sum() == spent[..flower].sum()

    if amount == 0 { continue }
    var stems: List<Int> = shared_out.outcomes.map(outcome => outcome.stems_of(flower))
    stems.push(shared_out.leftover[flower])
    shares = amount.split_by_weights(stems) else panic("money is only spent on stems")
    add_each(edit totals, shares)
  }

  Costs { arrangements: copy totals[..count], leftover: totals[count] }
}

fn add_each(edit totals: List<Money>, shares: [Money]) {
  require totals.size == shares.size

  claim totals.size == shares.size and totals.sum() == (old totals).sum() + shares.sum()

  for index, share in shares { totals[index] += share }
}
