// Makes shop bouquets from the stems that the orders leave.
import ./allocation {
  Allocation, Outcome, confined_stems, given_among, is_possible, picked_among, stems_confined,
  stems_used, takes_turns,
}
import ./flows
import ./needs { Need, Pick }

part bouquets_check

// Each kind of bouquet is one batch, whose outcome has the stems for all of its bouquets together.
pub data Bouquets { counts: List<Size>, batches: Allocation }

// Makes as many as possible of the first kind, then of the second, and so on.
//
// The search for each count isn't proved, and its answer is checked on every call.
pub fn make(spare: [Size], kinds: [List<Need>]) -> Bouquets {
  require kinds.all(needs => needs.size > 0)

  // Every spare stem is in one batch or is still left over.
  claim result.batches.leftover.size == spare.size
  claim every flower in 0..spare.size {
    stems_used(result.batches.outcomes, flower) + result.batches.leftover[flower] == spare[flower]
  }

  claim follows_recipes(spare, kinds, result)
  claim lines_take_turns(spare, kinds, result)
  claim makes_the_most(spare, kinds, result.counts)

  var counts = List<Size>(), batches = List<List<Need>>(), earlier = List<Need>()
  for index, needs in kinds {
    invariant counts.size == index and batches.size == index
    invariant every done in 0..index { is_multiple(batches[done], kinds[done], counts[done]) }

    (count, scarce) = most_that_fit(spare, earlier, needs)
    if not is_the_most(spare, kinds, counts, count, scarce) { panic("a batch was too small") }
    counts.push(count)
    batches.push(batch(needs, count))
    earlier.extend(batch(needs, count))
  }

  made = allocation.allocate(spare, batches)
  if made.outcomes.any(outcome => outcome is :short(_)) { panic("a batch was too large") }
  Bouquets { counts, batches: made }
}

// Whether a florist could really make so many of each kind, with these stems in their batches.
pub spec fn follows_recipes(spare: [Size], kinds: [List<Need>], shop: Bouquets) -> Bool {
  shop.counts.size == kinds.size
    and shop.batches.outcomes.size == kinds.size
    and every index in 0..kinds.size {
      is_batch(shop.batches.outcomes[index], kinds[index], shop.counts[index])
    }
    and every flower in 0..spare.size { stems_used(shop.batches.outcomes, flower) <= spare[flower] }
}

// Whether these are the stems of exactly so many bouquets. If none is made, there are no stems.
pub spec fn is_batch(outcome: Outcome, recipe: [Need], count: Int) -> Bool {
  :filled(shares) = outcome else return false
  if count == 0 { return shares.size == 0 }
  shares.size == recipe.size
    and every line in 0..recipe.size { meets_times(shares[line], recipe[line], count) }
}

spec fn meets_times(picks: [Pick], need: Need, count: Int) -> Bool {
  picks.sum(pick => pick.stems) == count * need.stems
    and every pick in picks { need.choices.has(pick.flower) }
}

// Whether nobody could make more of any kind without making fewer of a higher one.
pub spec fn makes_the_most(spare: [Size], kinds: [List<Need>], counts: [Size]) -> Bool {
  require counts.size <= kinds.size

  every index in 0..counts.size {
    every rival: Bouquets {
      if follows_recipes(spare, kinds, rival) and keeps_up(rival.counts, counts, index) {
        rival.counts[index] <= counts[index]
      }
    }
  }
}

// Whether a rival makes at least as many as we do of each kind that's above this one.
spec fn keeps_up(rival: [Size], ours: [Size], index: Int) -> Bool {
  every higher in 0..index { rival[higher] >= ours[higher] }
}

// Whether the batches' lines take turns at their first choices, as if each batch were an order.
pub spec fn lines_take_turns(spare: [Size], kinds: [List<Need>], shop: Bouquets) -> Bool {
  require shop.counts.size == kinds.size

  any batches: List<List<Need>> {
    batches.size == kinds.size
      and every index in 0..kinds.size {
        is_multiple(batches[index], kinds[index], shop.counts[index])
      }
      and is_possible(spare, batches, shop.batches.outcomes)
      and takes_turns(spare, batches, shop.batches.outcomes)
  }
}

spec fn is_multiple(needs: [Need], recipe: [Need], count: Int) -> Bool {
  if count == 0 { return needs.size == 0 }
  needs.size == recipe.size and every line in 0..recipe.size {
    needs[line].stems == count * recipe[line].stems and needs[line].choices == recipe[line].choices
  }
}

fn batch(needs: [Need], count: Size) -> List<Need> {
  claim is_multiple(result, needs, count)

  if count == 0 {
    []
  } else {
    needs.map(need => Need { ..need, stems: need.stems * count })
  }
}

// Returns how many can be made along with the earlier batches, and some flowers that one more would
// run out of.
fn most_that_fit(spare: [Size], earlier: [Need], needs: [Need]) -> (Size, List<Size>) {
  limits = needs.map(need => need.choices.sum(flower => spare[flower]) / need.stems)
  tightest = limits.find_min_by(limit => limit) else panic("a bouquet has stems")
  var low = 0, high = limits[tightest], scarce = copy needs[tightest].choices
  while low < high {
    middle = (low + high + 1) / 2
    if flows.shortages(spare, earlier + batch(needs, middle)).first() is some(shortage) {
      (high, scarce) = (middle - 1, shortage.flowers)
    } else {
      low = middle
    }
  }

  (low, scarce)
}
