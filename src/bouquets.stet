// Makes shop bouquets from the stems that the orders leave.
import ./allocation { Allocation }
import ./flows
import ./needs { Need }

// Each kind of bouquet is one batch, whose outcome has the stems for all of its bouquets together.
pub data Bouquets { counts: List<Size>, batches: Allocation }

// Makes as many as possible of the first kind, then of the second, and so on.
pub fn make(spare: [Size], kinds: [List<Need>]) -> Bouquets {
  require kinds.all(needs => needs.size > 0)

  // Every spare stem is in one batch or is still left over.
  claim result.batches.leftover.size == spare.size
  claim every flower in 0..spare.size {
    allocation.stems_used(result.batches.outcomes, flower) + result.batches.leftover[flower]
      == spare[flower]
  }

  var counts = List<Size>(), batches = List<List<Need>>(), earlier = List<Need>()
  for needs in kinds {
    count = most_that_fit(spare, earlier, needs)
    counts.push(count)
    batches.push(batch(needs, count))
    earlier.extend(batch(needs, count))
  }

  made = allocation.allocate(spare, batches)
  if made.outcomes.any(outcome => outcome is :short(_)) { panic("a batch was too large") }
  Bouquets { counts, batches: made }
}

fn batch(needs: [Need], count: Size) -> List<Need> {
  if count == 0 {
    []
  } else {
    needs.map(need => Need { ..need, stems: need.stems * count })
  }
}

fn most_that_fit(spare: [Size], earlier: [Need], needs: [Need]) -> Size {
  limits = needs.map(need => need.choices.sum(flower => spare[flower]) / need.stems)
  var low = 0, high = limits.min() else panic("a bouquet has stems")
  while low < high {
    middle = (low + high + 1) / 2
    fits = flows.shortages(spare, earlier + batch(needs, middle)).is_empty()
    if fits { low = middle } else { high = middle - 1 }
  }

  low
}
