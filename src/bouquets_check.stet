// The check that one more bouquet couldn't be made, and the proof that passing it is enough.
//
// As with an order that's turned down, there have to be some flowers that would run out.
part of bouquets

// `higher_counts` has the counts of the kinds that are above this one.
fn is_the_most(
  spare: [Size],
  kinds: [List<Need>],
  higher_counts: [Size],
  count: Size,
  flowers: [Size],
) -> Bool {
  require higher_counts.size < kinds.size

  claim if result {
    every rival: Bouquets {
      if follows_recipes(spare, kinds, rival)
          and keeps_up(rival.counts, higher_counts, higher_counts.size) {
        rival.counts[higher_counts.size] <= count
      }
    }
  }

  index = higher_counts.size
  var wanted = 0
  for higher, made in higher_counts {
    invariant wanted == demand(kinds, higher_counts, flowers, higher)

    wanted += made * confined_stems(kinds[higher], flowers)
  }

  wanted += (count + 1) * confined_stems(kinds[index], flowers)
  if not flowers.all(flower => flower < spare.size) { return false }
  if wanted <= flowers.sum(flower => spare[flower]) { return false }

  prove every rival: Bouquets {
    if follows_recipes(spare, kinds, rival) and keeps_up(rival.counts, higher_counts, index) {
      rival.counts[index] <= count
    }
  } by {
    if rival.counts[index] > count {
      outcomes = rival.batches.outcomes
      demand_is_used(spare, kinds, higher_counts, rival, flowers, index)
      batch_is_given(outcomes[index], kinds[index], rival.counts[index], count + 1, flowers)
      allocation.use_is_within_stock(spare, outcomes, flowers)
    }
  }

  true
}

// The stems that have to come from these flowers, for the bouquets of the first `size` kinds.
spec fn demand(kinds: [List<Need>], counts: [Size], flowers: [Size], size: Int) -> Int {
  require size <= counts.size, size <= kinds.size

  if size <= 0 { return 0 }
  demand(kinds, counts, flowers, size - 1)
    + counts[size - 1] * stems_confined(kinds[size - 1], flowers)
}

proof fn lines_are_picked(
  shares: [List<Pick>],
  recipe: [Need],
  count: Int,
  least: Int,
  flowers: [Size],
) {
  require shares.size == recipe.size, 0 <= least <= count
  require every line in 0..recipe.size { meets_times(shares[line], recipe[line], count) }
  claim least * stems_confined(recipe, flowers) <= shares.sum(picks => picked_among(picks, flowers))

  if recipe.size > 0 {
    last = recipe.size - 1
    lines_are_picked(shares[..last], recipe[..last], count, least, flowers)
  }
}

// A batch has the stems for `least` bouquets, if it makes that many or more.
proof fn batch_is_given(outcome: Outcome, recipe: [Need], count: Int, least: Int, flowers: [Size]) {
  require is_batch(outcome, recipe, count), 0 <= least <= count
  claim least * stems_confined(recipe, flowers) <= given_among(outcome, flowers)

  if count > 0 and outcome is :filled(shares) {
    lines_are_picked(shares, recipe, count, least, flowers)
  }
}

proof fn demand_is_used(
  spare: [Size],
  kinds: [List<Need>],
  ours: [Size],
  rival: Bouquets,
  flowers: [Size],
  size: Int,
) {
  require follows_recipes(spare, kinds, rival), 0 <= size <= ours.size <= kinds.size
  require keeps_up(rival.counts, ours, size)
  claim demand(kinds, ours, flowers, size)
    <= rival.batches.outcomes[..size].sum(outcome => given_among(outcome, flowers))

  if size > 0 {
    last = size - 1
    demand_is_used(spare, kinds, ours, rival, flowers, last)
    batch_is_given(
      rival.batches.outcomes[last],
      kinds[last],
      rival.counts[last],
      ours[last],
      flowers,
    )
  }
}
