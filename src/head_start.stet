// Decides what on the bench list can be made before the shopping list is bought. The bench only
// knows the stems in hand, so it may give out some that the list is counting on for another order.
import ./allocation { Outcome, stems_given, stems_used }

// `now` has what each arrangement gets on the bench, and `later` what it gets once the list is
// bought, when `spare` is left over. From the top, one may go ahead if there are enough spare stems
// for it to have the first in place of the second.
pub fn may_go_ahead(now: [Outcome], later: [Outcome], spare: [Size]) -> List<Bool> {
  require now.size == later.size

  // If those are made now, there are still the stems that all the others were promised.
  claim result.size == now.size
  claim every flower in 0..spare.size {
    extra_stems(now, later, result, flower, now.size) <= spare[flower]
  }

  // Only one that's made can go ahead, and it does if it would get the same stems by waiting.
  claim every index, outcome in now {
    if outcome.count == 0 { not result[index] } else { result[index] or outcome != later[index] }
  }

  var left = spare.map(stems => Int(stems)), answers = List<Bool>()
  for index, outcome in now {
    invariant answers.size == index and left.size == spare.size
    invariant every flower in 0..spare.size {
      left[flower] >= 0
        and left[flower] == spare[flower] - extra_stems(now, later, answers, flower, index)
    }

    after = List.filled_by(left.size, flower => {
      left[flower] + later[index].stems_of(flower) - outcome.stems_of(flower)
    })

    goes_ahead = outcome.count > 0 and after.all(stems => stems >= 0)
    if goes_ahead { left = after }
    answers.push(goes_ahead)
  }

  answers
}

// How many more stems of a flower the first `count` arrangements take, for those that go ahead.
spec fn extra_stems(
  now: [Outcome],
  later: [Outcome],
  goes_ahead: [Bool],
  flower: Int,
  count: Int,
) -> Int {
  range_list(0, count).sum(index => {
    if goes_ahead[index] {
      stems_given(now[index], flower) - stems_given(later[index], flower)
    } else {
      0
    }
  })
}

// The stems of a flower in the arrangements that don't go ahead.
pub fn stems_kept_back(now: [Outcome], goes_ahead: [Bool], flower: Size) -> Int {
  require now.size == goes_ahead.size

  claim result >= 0 and result + stems_gone(now, goes_ahead, flower) == stems_used(now, flower)

  var total = 0
  for index, outcome in now {
    if not goes_ahead[index] { total += outcome.stems_of(flower) }
  }

  total
}

// The stems of a flower in the arrangements that do.
pub spec fn stems_gone(now: [Outcome], goes_ahead: [Bool], flower: Int) -> Int {
  range_list(0, now.size)
    .sum(index => if goes_ahead[index] { stems_given(now[index], flower) } else { 0 })
}
