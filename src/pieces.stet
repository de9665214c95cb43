// Splits the stems of an order, or of a batch of shop bouquets, among its pieces.
//
// A line's stems are dealt round one at a time, so piece p gets those at p, p + count, and so on.
// A batch can have billions of pieces, so this works that out for each group of like pieces.
import ./allocation { stems_picked }
import ./needs { Pick }

part pieces_rules

// So many pieces in a row that are alike, with the picks for each line of one of them.
pub data Group { count: Size, shares: List<List<Pick>> }

// `shares` has each line's picks for all the pieces together, in the order that they're dealt.
pub fn deal(shares: [List<Pick>], count: Size) -> List<Group> {
  require count > 0, shares.all(picks => has_each_flower_once(picks))

  // Every piece is in one group, and has an equal part of each line.
  claim result.sum(group => group.count) == count
  claim every group in result { is_a_piece(group.shares, shares, count) }

  // The pieces add up to the stems that they were given.
  claim every line, picks in shares {
    every flower: Size {
      stems_in(result, line, flower) == stems_picked(picks, flower)
    }
  }

  // Within a line, two pieces differ by at most one stem of any flower.
  claim every one in result {
    every other in result { has_at_most_one_more(one.shares, other.shares) }
  }

  var groups = List<Group>(), first: Size = 0
  while first < count {
    invariant first <= count and groups.sum(group => group.count) == first
    invariant every group in groups { is_a_piece(group.shares, shares, count) }
    invariant every line, picks in shares {
      every flower: Size {
        stems_in(groups, line, flower) == dealt_before(picks, count, first, flower)
      }
    }

    var end = count
    for line, picks in shares {
      invariant first < end <= count
      invariant every done in 0..line { none_runs_out(shares[done], count, first, end) }

      end = min(end, next_unlike(picks, count, first))
    }

    group = Group { count: end - first, shares: shares.map(picks => hand(picks, count, first)) }
    prove every line, picks in shares {
      every flower: Size {
        dealt_before(picks, count, end, flower)
          == dealt_before(picks, count, first, flower)
            + group.count * stems_picked(group.shares[line], flower)
      }
    } by {
      like_pieces_add_up(picks, count, first, end, flower)
    }

    groups.push(group)
    first = end
  }

  groups
}

fn has_each_flower_once(picks: [Pick]) -> Bool {
  claim result == lists_each_once(picks)

  every later in 0..picks.size {
    every earlier in 0..later { picks[earlier].flower != picks[later].flower }
  }
}

// A piece is unlike the one before it if that got the last stem of a flower.
fn next_unlike(picks: [Pick], count: Size, piece: Size) -> Size {
  require piece < count

  claim piece < result <= count and none_runs_out(picks, count, piece, result)

  var next = count, dealt = 0
  for at, pick in picks {
    invariant dealt == total(picks[..at]) and piece < next <= count
    invariant none_runs_out(picks[..at], count, piece, next)

    dealt += pick.stems
    if dealt % count > piece { next = min(next, dealt % count) }
  }

  next
}

// What one piece gets of a line.
fn hand(picks: [Pick], count: Size, piece: Size) -> List<Pick> {
  proved require piece < count, lists_each_once(picks)

  claim every flower: Size {
    stems_picked(result, flower) == dealt_to(picks, count, piece, flower)
  }

  claim is_equal_part(result, picks, count)

  var held = List<Pick>(), dealt = 0
  for at, pick in picks {
    invariant dealt == total(picks[..at]) and total(held) == held_by(dealt, count, piece)
    invariant every flower: Size {
      stems_picked(held, flower) == dealt_to(picks[..at], count, piece, flower)
    }

    stems = stems_of_first(dealt + pick.stems, count, piece) - stems_of_first(dealt, count, piece)
    if stems > 0 { held.push(Pick { ..pick, stems }) }
    dealt += pick.stems
  }

  prove every flower: Size { is_rounded_part(held, picks, count, flower) } by {
    each_flower_is_spread(picks, count, piece, flower)
  }

  held
}

// How many stems a piece has once so many have been dealt.
fn stems_of_first(dealt: Int, count: Size, piece: Size) -> Int {
  dealt / count + if piece < dealt % count { 1 } else { 0 }
}
