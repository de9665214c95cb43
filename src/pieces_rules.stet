// What the claims about dealing mean, and why they hold. Nothing here is run.
part of pieces

// Whether these could be the lines of one of so many pieces that share these stems.
spec fn is_a_piece(piece: [List<Pick>], shares: [List<Pick>], count: Int) -> Bool {
  piece.size == shares.size
    and every line, picks in shares { is_equal_part(piece[line], picks, count) }
}

// A piece has just its recipe's number of stems, and only flowers that the line was given.
spec fn is_equal_part(held: [Pick], picks: [Pick], count: Int) -> Bool {
  count > 0
    and (total(picks) % count != 0 or total(held) == total(picks) / count)
    and every flower: Size { is_rounded_part(held, picks, count, flower) }
}

// Whether a piece has its part of a flower's stems, rounded down or one more.
spec fn is_rounded_part(held: [Pick], picks: [Pick], count: Int, flower: Int) -> Bool {
  require count > 0

  given = stems_picked(picks, flower)
  given / count <= stems_picked(held, flower) <= given / count + if given > 0 { 1 } else { 0 }
}

spec fn has_at_most_one_more(one: [List<Pick>], other: [List<Pick>]) -> Bool {
  one.size == other.size and every line, held in one {
    every flower: Size {
      stems_picked(held, flower) <= stems_picked(other[line], flower) + 1
    }
  }
}

spec fn lists_each_once(picks: [Pick]) -> Bool {
  every later in 0..picks.size {
    every earlier in 0..later { picks[earlier].flower != picks[later].flower }
  }
}

spec fn total(picks: [Pick]) -> Int { picks.sum(pick => pick.stems) }

// The stems of a flower that one line has, over all the pieces in these groups.
spec fn stems_in(groups: [Group], line: Int, flower: Int) -> Int {
  groups.sum(group => {
    if 0 <= line < group.shares.size {
      group.count * stems_picked(group.shares[line], flower)
    } else {
      0
    }
  })
}

// The stems of a flower that one piece is dealt.
spec fn dealt_to(picks: [Pick], count: Int, piece: Int, flower: Int) -> Int {
  require count > 0

  last = picks.last() else return 0
  earlier = picks[..picks.size - 1]
  stems = held_by(total(picks), count, piece) - held_by(total(earlier), count, piece)
  dealt_to(earlier, count, piece, flower) + if last.flower == flower { stems } else { 0 }
}

// The stems of a flower that are dealt to all the pieces before this one.
spec fn dealt_before(picks: [Pick], count: Int, piece: Int, flower: Int) -> Int {
  require count > 0

  claim if piece == 0 { result == 0 }
  claim if piece == count { result == stems_picked(picks, flower) }

  last = picks.last() else return 0
  earlier = picks[..picks.size - 1]
  stems = held_before(total(picks), count, piece) - held_before(total(earlier), count, piece)
  dealt_before(earlier, count, piece, flower) + if last.flower == flower { stems } else { 0 }
}

spec fn held_by(dealt: Int, count: Int, piece: Int) -> Int {
  require count > 0

  dealt / count + if piece < dealt % count { 1 } else { 0 }
}

spec fn held_before(dealt: Int, count: Int, piece: Int) -> Int {
  require count > 0

  dealt / count * piece + min(piece, dealt % count)
}

// Whether no flower runs out between these pieces.
spec fn none_runs_out(picks: [Pick], count: Int, first: Int, end: Int) -> Bool {
  require count > 0

  every size in 0..=picks.size { not first < total(picks[..size]) % count < end }
}

proof fn like_pieces_add_up(picks: [Pick], count: Int, first: Int, end: Int, flower: Int) {
  require 0 <= first < end <= count, none_runs_out(picks, count, first, end)
  claim dealt_before(picks, count, end, flower)
    == dealt_before(picks, count, first, flower)
      + (end - first) * dealt_to(picks, count, first, flower)

  if picks.size > 0 {
    earlier = picks[..picks.size - 1]
    like_pieces_add_up(earlier, count, first, end, flower)
    like_pieces_hold_alike(total(picks), count, first, end)
    like_pieces_hold_alike(total(earlier), count, first, end)
  }
}

proof fn like_pieces_hold_alike(dealt: Int, count: Int, first: Int, end: Int) {
  require 0 <= first < end <= count, dealt >= 0, not first < dealt % count < end
  claim held_before(dealt, count, end)
    == held_before(dealt, count, first) + (end - first) * held_by(dealt, count, first)
}

proof fn each_flower_is_spread(picks: [Pick], count: Int, piece: Int, flower: Int) {
  require 0 <= piece < count, lists_each_once(picks)

  spec given = stems_picked(picks, flower)
  claim given / count <= dealt_to(picks, count, piece, flower)
  claim dealt_to(picks, count, piece, flower) <= given / count + if given > 0 { 1 } else { 0 }

  if picks.last() is some(last) {
    earlier = picks[..picks.size - 1]
    each_flower_is_spread(earlier, count, piece, flower)
    if last.flower == flower {
      prove stems_picked(earlier, flower) == 0
      a_run_is_spread(total(earlier), last.stems, count, piece)
    }
  }
}

proof fn a_run_is_spread(dealt: Int, more: Int, count: Int, piece: Int) {
  require 0 <= piece < count, dealt >= 0, more >= 0

  spec gained = held_by(dealt + more, count, piece) - held_by(dealt, count, piece)
  claim more / count <= gained <= more / count + if more > 0 { 1 } else { 0 }
}
