// Why `group` cuts the shots where it should.
part of grouping

// As `starts_burst`, going by the handovers among the first `count` shots.
spec fn starts_so_far(shots: [Shot], gap: Duration, at: Int, count: Int) -> Bool {
  follows_pause(shots, gap, at) or any to in at..count {
    any from in 0..at { cuts_at(shots, gap, from, to, at) }
  }
}

// Whether `from` is the last identified shot of the first `count`, and no pause has come since.
spec fn is_open(shots: [Shot], gap: Duration, from: Int, count: Int) -> Bool {
  0 <= from < count <= shots.size
    and shots[from].identified is not none
    and every at in from + 1..count {
      shots[at].identified is none and not follows_pause(shots, gap, at)
    }
}

// As `is_grouping`, for the first `count` shots and a list of where bursts start.
spec fn is_cut_by(shots: [Shot], is_first: [Bool], count: Int, bursts: [Burst]) -> Bool {
  count <= shots.size == is_first.size
    and shots_before(bursts, bursts.size) == count
    and every position, burst in bursts {
      burst.size > 0 and every index, shot in burst {
        at = shots_before(bursts, position) + index
        0 <= at < count and shot == shots[at] and is_first[at] == (index == 0)
      }
    }
}

proof fn one_more_shot(
  shots: [Shot],
  is_first: [Bool],
  at: Int,
  earlier: [Burst],
  bursts: [Burst],
) {
  require 0 <= at < shots.size, is_cut_by(shots, is_first, at, earlier)

  spec last = bursts.size - 1

  require last >= 0, bursts.size == earlier.size + if is_first[at] { 1 } else { 0 }
  require bursts[..last] == earlier[..last]
  require bursts[last] == if is_first[at] { [shots[at]] } else { earlier[last] + [shots[at]] }

  claim is_cut_by(shots, is_first, at + 1, bursts)
}

proof fn piece_changes(shots: [Shot], from: Int, to: Int) {
  require 0 <= from <= to < shots.size, shots[from].piece != shots[to].piece
  claim any at in from + 1..to + 1 { shots[at].piece != shots[at - 1].piece }
  decreases to - from

  if shots[to].piece == shots[to - 1].piece { piece_changes(shots, from, to - 1) }
}

// Between shots of different pupils there's a pause or a handover, and so the start of a burst.
proof fn pupils_are_parted(shots: [Shot], gap: Duration, from: Int, to: Int) {
  require 0 <= from < to < shots.size
  require shots[from].identified is not none, shots[to].identified is not none
  require every at in from + 1..to + 1 { not starts_burst(shots, gap, at) }
  claim shots[from].identified == shots[to].identified
  decreases to - from

  prove every at in from + 1..to {
    if shots[at].identified is not none { shots[from].identified == shots[to].identified }
  } by {
    pupils_are_parted(shots, gap, from, at)
    pupils_are_parted(shots, gap, at, to)
  }

  if shots[from].piece != shots[to].piece { piece_changes(shots, from, to) }
}

proof fn bursts_are_unmixed(shots: [Shot], gap: Duration, bursts: [Burst]) {
  require is_grouping(shots, gap, bursts)
  claim every position in 0..bursts.size { is_unmixed(bursts[position]) } by {
    burst = bursts[position]
    first = shots_before(bursts, position)

    prove every to in 0..burst.size {
      every from in 0..to {
        if burst[from].identified is not none and burst[to].identified is not none {
          burst[from].identified == burst[to].identified
        }
      }
    } by {
      pupils_are_parted(shots, gap, first + from, first + to)
    }
  }
}

// Whether the shots are in order of time, and each time is still a piece of its own.
pub spec fn is_untied(shots: [Shot]) -> Bool {
  every to in 0..shots.size {
    shots[to].piece == shots[to].taken
      and every from in 0..to { shots[from].taken <= shots[to].taken }
  }
}

// Whether the retakes among the first `count` shots have joined the piece before them.
pub spec fn is_tied_up_to(untied: [Shot], retakes: Set<Moment>, shots: [Shot], count: Int) -> Bool {
  shots.size == untied.size and every at in 0..shots.size {
    joins = 0 < at < count and retakes.has(untied[at].taken)
    shots[at]
      == Shot { ..untied[at], piece: if joins { shots[at - 1].piece } else { untied[at].taken } }
  }
}

proof fn ties_make_pieces(untied: [Shot], retakes: Set<Moment>, shots: [Shot]) {
  require is_untied(untied), is_tied_up_to(untied, retakes, shots, shots.size)
  claim has_pieces(shots) and are_tied_by(shots, retakes)

  prove every to in 0..shots.size {
    every from in 0..to + 1 {
      shots[from].piece <= shots[to].piece
        and (shots[from].piece == shots[to].piece) == every at in from + 1..to + 1 {
          shots[at].taken == shots[from].taken or retakes.has(shots[at].taken)
        }
    }
  } by {
    piece_lasts_through_retakes(untied, retakes, shots, from, to)
  }
}

proof fn piece_has_a_first_shot(untied: [Shot], retakes: Set<Moment>, shots: [Shot], to: Int) {
  require is_untied(untied), is_tied_up_to(untied, retakes, shots, shots.size), 0 <= to < shots.size
  claim any first in 0..to + 1 { shots[first].taken == shots[first].piece == shots[to].piece }
  claim shots[to].piece <= shots[to].taken
  decreases to

  if to > 0 { piece_has_a_first_shot(untied, retakes, shots, to - 1) }
}

proof fn piece_lasts_through_retakes(
  untied: [Shot],
  retakes: Set<Moment>,
  shots: [Shot],
  from: Int,
  to: Int,
) {
  require is_untied(untied), is_tied_up_to(untied, retakes, shots, shots.size)
  require 0 <= from <= to < shots.size
  claim shots[from].piece <= shots[to].piece
  claim (shots[from].piece == shots[to].piece) == every at in from + 1..to + 1 {
    shots[at].taken == shots[from].taken or retakes.has(shots[at].taken)
  }

  decreases to - from

  if from < to {
    piece_lasts_through_retakes(untied, retakes, shots, from, to - 1)
    piece_has_a_first_shot(untied, retakes, shots, to - 1)
  }
}
