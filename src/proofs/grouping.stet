// Why `group` cuts the frames where it should.
part of grouping

// As `starts_burst`, going by the handovers among the first `count` frames.
spec fn starts_so_far(frames: [Frame], gap: Duration, at: Int, count: Int) -> Bool {
  follows_pause(frames, gap, at) or any to in at..count {
    any from in 0..at { cuts_at(frames, gap, from, to, at) }
  }
}

// Whether `from` is the last identified frame of the first `count`, and no pause has come since.
spec fn is_open(frames: [Frame], gap: Duration, from: Int, count: Int) -> Bool {
  0 <= from < count <= frames.size
    and frames[from].identified is not none
    and every at in from + 1..count {
      frames[at].identified is none and not follows_pause(frames, gap, at)
    }
}

// As `is_grouping`, for the first `count` frames and a list of where bursts start.
spec fn is_cut_by(frames: [Frame], is_first: [Bool], count: Int, bursts: [Burst]) -> Bool {
  count <= frames.size == is_first.size
    and frames_before(bursts, bursts.size) == count
    and every position, burst in bursts {
      burst.size > 0 and every index, frame in burst {
        at = frames_before(bursts, position) + index
        0 <= at < count and frame == frames[at] and is_first[at] == (index == 0)
      }
    }
}

proof fn one_more_frame(
  frames: [Frame],
  is_first: [Bool],
  at: Int,
  earlier: [Burst],
  bursts: [Burst],
) {
  require 0 <= at < frames.size, is_cut_by(frames, is_first, at, earlier)

  spec last = bursts.size - 1

  require last >= 0, bursts.size == earlier.size + if is_first[at] { 1 } else { 0 }
  require bursts[..last] == earlier[..last]
  require bursts[last] == if is_first[at] { [frames[at]] } else { earlier[last] + [frames[at]] }

  claim is_cut_by(frames, is_first, at + 1, bursts)
}

proof fn piece_changes(frames: [Frame], from: Int, to: Int) {
  require 0 <= from <= to < frames.size, frames[from].piece_time != frames[to].piece_time
  claim any at in from + 1..to + 1 { frames[at].piece_time != frames[at - 1].piece_time }
  decreases to - from

  if frames[to].piece_time == frames[to - 1].piece_time { piece_changes(frames, from, to - 1) }
}

// Between frames of different pupils there's a pause or a handover, and so the start of a burst.
proof fn pupils_are_parted(frames: [Frame], gap: Duration, from: Int, to: Int) {
  require 0 <= from < to < frames.size
  require frames[from].identified is not none, frames[to].identified is not none
  require every at in from + 1..to + 1 { not starts_burst(frames, gap, at) }
  claim frames[from].identified == frames[to].identified
  decreases to - from

  prove every at in from + 1..to {
    if frames[at].identified is not none { frames[from].identified == frames[to].identified }
  } by {
    pupils_are_parted(frames, gap, from, at)
    pupils_are_parted(frames, gap, at, to)
  }

  if frames[from].piece_time != frames[to].piece_time { piece_changes(frames, from, to) }
}

proof fn bursts_are_unmixed(frames: [Frame], gap: Duration, bursts: [Burst]) {
  require is_grouping(frames, gap, bursts)
  claim every position in 0..bursts.size { is_unmixed(bursts[position]) } by {
    burst = bursts[position]
    first = frames_before(bursts, position)

    prove every to in 0..burst.size {
      every from in 0..to {
        if burst[from].identified is not none and burst[to].identified is not none {
          burst[from].identified == burst[to].identified
        }
      }
    } by {
      pupils_are_parted(frames, gap, first + from, first + to)
    }
  }
}

// Whether the frames are in order of time, and each time is still a piece of its own.
pub spec fn is_untied(frames: [Frame]) -> Bool {
  every to in 0..frames.size {
    frames[to].piece_time == frames[to].taken
      and every from in 0..to { frames[from].taken <= frames[to].taken }
  }
}

// Whether the retakes among the first `count` frames have joined the piece before them.
pub spec fn is_tied_up_to(
  untied: [Frame],
  retakes: Set<Moment>,
  frames: [Frame],
  count: Int,
) -> Bool {
  frames.size == untied.size and every at in 0..frames.size {
    joins = 0 < at < count and retakes.has(untied[at].taken)
    frames[at] == Frame {
      ..untied[at],
      piece_time: if joins { frames[at - 1].piece_time } else { untied[at].taken },
    }
  }
}

proof fn ties_make_pieces(untied: [Frame], retakes: Set<Moment>, frames: [Frame]) {
  require is_untied(untied), is_tied_up_to(untied, retakes, frames, frames.size)
  claim has_pieces(frames) and are_tied_by(frames, retakes)

  prove every to in 0..frames.size {
    every from in 0..to + 1 {
      frames[from].piece_time <= frames[to].piece_time
        and (frames[from].piece_time == frames[to].piece_time) == every at in from + 1..to + 1 {
          frames[at].taken == frames[from].taken or retakes.has(frames[at].taken)
        }
    }
  } by {
    piece_lasts_through_retakes(untied, retakes, frames, from, to)
  }
}

proof fn piece_has_a_first_frame(untied: [Frame], retakes: Set<Moment>, frames: [Frame], to: Int) {
  require is_untied(untied),
    is_tied_up_to(untied, retakes, frames, frames.size),
    0 <= to < frames.size
  claim any first in 0..to + 1 {
    frames[first].taken == frames[first].piece_time == frames[to].piece_time
  }

  claim frames[to].piece_time <= frames[to].taken
  decreases to

  if to > 0 { piece_has_a_first_frame(untied, retakes, frames, to - 1) }
}

proof fn piece_lasts_through_retakes(
  untied: [Frame],
  retakes: Set<Moment>,
  frames: [Frame],
  from: Int,
  to: Int,
) {
  require is_untied(untied), is_tied_up_to(untied, retakes, frames, frames.size)
  require 0 <= from <= to < frames.size
  claim frames[from].piece_time <= frames[to].piece_time
  claim (frames[from].piece_time == frames[to].piece_time) == every at in from + 1..to + 1 {
    frames[at].taken == frames[from].taken or retakes.has(frames[at].taken)
  }

  decreases to - from

  if from < to {
    piece_lasts_through_retakes(untied, retakes, frames, from, to - 1)
    piece_has_a_first_frame(untied, retakes, frames, to - 1)
  }
}
