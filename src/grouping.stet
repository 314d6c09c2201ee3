// Groups pictures into bursts by the pauses between them.
part proofs/grouping

import ./align { BurstSummary, Pupil }

// One dated picture, whose position in the roll is `picture`. A shot is all the frames of one time.
pub data Frame {
  picture: Size,
  taken: Moment,
  identified: Pupil?,
  // When its piece was first shot, which is earlier than `taken` just if it's tied as a retake.
  piece_time: Moment,
}

// Pictures that go to the same place, in the order that they were taken.
pub type Burst = List<Frame>

// What one burst shows: a piece and its retakes, or all of a pupil's pieces.
pub table Subject | usual_gap: Duration {
  piece           | 3s
  turn            | 15s
}

pub spec fn follows_pause(frames: [Frame], gap: Duration, at: Int) -> Bool {
  not 0 < at < frames.size
    or (frames[at].taken - frames[at - 1].taken > gap
      and frames[at].piece_time != frames[at - 1].piece_time)
}

// Whether two frames are different pupils', with no pause and no identified frame between them.
pub spec fn is_handover(frames: [Frame], gap: Duration, from: Int, to: Int) -> Bool {
  0 <= from < to < frames.size
    and frames[from].identified is not none
    and frames[to].identified is not none
    and frames[from].identified != frames[to].identified
    and (every at in from + 1..to { frames[at].identified is none })
    and every at in from + 1..to + 1 { not follows_pause(frames, gap, at) }
}

// Whether a handover cuts before `at`. Frames of one piece are only parted if it has to be.
pub spec fn cuts_at(frames: [Frame], gap: Duration, from: Int, to: Int, at: Int) -> Bool {
  is_handover(frames, gap, from, to)
    and from < at <= to
    and (frames[at].piece_time != frames[at - 1].piece_time
      or frames[from].piece_time == frames[to].piece_time)
}

pub spec fn starts_burst(frames: [Frame], gap: Duration, at: Int) -> Bool {
  follows_pause(frames, gap, at) or any to in at..frames.size {
    any from in 0..at { cuts_at(frames, gap, from, to, at) }
  }
}

// How many frames the first `count` bursts have.
pub spec fn frames_before(bursts: [Burst], count: Int) -> Int {
  if not 0 <= count <= bursts.size { return 0 }
  bursts[..count].sum(burst => burst.size)
}

// Whether `bursts` are the `frames`, in order, cut before each that starts a burst and nowhere
// else.
pub spec fn is_grouping(frames: [Frame], gap: Duration, bursts: [Burst]) -> Bool {
  frames_before(bursts, bursts.size) == frames.size and every position, burst in bursts {
    burst.size > 0 and every index, frame in burst {
      at = frames_before(bursts, position) + index
      0 <= at < frames.size
        and frame == frames[at]
        and starts_burst(frames, gap, at) == (index == 0)
    }
  }
}

pub spec fn is_unmixed(frames: [Frame]) -> Bool {
  every one in frames {
    every other in frames {
      one.identified is none or other.identified is none or one.identified == other.identified
    }
  }
}

// Whether two frames have one piece just if each time after the first, up to the second, is a
// retake's.
pub spec fn are_tied_by(frames: [Frame], retakes: Set<Moment>) -> Bool {
  every to in 0..frames.size {
    every from in 0..to + 1 {
      (frames[from].piece_time == frames[to].piece_time) == every at in from + 1..to + 1 {
        frames[at].taken == frames[from].taken or retakes.has(frames[at].taken)
      }
    }
  }
}

// Whether the pieces are in order, and each is known by the time of one of its own frames.
pub spec fn has_pieces(frames: [Frame]) -> Bool {
  every to in 0..frames.size {
    (every from in 0..to { frames[from].piece_time <= frames[to].piece_time })
      and any first in 0..to + 1 {
        frames[first].taken == frames[first].piece_time == frames[to].piece_time
      }
  }
}

// Whether a piece was shot again at another time.
pub spec fn is_chain(frames: [Frame], piece_time: Moment) -> Bool {
  any frame in frames { frame.piece_time == piece_time and frame.taken != piece_time }
}

pub spec fn mixes_chain(frames: [Frame], one: Frame, other: Frame) -> Bool {
  one.piece_time == other.piece_time
    and is_chain(frames, one.piece_time)
    and one.identified is not none
    and other.identified is not none
    and one.identified != other.identified
}

pub spec fn has_mixed_chain(frames: [Frame]) -> Bool {
  any one in frames {
    any other in frames { mixes_chain(frames, one, other) }
  }
}

// `frames` are in the order that they were taken. Those at the times of `retakes` join the piece
// before them.
pub fn tie(take frames: List<Frame>, retakes: Set<Moment>) -> List<Frame> {
  proved require is_untied(frames)
  claim is_tied_up_to(old frames, retakes, result, result.size)
  claim has_pieces(result) and are_tied_by(result, retakes)

  spec untied = frames
  for at in 1..frames.size {
    // The frame before has its final piece time, so a whole chain gets the time of its first shot.
    invariant is_tied_up_to(untied, retakes, frames, at)

    if retakes.has(frames[at].taken) { frames[at].piece_time = frames[at - 1].piece_time }
  }

  proof ties_make_pieces(untied, retakes, frames)
  frames
}

// `frames` are in the order that they were taken, and a pause longer than `gap` ends a burst,
// unless a retake follows it.
//
// If two frames in a burst were identified as different pupils', the pauses have failed to show
// where the pupil changed. So each frame between the two becomes a burst, for the alignment to
// place. The frames of one piece, such as a raw file and its JPEG, stay together unless the two
// identified frames are both among them.
pub fn group(frames: [Frame], gap: Duration) -> List<Burst> {
  claim is_grouping(frames, gap, result)

  // A burst goes to one pupil, so it must never hold work that's known to be two pupils'.
  claim every each in result { is_unmixed(each) }

  is_first = find_starts(frames, gap)
  var bursts = List<Burst>()
  for at, frame in frames {
    // The bursts so far are the frames so far, cut wherever `is_first` says.
    invariant is_cut_by(frames, is_first, at, bursts)

    spec earlier = bursts
    if is_first[at] { bursts.push([frame]) } else { bursts[bursts.size - 1].push(frame) }
    proof one_more_frame(frames, is_first, at, earlier, bursts)
  }

  proof bursts_are_unmixed(frames, gap, bursts)
  bursts
}

fn find_starts(frames: [Frame], gap: Duration) -> List<Bool> {
  claim result.size == frames.size
  claim every at in 0..frames.size { result[at] == starts_burst(frames, gap, at) }

  var is_first = List.filled_by(frames.size, at => {
    at == 0
      or (frames[at].taken - frames[at - 1].taken > gap
        and frames[at].piece_time != frames[at - 1].piece_time)
  })

  var last_identified: Size? = none
  for at, frame in frames {
    invariant every each in 0..frames.size {
      is_first[each] == starts_so_far(frames, gap, each, at)
    }

    invariant if last_identified is some(last) { is_open(frames, gap, last, at) }
    invariant every from in 0..at {
      if is_open(frames, gap, from, at) { last_identified == from }
    }

    if is_first[at] { last_identified = none }
    if frame.identified is none { continue }
    if last_identified is some(last) and frames[last].identified != frame.identified {
      is_one_piece = frames[last].piece_time == frame.piece_time
      for between in last + 1..at + 1 {
        if is_one_piece or frames[between].piece_time != frames[between - 1].piece_time {
          is_first[between] = true
        }
      }
    }

    last_identified = at
  }

  is_first
}

// Returns two frames in a chain of retakes that were identified as different pupils'.
pub fn find_mixed_chain(frames: [Frame]) -> (Frame, Frame)? {
  proved require has_pieces(frames)
  claim (result is not none) == has_mixed_chain(frames)
  claim if result is some((one, other)) { mixes_chain(frames, one, other) }

  chains =
    Set.of(frames.filter(frame => frame.piece_time != frame.taken).map(frame => frame.piece_time))
  known = frames.filter(frame => frame.identified is not none and chains.has(frame.piece_time))
  prove every to in 0..known.size {
    every from in 0..to { known[from].piece_time <= known[to].piece_time }
  }

  prove every frame in frames {
    chains.has(frame.piece_time) == is_chain(frames, frame.piece_time)
  }

  for at in 1..known.size {
    invariant every to in 0..min(at, known.size) {
      every from in 0..to {
        if known[from].piece_time == known[to].piece_time {
          known[from].identified == known[to].identified
        }
      }
    }

    if known[at - 1].piece_time == known[at].piece_time
        and known[at - 1].identified != known[at].identified {
      return (known[at - 1], known[at])
    }
  }

  none
}

// Returns what the alignment needs to know of a burst.
pub fn summary(frames: [Frame], subject: Subject) -> BurstSummary {
  claim every frame in frames {
    if is_unmixed(frames) and frame.identified is not none { result.identified == frame.identified }
  }

  claim result.identified is none or any frame in frames { frame.identified == result.identified }
  claim if subject is :piece { result.pieces == 1 }

  pieces = match subject {
    :piece => 1
    // A raw file and its JPEG show one piece, and so does a chain of retakes.
    :turn => Set.of(frames.map(frame => frame.piece_time)).size
  }

  BurstSummary {
    pieces: u32(pieces),
    identified: frames.filter_map(frame => frame.identified).first(),
  }
}
