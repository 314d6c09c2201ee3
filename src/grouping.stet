// Groups pictures into bursts by the pauses between them.
part proofs/grouping

import ./align { BurstSummary, Pupil }

// A dated picture. `picture` is its position in the roll.
pub data Shot {
  picture: Size,
  taken: Moment,
  identified: Pupil?,
  // When its piece was first shot, which is earlier than `taken` just if it's tied as a retake.
  piece: Moment,
}

// Pictures that go to the same place, in the order that they were taken.
pub type Burst = List<Shot>

// What one burst shows: a piece and its retakes, or all of a pupil's pieces.
pub table Subject | usual_gap: Duration {
  piece           | 3s
  turn            | 15s
}

pub spec fn follows_pause(shots: [Shot], gap: Duration, at: Int) -> Bool {
  not 0 < at < shots.size
    or (shots[at].taken - shots[at - 1].taken > gap and shots[at].piece != shots[at - 1].piece)
}

// Whether two shots are different pupils', with no pause and no identified shot between them.
pub spec fn is_handover(shots: [Shot], gap: Duration, from: Int, to: Int) -> Bool {
  0 <= from < to < shots.size
    and shots[from].identified is not none
    and shots[to].identified is not none
    and shots[from].identified != shots[to].identified
    and (every at in from + 1..to { shots[at].identified is none })
    and every at in from + 1..to + 1 { not follows_pause(shots, gap, at) }
}

// Whether a handover cuts before `at`. Shots of one piece are only parted if it has to be.
pub spec fn cuts_at(shots: [Shot], gap: Duration, from: Int, to: Int, at: Int) -> Bool {
  is_handover(shots, gap, from, to)
    and from < at <= to
    and (shots[at].piece != shots[at - 1].piece or shots[from].piece == shots[to].piece)
}

pub spec fn starts_burst(shots: [Shot], gap: Duration, at: Int) -> Bool {
  follows_pause(shots, gap, at) or any to in at..shots.size {
    any from in 0..at { cuts_at(shots, gap, from, to, at) }
  }
}

// How many shots the first `count` bursts have.
pub spec fn shots_before(bursts: [Burst], count: Int) -> Int {
  if not 0 <= count <= bursts.size { return 0 }
  bursts[..count].sum(burst => burst.size)
}

// Whether `bursts` are the `shots`, in order, cut before each that starts a burst and nowhere else.
pub spec fn is_grouping(shots: [Shot], gap: Duration, bursts: [Burst]) -> Bool {
  shots_before(bursts, bursts.size) == shots.size and every position, burst in bursts {
    burst.size > 0 and every index, shot in burst {
      at = shots_before(bursts, position) + index
      0 <= at < shots.size and shot == shots[at] and starts_burst(shots, gap, at) == (index == 0)
    }
  }
}

pub spec fn is_unmixed(shots: [Shot]) -> Bool {
  every one in shots {
    every other in shots {
      one.identified is none or other.identified is none or one.identified == other.identified
    }
  }
}

// Whether two shots have one piece just if each time after the first, up to the second, is a
// retake's.
pub spec fn are_tied_by(shots: [Shot], retakes: Set<Moment>) -> Bool {
  every to in 0..shots.size {
    every from in 0..to + 1 {
      (shots[from].piece == shots[to].piece) == every at in from + 1..to + 1 {
        shots[at].taken == shots[from].taken or retakes.has(shots[at].taken)
      }
    }
  }
}

// Whether the pieces are in order, and each is known by the time of one of its own shots.
pub spec fn has_pieces(shots: [Shot]) -> Bool {
  every to in 0..shots.size {
    (every from in 0..to { shots[from].piece <= shots[to].piece })
      and any first in 0..to + 1 { shots[first].taken == shots[first].piece == shots[to].piece }
  }
}

// Whether a piece was shot again at another time.
pub spec fn is_chain(shots: [Shot], piece: Moment) -> Bool {
  any shot in shots { shot.piece == piece and shot.taken != piece }
}

pub spec fn mixes_chain(shots: [Shot], one: Shot, other: Shot) -> Bool {
  one.piece == other.piece
    and is_chain(shots, one.piece)
    and one.identified is not none
    and other.identified is not none
    and one.identified != other.identified
}

pub spec fn has_mixed_chain(shots: [Shot]) -> Bool {
  any one in shots {
    any other in shots { mixes_chain(shots, one, other) }
  }
}

// `shots` are in the order that they were taken. Those at the times of `retakes` join the piece
// before them.
pub fn tie(take shots: List<Shot>, retakes: Set<Moment>) -> List<Shot> {
  proved require is_untied(shots)
  claim is_tied_up_to(old shots, retakes, result, result.size)
  claim has_pieces(result) and are_tied_by(result, retakes)

  spec untied = shots
  for at in 1..shots.size {
    // The shot before has its final piece, so a whole chain gets the time of its first shot.
    invariant is_tied_up_to(untied, retakes, shots, at)

    if retakes.has(shots[at].taken) { shots[at].piece = shots[at - 1].piece }
  }

  proof ties_make_pieces(untied, retakes, shots)
  shots
}

// `shots` are in the order that they were taken, and a pause longer than `gap` ends a burst, unless
// a retake follows it.
//
// If two shots in a burst were identified as different pupils', the pauses have failed to show
// where the pupil changed. So each shot between the two becomes a burst, for the alignment to
// place. The shots of one piece, such as a raw file and its JPEG, stay together unless the two
// identified shots are both among them.
pub fn group(shots: [Shot], gap: Duration) -> List<Burst> {
  claim is_grouping(shots, gap, result)

  // A burst goes to one pupil, so it must never hold work that's known to be two pupils'.
  claim every each in result { is_unmixed(each) }

  is_first = find_starts(shots, gap)
  var bursts = List<Burst>()
  for at, shot in shots {
    // The bursts so far are the shots so far, cut wherever `is_first` says.
    invariant is_cut_by(shots, is_first, at, bursts)

    spec earlier = bursts
    if is_first[at] { bursts.push([shot]) } else { bursts[bursts.size - 1].push(shot) }
    proof one_more_shot(shots, is_first, at, earlier, bursts)
  }

  proof bursts_are_unmixed(shots, gap, bursts)
  bursts
}

fn find_starts(shots: [Shot], gap: Duration) -> List<Bool> {
  claim result.size == shots.size
  claim every at in 0..shots.size { result[at] == starts_burst(shots, gap, at) }

  var is_first = List.filled_by(shots.size, at => {
    at == 0
      or (shots[at].taken - shots[at - 1].taken > gap and shots[at].piece != shots[at - 1].piece)
  })

  var last_identified: Size? = none
  for at, shot in shots {
    invariant every each in 0..shots.size { is_first[each] == starts_so_far(shots, gap, each, at) }
    invariant if last_identified is some(last) { is_open(shots, gap, last, at) }
    invariant every from in 0..at {
      if is_open(shots, gap, from, at) { last_identified == from }
    }

    if is_first[at] { last_identified = none }
    if shot.identified is none { continue }
    if last_identified is some(last) and shots[last].identified != shot.identified {
      is_one_piece = shots[last].piece == shot.piece
      for between in last + 1..at + 1 {
        if is_one_piece or shots[between].piece != shots[between - 1].piece {
          is_first[between] = true
        }
      }
    }

    last_identified = at
  }

  is_first
}

// Returns two shots in a chain of retakes that were identified as different pupils'.
pub fn find_mixed_chain(shots: [Shot]) -> (Shot, Shot)? {
  proved require has_pieces(shots)
  claim (result is not none) == has_mixed_chain(shots)
  claim if result is some((one, other)) { mixes_chain(shots, one, other) }

  chains = Set.of(shots.filter(shot => shot.piece != shot.taken).map(shot => shot.piece))
  known = shots.filter(shot => shot.identified is not none and chains.has(shot.piece))
  prove every to in 0..known.size {
    every from in 0..to { known[from].piece <= known[to].piece }
  }

  prove every shot in shots { chains.has(shot.piece) == is_chain(shots, shot.piece) }
  for at in 1..known.size {
    invariant every to in 0..min(at, known.size) {
      every from in 0..to {
        if known[from].piece == known[to].piece { known[from].identified == known[to].identified }
      }
    }

    if known[at - 1].piece == known[at].piece and known[at - 1].identified != known[at].identified {
      return (known[at - 1], known[at])
    }
  }

  none
}

// Returns what the alignment needs to know of a burst.
pub fn summary(shots: [Shot], subject: Subject) -> BurstSummary {
  claim every shot in shots {
    if is_unmixed(shots) and shot.identified is not none { result.identified == shot.identified }
  }

  claim result.identified is none or any shot in shots { shot.identified == result.identified }
  claim if subject is :piece { result.pieces == 1 }

  pieces = match subject {
    :piece => 1
    // A raw file and its JPEG show one piece, and so does a chain of retakes.
    :turn => Set.of(shots.map(shot => shot.piece)).size
  }

  BurstSummary {
    pieces: u32(pieces),
    identified: shots.filter_map(shot => shot.identified).first(),
  }
}
