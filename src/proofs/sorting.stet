// Why `sort` keeps the rules, given what's proved of grouping and alignment.
part of sorting

// Whether `frames` are those of the dated pictures.
spec fn lists_roll(pictures: [Picture], frames: [Frame]) -> Bool {
  (every frame in frames { is_frame_of(pictures, frame) }) and every at, picture in pictures {
    if picture.taken is not none {
      any frame in frames { frame.picture == at }
    }
  }
}

// As `covers_roll`, while the left-out pictures are still in the bursts.
spec fn covers_dated(pictures: [Picture], bursts: [Burst]) -> Bool {
  (every burst in bursts {
    every frame in burst { is_frame_of(pictures, frame) }
  })
    and (every at, picture in pictures {
      if picture.taken is not none {
        any burst in bursts {
          any frame in burst { frame.picture == at }
        }
      }
    })
    and are_in_order(bursts)
}

proof fn some_burst_has(bursts: [Burst], count: Int, at: Int) {
  require 0 <= count <= bursts.size, 0 <= at < grouping.frames_before(bursts, count)
  claim any position in 0..count {
    0 <= at - grouping.frames_before(bursts, position) < bursts[position].size
  }

  if at < grouping.frames_before(bursts, count - 1) { some_burst_has(bursts, count - 1, at) }
}

proof fn bursts_cover_roll(pictures: [Picture], frames: [Frame], gap: Duration, bursts: [Burst]) {
  require lists_roll(pictures, frames),
    is_in_order(frames),
    grouping.is_grouping(frames, gap, bursts)
  claim covers_dated(pictures, bursts)

  prove every at in 0..frames.size {
    any burst in bursts {
      any frame in burst { frame == frames[at] }
    }
  } by {
    some_burst_has(bursts, bursts.size, at)
  }
}

// Whether `kept` has just those of the `frames` that take part, still in order.
spec fn is_thinned(pictures: [Picture], frames: [Frame], kept: [Frame]) -> Bool {
  (every frame in kept { frames.has(frame) and is_kept(pictures, frame) })
    and (every frame in frames {
      if is_kept(pictures, frame) { kept.has(frame) }
    })
    and if is_in_order(frames) { is_in_order(kept) }
}

spec fn is_kept(pictures: [Picture], frame: Frame) -> Bool {
  frame.picture < pictures.size and takes_part(pictures[frame.picture])
}

proof fn thinning_keeps_bursts(
  pictures: [Picture],
  whole: [Burst],
  thinned: [Burst],
  kept: [Burst],
) {
  require covers_dated(pictures, whole), every burst in whole { grouping.is_unmixed(burst) }
  require thinned.size == whole.size, kept == thinned.filter(burst => not burst.is_empty())
  require every position, burst in whole { is_thinned(pictures, burst, thinned[position]) }
  claim covers_roll(pictures, kept)
  claim every burst in kept { grouping.is_unmixed(burst) }
  claim keeps_bursts(pictures, whole, kept)

  prove are_in_order(thinned)
  prove are_in_order(kept)
  prove every burst in thinned { grouping.is_unmixed(burst) }
  prove keeps_bursts(pictures, whole, thinned)
  prove keeps_bursts(pictures, thinned, kept)
}

// Whether the alignment is told of every identified frame.
spec fn keeps_identities(bursts: [Burst], summaries: [BurstSummary]) -> Bool {
  summaries.size == bursts.size and every position, burst in bursts {
    every frame in burst {
      frame.identified is none or summaries[position].identified == frame.identified
    }
  }
}

// Whether the pictures that the alignment has no say in still have their own places.
spec fn keeps_others(pictures: [Picture], places: [Place]) -> Bool {
  places.size == pictures.size and every at, picture in pictures {
    if not takes_part(picture) or picture.identity is not :unknown {
      places[at] == place_without_alignment(picture.identity)
    }
  }
}

// An identified picture has the same place as the rest of its burst.
proof fn identified_ones_are_settled(
  pictures: [Picture],
  bursts: [Burst],
  best: Alignments,
  position: Int,
  place: Place,
) {
  require covers_roll(pictures, bursts),
    keeps_identities(bursts, best.summaries),
    0 <= position < bursts.size
  require is_right_place(best.turns, best.summaries, position, place)
  claim every frame in bursts[position] {
    if frame.identified is some(pupil) { place == :portfolio(pupil) }
  }

  align.only_its_owner_could_get(best.turns, best.summaries, position)
  if place is :doubtful(pupils) {
    prove pupils.has(pupils[0]) and pupils.has(pupils[1]) and pupils[0] != pupils[1]
  }
}

spec fn keeps_rows_in_order(all_turns: [Turn], turns: [Turn]) -> Bool {
  every second in 0..turns.size {
    every first in 0..second + 1 {
      align.are_in_order(all_turns, turns[first].pupil, turns[second].pupil)
    }
  }
}

proof fn filed_pictures_are_in_order(
  all_turns: [Turn],
  turns: [Turn],
  pictures: [Picture],
  bursts: [Burst],
  summaries: [BurstSummary],
  places: [Place],
) {
  require keeps_rows_in_order(all_turns, turns),
    covers_roll(pictures, bursts),
    summaries.size == bursts.size
  require follows_alignments(turns, summaries, bursts, places), keeps_others(pictures, places)
  claim keeps_sheet_order(all_turns, pictures, places)

  prove every first in 0..bursts.size {
    every second in 0..bursts.size {
      every one in bursts[first] {
        every other in bursts[second] {
          if not comes_before(other, one)
              and places[one.picture] is :portfolio(earlier)
              and places[other.picture] is :portfolio(later) {
            align.are_in_order(all_turns, earlier, later)
          }
        }
      }
    }
  } by {
    if places[one.picture] is :portfolio(earlier) and places[other.picture] is :portfolio(later) {
      align.settled_bursts_are_in_order(turns, summaries, first, second, earlier, later)
    }
  }
}

proof fn waits_unless_agreed(bursts: [Burst], best: Alignments, places: [Place]) {
  require bursts.size == best.summaries.size,
    follows_alignments(best.turns, best.summaries, bursts, places)
  claim every position in 0..bursts.size {
    every frame in bursts[position] {
      (places[frame.picture] is :doubtful(_)) == (best.candidates[position].size > 1)
    }
  } by {
    pupils = best.candidates[position]
    if pupils.size > 1 {
      prove pupils.has(pupils[0]) and pupils.has(pupils[1]) and pupils[0] != pupils[1]
    }

    if places[frame.picture] is :doubtful(others) {
      prove others.has(others[0]) and others.has(others[1]) and others[0] != others[1]
    }
  }
}

// Whether frames have one piece just if the teacher has tied all the times between them.
spec fn has_roll_ties(pictures: [Picture], frames: [Frame]) -> Bool {
  every to in 0..frames.size {
    every from in 0..to + 1 {
      (frames[from].piece_time == frames[to].piece_time)
        == is_one_piece(pictures, frames[from].taken, frames[to].taken)
    }
  }
}

proof fn tying_keeps_roll(
  pictures: [Picture],
  untied: [Frame],
  retakes: Set<Moment>,
  frames: [Frame],
) {
  require lists_roll(pictures, untied), is_in_order(untied)
  require every time: Moment { retakes.has(time) == is_retaken(pictures, time) }
  require grouping.is_tied_up_to(untied, retakes, frames, frames.size),
    grouping.are_tied_by(frames, retakes)
  claim lists_roll(pictures, frames) and is_in_order(frames) and has_roll_ties(pictures, frames)

  prove every at in 0..frames.size {
    frames[at] == Frame { ..untied[at], piece_time: frames[at].piece_time }
  }

  prove lists_roll(pictures, frames) and is_in_order(frames)
}

proof fn tied_times_are_chains(pictures: [Picture], frames: [Frame], one: Int, other: Int) {
  require lists_roll(pictures, frames), is_in_order(frames)
  require grouping.has_pieces(frames), has_roll_ties(pictures, frames)
  require 0 <= one < frames.size, 0 <= other < frames.size
  claim are_tied(pictures, frames[one].taken, frames[other].taken)
    == (frames[one].piece_time == frames[other].piece_time
      and grouping.is_chain(frames, frames[one].piece_time))
}

proof fn mixed_chains_tie_two_pupils(pictures: [Picture], frames: [Frame]) {
  require lists_roll(pictures, frames), is_in_order(frames)
  require grouping.has_pieces(frames), has_roll_ties(pictures, frames)
  claim grouping.has_mixed_chain(frames) == ties_two_pupils(pictures)

  prove every one in 0..frames.size {
    every other in 0..frames.size {
      are_tied(pictures, frames[one].taken, frames[other].taken)
        == (frames[one].piece_time == frames[other].piece_time
          and grouping.is_chain(frames, frames[one].piece_time))
    }
  } by {
    tied_times_are_chains(pictures, frames, one, other)
  }
}

proof fn retake_times_ignore_identities(one: [Picture], other: [Picture]) {
  require one.size == other.size,
    every at, picture in one {
      picture.taken == other[at].taken and picture.is_retake == other[at].is_retake
    }

  claim retake_times(one) == retake_times(other)
  decreases one.size

  if one.size > 0 {
    retake_times_ignore_identities(one[..one.size - 1], other[..one.size - 1])
  }
}

spec fn places_bursts_whole(bursts: [Burst], places: [Place]) -> Bool {
  every burst in bursts {
    every one in burst {
      every other in burst {
        one.picture < places.size
          and other.picture < places.size
          and places[one.picture] == places[other.picture]
      }
    }
  }
}

proof fn chain_is_in_one_burst(
  frames: [Frame],
  gap: Duration,
  bursts: [Burst],
  from: Int,
  to: Int,
) {
  require grouping.has_pieces(frames), not grouping.has_mixed_chain(frames)
  require grouping.is_grouping(frames, gap, bursts), 0 <= from <= to < frames.size
  require frames[from].piece_time == frames[to].piece_time,
    grouping.is_chain(frames, frames[to].piece_time)
  claim share_burst(bursts, frames[from].picture, frames[to].picture)

  prove every at in from + 1..to + 1 { not grouping.starts_burst(frames, gap, at) }

  some_burst_has(bursts, bursts.size, to)
  prove every position, burst in bursts {
    first = grouping.frames_before(bursts, position)
    if 0 <= to - first < burst.size {
      burst[0] == frames[first]
        and first <= from
        and burst[from - first] == frames[from]
        and burst[to - first] == frames[to]
    }
  }
}

proof fn tied_pictures_stay_together(
  pictures: [Picture],
  frames: [Frame],
  gap: Duration,
  whole: [Burst],
  bursts: [Burst],
  places: [Place],
) {
  require lists_roll(pictures, frames), is_in_order(frames), has_roll_ties(pictures, frames)
  require grouping.has_pieces(frames), not grouping.has_mixed_chain(frames)
  require grouping.is_grouping(frames, gap, whole), keeps_bursts(pictures, whole, bursts)
  require places.size == pictures.size, places_bursts_whole(bursts, places)
  claim keeps_ties(pictures, places)

  prove every one in 0..frames.size {
    every other in 0..frames.size {
      if are_tied(pictures, frames[one].taken, frames[other].taken) {
        share_burst(whole, frames[one].picture, frames[other].picture)
      }
    }
  } by {
    // Tied times have one piece, and no burst starts within it.
    tied_times_are_chains(pictures, frames, one, other)
    chain_is_in_one_burst(frames, gap, whole, min(one, other), max(one, other))
  }
}
