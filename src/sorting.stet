// Decides where each picture goes.
part proofs/sorting

import ./align { Alignments, BurstSummary, Pupil, Turn }
import ./grouping { Burst, Frame, Subject }
import ./suggest

// Whose picture the teacher has said it is.
pub type Identity = unknown | pupil(Pupil) | nobody

pub data Picture {
  name: Text,
  taken: Moment?,
  identity: Identity = :unknown,
  is_retake: Bool = false,  // whether the teacher has tied its time to the one before
}

pub type Place = portfolio(Pupil) | doubtful(candidates: List<Pupil>) | undated | left_out

pub data Sorting {
  places: List<Place>,  // one for each picture
  bursts: List<Burst>,
  retakes: Int,
  missed_pieces: Int,
  to_identify: Size?,  // the picture to ask about next, if any is waiting
}

pub type Impossible =
  | no_pieces
  | mixed_chain(earlier: Frame, later: Frame)
  | out_of_order(earlier: Frame, later: Frame)

spec fn takes_part(picture: Picture) -> Bool {
  picture.taken is not none and picture.identity is not :nobody
}

// Whether a frame says what the roll does of its picture.
spec fn is_frame_of(pictures: [Picture], frame: Frame) -> Bool {
  frame.picture < pictures.size
    and pictures[frame.picture].taken == frame.taken
    and match pictures[frame.picture].identity {
      :unknown | :nobody => frame.identified is none
      :pupil(pupil) => frame.identified == pupil
    }
}

// No picture comes before itself, so frames that are in this order have no picture twice.
spec fn comes_before(one: Frame, other: Frame) -> Bool {
  one.taken < other.taken or (one.taken == other.taken and one.picture < other.picture)
}

// Whether each picture that takes part is in exactly one of the bursts, in order of time.
spec fn covers_roll(pictures: [Picture], bursts: [Burst]) -> Bool {
  (every burst in bursts {
    burst.size > 0 and every frame in burst {
      is_frame_of(pictures, frame) and takes_part(pictures[frame.picture])
    }
  })
    and (every at, picture in pictures {
      if takes_part(picture) {
        any burst in bursts {
          any frame in burst { frame.picture == at }
        }
      }
    })
    and are_in_order(bursts)
}

spec fn are_in_order(bursts: [Burst]) -> Bool {
  (every burst in bursts { is_in_order(burst) }) and every later in 0..bursts.size {
    every earlier in 0..later {
      every one in bursts[earlier] {
        every other in bursts[later] { comes_before(one, other) }
      }
    }
  }
}

spec fn is_in_order(frames: [Frame]) -> Bool {
  every later in 0..frames.size {
    every earlier in 0..later { comes_before(frames[earlier], frames[later]) }
  }
}

spec fn share_burst(bursts: [Burst], one: Int, other: Int) -> Bool {
  any burst in bursts {
    (any frame in burst { frame.picture == one }) and any frame in burst { frame.picture == other }
  }
}

// Whether the pictures that take part are together in `kept` just if they are in `whole`.
spec fn keeps_bursts(pictures: [Picture], whole: [Burst], kept: [Burst]) -> Bool {
  every one in 0..pictures.size {
    every other in 0..pictures.size {
      if takes_part(pictures[one]) and takes_part(pictures[other]) {
        share_burst(kept, one, other) == share_burst(whole, one, other)
      }
    }
  }
}

// Whether a burst's picture is filed if only one pupil could get it, and waits if several could.
spec fn is_right_place(
  turns: [Turn],
  summaries: [BurstSummary],
  position: Int,
  place: Place,
) -> Bool {
  match place {
    :portfolio(pupil) => align.are_candidates(turns, summaries, position, [pupil])
    :doubtful(pupils) =>
      pupils.size > 1 and align.are_candidates(turns, summaries, position, pupils)
    :undated | :left_out => false
  }
}

spec fn follows_alignments(
  turns: [Turn],
  summaries: [BurstSummary],
  bursts: [Burst],
  places: [Place],
) -> Bool {
  every position, burst in bursts {
    every frame in burst {
      frame.picture < places.size
        and is_right_place(turns, summaries, position, places[frame.picture])
    }
  }
}

// Whether of any two filed pictures, the earlier one's pupil has a row no lower than the other's.
// It's rule 1 as a teacher would check it, with no mention of bursts or alignments.
spec fn keeps_sheet_order(all_turns: [Turn], pictures: [Picture], places: [Place]) -> Bool {
  places.size == pictures.size and every one in 0..pictures.size {
    every other in 0..pictures.size {
      if pictures[one].taken is some(first)
          and pictures[other].taken is some(second)
          and (first < second or (first == second and one <= other))
          and places[one] is :portfolio(earlier)
          and places[other] is :portfolio(later) {
        align.are_in_order(all_turns, earlier, later)
      }
    }
  }
}

spec fn is_retaken(pictures: [Picture], time: Moment) -> Bool {
  any picture in pictures { picture.is_retake and picture.taken == time }
}

// Whether every picture after `start`, up to `end`, is tied to the time before its own.
spec fn is_one_piece(pictures: [Picture], start: Moment, end: Moment) -> Bool {
  every picture in pictures {
    if picture.taken is some(taken) and start < taken <= end { is_retaken(pictures, taken) }
  }
}

// Whether two times are in one chain, which is two or more of the roll's that are tied in a row.
spec fn are_tied(pictures: [Picture], one: Moment?, other: Moment?) -> Bool {
  (some(this), some(that)) = (one, other) else return false
  any first in pictures {
    any last in pictures {
      first.taken is some(start)
        and last.taken is some(end)
        and start < end
        and start <= this <= end
        and start <= that <= end
        and is_one_piece(pictures, start, end)
    }
  }
}

spec fn ties_two_pupils(pictures: [Picture]) -> Bool {
  any one in pictures {
    any other in pictures {
      one.identity is :pupil(first)
        and other.identity is :pupil(second)
        and first != second
        and are_tied(pictures, one.taken, other.taken)
    }
  }
}

spec fn keeps_ties(pictures: [Picture], places: [Place]) -> Bool {
  places.size == pictures.size and every one, first in pictures {
    every other, second in pictures {
      if are_tied(pictures, first.taken, second.taken)
          and first.identity is not :nobody
          and second.identity is not :nobody {
        places[one] == places[other]
      }
    }
  }
}

// Whether there's a question while any picture waits, and it's about one that does. Those with no
// time come last, since an answer about one settles no other.
spec fn asks_about_waiting(places: [Place], question: Size?) -> Bool {
  asked = question else return every place in places { place is :portfolio(_) | :left_out }
  asked < places.size and match places[asked] {
    :doubtful(_) => true
    :undated => every place in places { place is not :doubtful(_) }
    :portfolio(_) | :left_out => false
  }
}

// `all_turns` has one for each of the sheet's rows, even those of 0 pieces. Pictures with the same
// capture time are taken to be in the order that they're given.
pub fn sort(
  all_turns: [Turn],
  pictures: [Picture],
  gap: Duration,
  subject: Subject = :piece,
) -> Sorting {
  // Each picture gets one place, and the teacher's word on a picture is final.
  claim if succeeds {
    result.places.size == pictures.size
      and every at in 0..pictures.size { is_honored(pictures[at].identity, result.places[at]) }
  }

  // The bursts hold the roll in order, and are cut by the pauses between all of its dated pictures.
  claim if succeeds {
    whole = grouping.group(frames_in_order(pictures), gap)
    covers_roll(pictures, result.bursts)
      and grouping.is_grouping(frames_in_order(pictures), gap, whole)
      and keeps_bursts(pictures, whole, result.bursts)
      and result.bursts == find_bursts(pictures, gap)
  }

  // A burst's pictures are filed where the best alignments agree, and wait where they don't.
  claim if succeeds {
    follows_alignments(
      turns_to_align(all_turns, pictures),
      summarize(result.bursts, subject),
      result.bursts,
      result.places,
    )
  }

  // Whatever makes an alignment best, no filed picture jumps the sheet's order.
  claim if succeeds { keeps_sheet_order(all_turns, pictures, result.places) }

  // Pictures that are tied as one piece go to the same place, unless they're left out.
  claim if succeeds { keeps_ties(pictures, result.places) }

  // A picture with no time is never guessed at.
  claim if succeeds {
    every at, picture in pictures {
      (result.places[at] is :undated) == (picture.taken is none and picture.identity is :unknown)
    }
  }

  claim if succeeds { asks_about_waiting(result.places, result.to_identify) }

  // It only refuses if a chain is two pupils', or there's no way to line the two up.
  claim fails == {
    turns = turns_to_align(all_turns, pictures)
    summaries = summarize(find_bursts(pictures, gap), subject)
    turns.is_empty()
      or ties_two_pupils(pictures)
      or every cuts: [Int] { not align.is_alignment(turns, summaries, cuts) }
  }

  turns = turns_to_align(all_turns, pictures)
  if turns.is_empty() { fail Impossible.no_pieces }

  frames = frames_in_order(pictures)
  proof mixed_chains_tie_two_pupils(pictures, frames)
  if grouping.find_mixed_chain(frames) is some((earlier, later)) {
    fail Impossible.mixed_chain(earlier, later)
  }

  bursts = find_bursts(pictures, gap)
  summaries = summarize(bursts, subject)
  best = align.align(turns, summaries) else fail first_conflict(turns, frames)

  places = place_pictures(pictures, bursts, best)
  proof filed_pictures_are_in_order(all_turns, turns, pictures, bursts, summaries, places)
  proof tied_pictures_stay_together(
    pictures,
    frames,
    gap,
    grouping.group(frames, gap),
    bursts,
    places,
  )
  to_identify = next_question(bursts, best, places)

  // Every best alignment has the same sum of retakes and missed pieces, and the same difference.
  surplus = summaries.sum(summary => Int(summary.pieces)) - turns.sum(turn => Int(turn.pieces))
  retakes = (best.mishaps + surplus) / 2
  Sorting { places, bursts, retakes, missed_pieces: best.mishaps - retakes, to_identify }
}

spec fn is_honored(identity: Identity, place: Place) -> Bool {
  match identity {
    :unknown => true
    :pupil(pupil) => place is :portfolio(owner) and owner == pupil
    :nobody => place is :left_out
  }
}

// A left-out picture is only dropped once the bursts are cut, so that it can't split its own.
fn find_bursts(pictures: [Picture], gap: Duration) -> List<Burst> {
  claim covers_roll(pictures, result) and every burst in result { grouping.is_unmixed(burst) }
  claim keeps_bursts(pictures, grouping.group(frames_in_order(pictures), gap), result)

  frames = frames_in_order(pictures)
  whole = grouping.group(frames, gap)
  proof bursts_cover_roll(pictures, frames, gap, whole)
  thinned = whole.map(burst => without_left_out(pictures, burst))
  kept = thinned.filter(burst => not burst.is_empty())
  proof thinning_keeps_bursts(pictures, whole, thinned, kept)
  kept
}

fn without_left_out(pictures: [Picture], frames: [Frame]) -> List<Frame> {
  proved require every frame in frames { is_frame_of(pictures, frame) }
  claim is_thinned(pictures, frames, result)

  frames.filter(frame => pictures[frame.picture].identity is not :nobody)
}

// Leaving out a picture that had no answer neither parts two others nor joins them.
pub proof fn leaving_out_splits_no_burst(
  pictures: [Picture],
  fewer: [Picture],
  third: Size,
  gap: Duration,
) {
  require third < pictures.size == fewer.size, pictures[third].identity is :unknown
  require every at, picture in pictures {
    fewer[at] == if at == third { Picture { ..picture, identity: :nobody } } else { picture }
  }

  claim keeps_bursts(fewer, find_bursts(pictures, gap), find_bursts(fewer, gap)) by {
    prove untied_frames(fewer) == untied_frames(pictures)
    retake_times_ignore_identities(fewer, pictures)
  }
}

fn summarize(bursts: [Burst], subject: Subject) -> List<BurstSummary> {
  claim result.size == bursts.size
  claim every position, burst in bursts { result[position] == grouping.summary(burst, subject) }
  claim if bursts.all(burst => grouping.is_unmixed(burst)) { keeps_identities(bursts, result) }

  bursts.map(burst => grouping.summary(burst, subject))
}

fn place_pictures(pictures: [Picture], bursts: [Burst], best: Alignments) -> List<Place> {
  proved require covers_roll(pictures, bursts), keeps_identities(bursts, best.summaries)
  claim result.size == pictures.size
    and follows_alignments(best.turns, best.summaries, bursts, result)
  claim places_bursts_whole(bursts, result)
  claim every at, picture in pictures {
    if not takes_part(picture) or picture.identity is not :unknown {
      result[at] == place_without_alignment(picture.identity)
    }
  }

  var places = pictures.map(picture => place_without_alignment(picture.identity))
  for position, burst in bursts {
    // No picture is in two bursts, so placing this one leaves the earlier ones right.
    invariant follows_alignments(best.turns, best.summaries, bursts[..position], places)

    place = place_of(best, position)
    proof identified_ones_are_settled(pictures, bursts, best, position, place)
    spec earlier = places
    for at, frame in burst {
      invariant keeps_others(pictures, places)
      invariant every done in 0..at { places[burst[done].picture] == place }
      invariant every each in 0..places.size {
        places[each] == earlier[each] or any other in burst { other.picture == each }
      }

      if pictures[frame.picture].identity is :unknown { places[frame.picture] = place }
    }
  }

  places
}

fn place_of(best: Alignments, position: Size) -> Place {
  require position < best.summaries.size
  claim is_right_place(best.turns, best.summaries, position, result)

  if best.agreed(position) is some(pupil) {
    :portfolio(pupil)
  } else {
    :doubtful(best.candidates[position])
  }
}

fn next_question(bursts: [Burst], best: Alignments, places: [Place]) -> Size? {
  proved require bursts.size == best.summaries.size, every burst in bursts { burst.size > 0 }
  proved require follows_alignments(best.turns, best.summaries, bursts, places)
  proved require every at, place in places {
    if place is :doubtful(_) {
      any burst in bursts {
        any frame in burst { frame.picture == at }
      }
    }
  }

  claim asks_about_waiting(places, result)

  proof waits_unless_agreed(bursts, best, places)
  suggest.next_burst(best).map(position => bursts[position][0].picture) else places.find(:undated)
}

table place_without_alignment(identity: Identity) -> Place {
  :unknown      => :undated
  :pupil(pupil) => :portfolio(pupil)
  :nobody       => :left_out
}

spec fn has_identified_frame(pictures: [Picture], pupil: Pupil) -> Bool {
  any picture in pictures { takes_part(picture) and picture.identity == :pupil(pupil) }
}

// A pupil who brought nothing has nothing to retake, unless the teacher says otherwise of a picture
// that takes part in the alignment.
fn turns_to_align(all_turns: [Turn], pictures: [Picture]) -> List<Turn> {
  claim result
    == all_turns.filter(turn => turn.pieces > 0 or has_identified_frame(pictures, turn.pupil))
  claim keeps_rows_in_order(all_turns, result)

  all_turns.filter(
    turn => turn.pieces > 0
      or pictures.any(
        picture => picture.taken is not none and picture.identity == :pupil(turn.pupil)
      )
  )
}

// Returns a frame for each dated picture, left out or not.
fn frames_in_order(pictures: [Picture]) -> List<Frame> {
  claim lists_roll(pictures, result) and is_in_order(result)
  claim grouping.has_pieces(result) and has_roll_ties(pictures, result)
  claim result == grouping.tie(untied_frames(pictures), Set.of(retake_times(pictures)))

  retakes = Set.of(retake_times(pictures))
  frames = grouping.tie(untied_frames(pictures), retakes)
  proof tying_keeps_roll(pictures, untied_frames(pictures), retakes, frames)
  frames
}

fn untied_frames(pictures: [Picture]) -> List<Frame> {
  claim lists_roll(pictures, result) and is_in_order(result) and grouping.is_untied(result)

  var frames = List<Frame>()
  for at, picture in pictures {
    invariant every later in 0..frames.size {
      every earlier in 0..later { frames[earlier].picture < frames[later].picture }
    }

    taken = picture.taken else continue
    match picture.identity {
      :unknown | :nobody =>
        frames.push(Frame { picture: at, taken, identified: none, piece_time: taken })
      :pupil(pupil) =>
        frames.push(Frame { picture: at, taken, identified: pupil, piece_time: taken })
    }
  }

  frames.sorted_by(frame => frame.taken)
}

fn retake_times(pictures: [Picture]) -> List<Moment> {
  pictures.filter_map(picture => if picture.is_retake { picture.taken } else { none })
}

// Explains why there's no alignment. It gives each identified frame the earliest turn that it can
// have, until one has none.
fn first_conflict(turns: [Turn], frames: [Frame]) -> Impossible {
  var at = 0, previous: Frame? = none
  for frame in frames {
    pupil = frame.identified else continue
    skipped = turns[at..].find_where(turn => turn.pupil == pupil)
      else return :out_of_order(previous else panic("an identified pupil has a turn"), frame)

    at += skipped
    previous = frame
  }

  panic("identified frames that are in the sheet's order have an alignment")
}
