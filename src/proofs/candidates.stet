// Why every candidate is real: some best alignment does give the burst to that pupil.
part of align

// Whether one of a turn's best runs goes from `start` to one of the `ends`.
spec fn leads_to_an_end(
  before: [Int?],
  turn: Turn,
  summaries: [BurstSummary],
  ends: [Bool],
  start: Int,
) -> Bool {
  opaque
  any end in 0..ends.size {
    ends[end] and is_best_start(before, turn, summaries, start, end)
  }
}

spec fn has_only_starts(
  before: [Int?],
  turn: Turn,
  summaries: [BurstSummary],
  ends: [Bool],
  starts: [Bool],
) -> Bool {
  every start in 0..starts.size {
    if starts[start] { leads_to_an_end(before, turn, summaries, ends, start) }
  }
}

// Whether a best run leads from each mark to one in the next row, for the turns from `first` on.
spec fn marks_lead_on(
  turns: [Turn],
  summaries: [BurstSummary],
  fewest: [List<Int?>],
  marks: [List<Bool>],
  first: Int,
) -> Bool {
  first >= 0
    and marks.size == fewest.size == turns.size + 1
    and (every cut in 0..marks[turns.size].size {
      if marks[turns.size][cut] { cut == summaries.size }
    })
    and every at in first..turns.size {
      has_only_starts(fewest[at], turns[at], summaries, marks[at + 1], marks[at])
    }
}

// Whether one of a turn's best runs to one of the `ends` holds the burst.
spec fn is_in_a_run(
  before: [Int?],
  turn: Turn,
  summaries: [BurstSummary],
  ends: [Bool],
  burst: Int,
) -> Bool {
  opaque
  any end in 0..ends.size {
    any start in 0..end {
      ends[end] and is_best_start(before, turn, summaries, start, end) and start <= burst < end
    }
  }
}

spec fn has_only_runs(
  before: [Int?],
  turn: Turn,
  summaries: [BurstSummary],
  ends: [Bool],
  is_held: [Bool],
) -> Bool {
  every burst in 0..is_held.size {
    if is_held[burst] { is_in_a_run(before, turn, summaries, ends, burst) }
  }
}

spec fn has_only_candidates(
  turns: [Turn],
  summaries: [BurstSummary],
  fewest: [List<Int?>],
  marks: [List<Bool>],
  candidates: [List<Pupil>],
) -> Bool {
  marks.size == fewest.size == turns.size + 1 and every burst in 0..candidates.size {
    candidates[burst].all_distinct(pupil => pupil) and every pupil in candidates[burst] {
      any at in 0..turns.size {
        turns[at].pupil == pupil
          and is_in_a_run(fewest[at], turns[at], summaries, marks[at + 1], burst)
      }
    }
  }
}

// Whether `cuts` aligns the first `count` turns, with as few mishaps as the table has for them.
spec fn is_best_so_far(
  turns: [Turn],
  summaries: [BurstSummary],
  fewest: [List<Int?>],
  cuts: [Int],
  count: Int,
) -> Bool {
  0 <= count <= turns.size < fewest.size
    and cuts.size == count + 1
    and cuts[0] == 0
    and 0 <= cuts[count] < fewest[count].size
    and (every at in 0..count { is_run(turns[at], summaries, cuts[at], cuts[at + 1]) })
    and fewest[count][cuts[count]] is some(mishaps)
    and mishaps == mishaps_of(turns, summaries, cuts)
}

// Cuts that are best so far, and stop on a mark, can follow the marks to the end of the roll.
proof fn can_be_finished(
  turns: [Turn],
  summaries: [BurstSummary],
  fewest: [List<Int?>],
  marks: [List<Bool>],
  cuts: [Int],
  count: Int,
  at: Int,
  burst: Int,
) {
  require is_fewest(turns, summaries, fewest), marks_lead_on(turns, summaries, fewest, marks, 0)
  require is_best_so_far(turns, summaries, fewest, cuts, count),
    fewest.size <= 1 << 48,
    summaries.size <= 1 << 48
  require cuts[count] < marks[count].size, marks[count][cuts[count]]
  require 0 <= at < count, cuts[at] <= burst < cuts[at + 1]
  claim could_get(turns, summaries, burst, turns[at].pupil)
  decreases turns.size - count

  if count == turns.size {
    none_is_better(turns, summaries, fewest)
  } else {
    ends = marks[count + 1]
    prove leads_to_an_end(fewest[count], turns[count], summaries, ends, cuts[count])
    prove every end in 0..ends.size {
      if ends[end] and is_best_start(fewest[count], turns[count], summaries, cuts[count], end) {
        could_get(turns, summaries, burst, turns[at].pupil)
      }
    } by {
      can_be_finished(turns, summaries, fewest, marks, cuts + [end], count + 1, at, burst)
    }
  }
}

// The table leads back from a marked run's start, and the marks lead on from its end.
proof fn marked_run_is_real(
  turns: [Turn],
  summaries: [BurstSummary],
  fewest: [List<Int?>],
  marks: [List<Bool>],
  at: Int,
  burst: Int,
) {
  require is_fewest(turns, summaries, fewest), marks_lead_on(turns, summaries, fewest, marks, 0)
  require fewest.size <= 1 << 48, summaries.size <= 1 << 48
  require 0 <= at < turns.size, is_in_a_run(fewest[at], turns[at], summaries, marks[at + 1], burst)
  claim could_get(turns, summaries, burst, turns[at].pupil)

  prove every end in 0..marks[at + 1].size {
    every start in 0..end {
      if marks[at + 1][end]
          and is_best_start(fewest[at], turns[at], summaries, start, end)
          and start <= burst < end {
        could_get(turns, summaries, burst, turns[at].pupil)
      }
    }
  } by {
    traced_matches_table(turns, summaries, fewest, at, start)
    cuts = traced(turns, summaries, fewest, at, start)
    can_be_finished(turns, summaries, fewest, marks, cuts + [end], at + 1, at, burst)
  }
}

// An alignment leaves no burst out, so one of its first `count` turns has any that's before their
// end.
pub proof fn some_turn_has(
  turns: [Turn],
  summaries: [BurstSummary],
  cuts: [Int],
  count: Int,
  burst: Int,
) {
  require is_alignment(turns, summaries, cuts), 0 <= count <= turns.size, 0 <= burst < cuts[count]
  claim any at in 0..count { cuts[at] <= burst < cuts[at + 1] }

  if count > 0 and burst < cuts[count - 1] {
    some_turn_has(turns, summaries, cuts, count - 1, burst)
  }
}

proof fn candidates_are_exact(
  turns: [Turn],
  summaries: [BurstSummary],
  fewest: [List<Int?>],
  marks: [List<Bool>],
  candidates: [List<Pupil>],
  mishaps: Int,
) {
  require is_fewest(turns, summaries, fewest), is_marked(turns, summaries, fewest, marks, 0)
  require marks_lead_on(turns, summaries, fewest, marks, 0),
    fewest.size <= 1 << 48,
    summaries.size <= 1 << 48
  require has_candidates(turns, summaries, fewest, marks, candidates)
  require has_only_candidates(turns, summaries, fewest, marks, candidates)
  require fewest[turns.size][summaries.size] is some(best) and best == mishaps
  claim every burst in 0..summaries.size {
    are_candidates(turns, summaries, burst, candidates[burst])
  } by {
    prove every at in 0..turns.size {
      if is_in_a_run(fewest[at], turns[at], summaries, marks[at + 1], burst) {
        could_get(turns, summaries, burst, turns[at].pupil)
      }
    } by {
      marked_run_is_real(turns, summaries, fewest, marks, at, burst)
    }

    // So nobody extra is listed. The steps after this show that nobody is left out.
    prove every pupil in candidates[burst] { could_get(turns, summaries, burst, pupil) }
    none_is_better(turns, summaries, fewest)
    one_is_as_good(turns, summaries, fewest, mishaps)
    none_is_overlooked(turns, summaries, fewest, marks, candidates, mishaps)
    real_ones_are_listed(turns, summaries, candidates, mishaps, burst)
  }
}

proof fn real_ones_are_listed(
  turns: [Turn],
  summaries: [BurstSummary],
  candidates: [List<Pupil>],
  mishaps: Int,
  burst: Int,
) {
  require 0 <= burst < summaries.size, candidates.size == summaries.size
  require any cuts: [Int] {
    is_alignment(turns, summaries, cuts) and mishaps_of(turns, summaries, cuts) == mishaps
  }

  require every cuts: [Int] {
    if is_alignment(turns, summaries, cuts) { mishaps <= mishaps_of(turns, summaries, cuts) }
  }

  require every cuts: [Int] {
    if is_alignment(turns, summaries, cuts) and mishaps_of(turns, summaries, cuts) == mishaps {
      allows(candidates, turns, cuts)
    }
  }

  claim candidates[burst].size > 0
  claim every pupil: Pupil {
    if could_get(turns, summaries, burst, pupil) { candidates[burst].has(pupil) }
  }

  prove every cuts: [Int] {
    if is_alignment(turns, summaries, cuts) and mishaps_of(turns, summaries, cuts) == mishaps {
      candidates[burst].size > 0
    }
  } by {
    some_turn_has(turns, summaries, cuts, turns.size, burst)
  }
}

pub proof fn only_its_owner_could_get(turns: [Turn], summaries: [BurstSummary], burst: Int) {
  require 0 <= burst < summaries.size
  claim every pupil: Pupil {
    if summaries[burst].identified is some(owner) and could_get(turns, summaries, burst, pupil) {
      pupil == owner
    }
  }
}

// Any best alignment has both settled bursts, so their pupils come in the order of its turns.
pub proof fn settled_bursts_are_in_order(
  turns: [Turn],
  summaries: [BurstSummary],
  one: Int,
  other: Int,
  earlier: Pupil,
  later: Pupil,
) {
  require 0 <= one <= other < summaries.size
  require are_candidates(turns, summaries, one, [earlier]),
    are_candidates(turns, summaries, other, [later])
  claim are_in_order(turns, earlier, later)

  prove every cuts: [Int] {
    if is_best(turns, summaries, cuts) and gives(turns, cuts, one, earlier) {
      are_in_order(turns, earlier, later)
    }
  } by {
    some_turn_has(turns, summaries, cuts, turns.size, other)
    prove every first in 0..turns.size {
      every second in 0..turns.size {
        if cuts[first] <= one < cuts[first + 1] and cuts[second] <= other < cuts[second + 1] {
          first <= second and turns[second].pupil == later
        }
      }
    } by {
      // This turn has `other` in a best alignment, so its pupil is the one candidate.
      prove could_get(turns, summaries, other, turns[second].pupil)
    }
  }
}
