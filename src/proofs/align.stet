// Why the tables in align find every best alignment.
part of align

// Whether a turn can take the bursts from `start` to `end`, after the turns that `before` sums up.
spec fn can_follow(
  before: [Int?],
  turn: Turn,
  summaries: [BurstSummary],
  start: Int,
  end: Int,
) -> Bool {
  is_run(turn, summaries, start, end) and start < before.size and before[start] is not none
}

spec fn total_of(
  before: [Int?],
  turn: Turn,
  summaries: [BurstSummary],
  start: Int,
  end: Int,
) -> Int {
  if not 0 <= start < before.size { return 0 }
  (before[start] else 0) + run_mishaps(turn, summaries, start, end)
}

spec fn is_total(
  before: [Int?],
  turn: Turn,
  summaries: [BurstSummary],
  start: Int,
  end: Int,
  total: Int?,
) -> Bool {
  if can_follow(before, turn, summaries, start, end) {
    total is some(mishaps) and mishaps == total_of(before, turn, summaries, start, end)
  } else {
    total is none
  }
}

// Whether no run that stops at `end` has a total below `mishaps`.
spec fn is_floor(
  before: [Int?],
  turn: Turn,
  summaries: [BurstSummary],
  end: Int,
  mishaps: Int,
) -> Bool {
  every start in 0..end + 1 {
    if can_follow(before, turn, summaries, start, end) {
      mishaps <= total_of(before, turn, summaries, start, end)
    }
  }
}

spec fn is_least(
  before: [Int?],
  turn: Turn,
  summaries: [BurstSummary],
  end: Int,
  least: Int?,
) -> Bool {
  if least is some(mishaps) {
    is_floor(before, turn, summaries, end, mishaps) and any start in 0..end + 1 {
      can_follow(before, turn, summaries, start, end)
        and total_of(before, turn, summaries, start, end) == mishaps
    }
  } else {
    every start in 0..end + 1 { not can_follow(before, turn, summaries, start, end) }
  }
}

spec fn is_best_start(
  before: [Int?],
  turn: Turn,
  summaries: [BurstSummary],
  start: Int,
  end: Int,
) -> Bool {
  can_follow(before, turn, summaries, start, end)
    and is_floor(before, turn, summaries, end, total_of(before, turn, summaries, start, end))
}

spec fn is_next_row(before: [Int?], turn: Turn, summaries: [BurstSummary], row: [Int?]) -> Bool {
  opaque
  row.size == summaries.size + 1
    and every end in 0..row.size { is_least(before, turn, summaries, end, row[end]) }
}

spec fn is_fewest(turns: [Turn], summaries: [BurstSummary], fewest: [List<Int?>]) -> Bool {
  fewest.size == turns.size + 1
    and (every at in 0..fewest.size { fewest[at].size == summaries.size + 1 })
    and fewest[0][0] == 0
    and (every cut in 1..summaries.size + 1 { fewest[0][cut] is none })
    and every at in 0..turns.size {
      is_next_row(fewest[at], turns[at], summaries, fewest[at + 1])
    }
}

// Whether `starts` has the start of each best run to one of the first `count` of the `ends`.
spec fn has_starts(
  before: [Int?],
  turn: Turn,
  summaries: [BurstSummary],
  ends: [Bool],
  count: Int,
  starts: [Bool],
) -> Bool {
  count <= ends.size <= starts.size and every end in 0..count {
    every start in 0..end + 1 {
      if ends[end] and is_best_start(before, turn, summaries, start, end) { starts[start] }
    }
  }
}

// Whether `is_held` has every burst of those same runs.
spec fn has_runs(
  before: [Int?],
  turn: Turn,
  summaries: [BurstSummary],
  ends: [Bool],
  count: Int,
  is_held: [Bool],
) -> Bool {
  count <= ends.size <= is_held.size + 1 and every end in 0..count {
    every start in 0..end + 1 {
      if ends[end] and is_best_start(before, turn, summaries, start, end) {
        every burst in start..end { is_held[burst] }
      }
    }
  }
}

// Whether the marks are complete for the turns from `first` on.
spec fn is_marked(
  turns: [Turn],
  summaries: [BurstSummary],
  fewest: [List<Int?>],
  marks: [List<Bool>],
  first: Int,
) -> Bool {
  first >= 0
    and marks.size == fewest.size == turns.size + 1
    and (every at in 0..marks.size { marks[at].size == summaries.size + 1 })
    and marks[turns.size][summaries.size]
    and every at in first..turns.size {
      has_starts(fewest[at], turns[at], summaries, marks[at + 1], summaries.size + 1, marks[at])
    }
}

spec fn has_candidates(
  turns: [Turn],
  summaries: [BurstSummary],
  fewest: [List<Int?>],
  marks: [List<Bool>],
  candidates: [List<Pupil>],
) -> Bool {
  candidates.size == summaries.size
    and marks.size == fewest.size == turns.size + 1
    and every at in 0..turns.size {
      marks[at + 1].size == summaries.size + 1 and every end in 0..summaries.size + 1 {
        every start in 0..end + 1 {
          if marks[at + 1][end] and is_best_start(fewest[at], turns[at], summaries, start, end) {
            every burst in start..end { candidates[burst].has(turns[at].pupil) }
          }
        }
      }
    }
}

// No alignment beats the table over its first `count` turns.
proof fn table_is_floor(
  turns: [Turn],
  summaries: [BurstSummary],
  fewest: [List<Int?>],
  cuts: [Int],
  count: Int,
) {
  require is_fewest(turns, summaries, fewest),
    is_alignment(turns, summaries, cuts),
    0 <= count <= turns.size
  claim 0 <= cuts[count] <= summaries.size
  claim fewest[count][cuts[count]] is some(mishaps)
    and mishaps <= mishaps_of(turns, summaries, cuts[..count + 1])

  if count > 0 {
    at = count - 1
    table_is_floor(turns, summaries, fewest, cuts, at)
    one_more_turn(turns, summaries, fewest, cuts, at)
  }
}

proof fn one_more_turn(
  turns: [Turn],
  summaries: [BurstSummary],
  fewest: [List<Int?>],
  cuts: [Int],
  at: Int,
) {
  require is_fewest(turns, summaries, fewest),
    is_alignment(turns, summaries, cuts),
    0 <= at < turns.size
  claim is_run(turns[at], summaries, cuts[at], cuts[at + 1])
  claim is_least(fewest[at], turns[at], summaries, cuts[at + 1], fewest[at + 1][cuts[at + 1]])
  claim mishaps_of(turns, summaries, cuts[..at + 2])
    == mishaps_of(turns, summaries, cuts[..at + 1])
      + run_mishaps(turns[at], summaries, cuts[at], cuts[at + 1])
}

proof fn none_is_better(turns: [Turn], summaries: [BurstSummary], fewest: [List<Int?>]) {
  require is_fewest(turns, summaries, fewest)
  claim every cuts: [Int] {
    if is_alignment(turns, summaries, cuts) {
      fewest[turns.size][summaries.size] is some(mishaps)
        and mishaps <= mishaps_of(turns, summaries, cuts)
    }
  } by {
    table_is_floor(turns, summaries, fewest, cuts, turns.size)
  }
}

// A best alignment matches the table at each of its cuts, going back from the last, so each of its
// runs is one that the marks follow.
proof fn stays_on_marks(
  turns: [Turn],
  summaries: [BurstSummary],
  fewest: [List<Int?>],
  marks: [List<Bool>],
  cuts: [Int],
  at: Int,
) {
  require is_fewest(turns, summaries, fewest), is_marked(turns, summaries, fewest, marks, 0)
  require is_alignment(turns, summaries, cuts), 0 <= at <= turns.size
  require fewest[turns.size][summaries.size] is some(best)
    and best == mishaps_of(turns, summaries, cuts)
  claim 0 <= cuts[at] <= summaries.size and marks[at][cuts[at]]
  claim fewest[at][cuts[at]] is some(mishaps)
    and mishaps == mishaps_of(turns, summaries, cuts[..at + 1])
  claim if at < turns.size {
    is_best_start(fewest[at], turns[at], summaries, cuts[at], cuts[at + 1])
  }

  decreases turns.size - at

  if at < turns.size {
    stays_on_marks(turns, summaries, fewest, marks, cuts, at + 1)
    table_is_floor(turns, summaries, fewest, cuts, at)
    one_more_turn(turns, summaries, fewest, cuts, at)
    prove is_best_start(fewest[at], turns[at], summaries, cuts[at], cuts[at + 1])
  }
}

// Whether each burst's candidates include the pupil that `cuts` gives it to.
spec fn allows(candidates: [List<Pupil>], turns: [Turn], cuts: [Int]) -> Bool {
  cuts.size == turns.size + 1 and every at in 0..turns.size {
    every burst in 0..candidates.size {
      if cuts[at] <= burst < cuts[at + 1] { candidates[burst].has(turns[at].pupil) }
    }
  }
}

// No equally good alignment is overlooked. `align` needn't claim this, since `Alignments` claims
// that its candidates are exact, but `candidates_are_exact` needs it to prove that.
proof fn none_is_overlooked(
  turns: [Turn],
  summaries: [BurstSummary],
  fewest: [List<Int?>],
  marks: [List<Bool>],
  candidates: [List<Pupil>],
  mishaps: Int,
) {
  require is_fewest(turns, summaries, fewest), is_marked(turns, summaries, fewest, marks, 0)
  require has_candidates(turns, summaries, fewest, marks, candidates)
  require fewest[turns.size][summaries.size] is some(best) and best == mishaps
  claim every cuts: [Int] {
    if is_alignment(turns, summaries, cuts) and mishaps_of(turns, summaries, cuts) == mishaps {
      allows(candidates, turns, cuts)
    }
  } by {
    prove every at in 0..turns.size {
      every burst in 0..candidates.size {
        if cuts[at] <= burst < cuts[at + 1] { candidates[burst].has(turns[at].pupil) }
      }
    } by {
      stays_on_marks(turns, summaries, fewest, marks, cuts, at)
      stays_on_marks(turns, summaries, fewest, marks, cuts, at + 1)
    }
  }
}

// Follows the table back from a cut, to make an alignment of the first `count` turns.
spec fn traced(
  turns: [Turn],
  summaries: [BurstSummary],
  fewest: [List<Int?>],
  count: Int,
  end: Int,
) -> [Int] {
  if not (0 < count <= turns.size < fewest.size) { return [end] }
  start = a_best_start(fewest[count - 1], turns[count - 1], summaries, end)
  traced(turns, summaries, fewest, count - 1, start) + [end]
}

spec fn a_best_start(before: [Int?], turn: Turn, summaries: [BurstSummary], end: Int) -> Int {
  range_list(0, end + 1).find_where(start => is_best_start(before, turn, summaries, start, end))
    else 0
}

proof fn a_best_start_is_least(
  before: [Int?],
  turn: Turn,
  summaries: [BurstSummary],
  end: Int,
  least: Int?,
) {
  require end >= 0, least is not none, is_least(before, turn, summaries, end, least)
  claim can_follow(before, turn, summaries, a_best_start(before, turn, summaries, end), end)
  claim is_total(before, turn, summaries, a_best_start(before, turn, summaries, end), end, least)
}

proof fn traced_matches_table(
  turns: [Turn],
  summaries: [BurstSummary],
  fewest: [List<Int?>],
  count: Int,
  end: Int,
) {
  require is_fewest(turns, summaries, fewest), 0 <= count <= turns.size, 0 <= end <= summaries.size
  require fewest[count][end] is not none

  spec cuts = traced(turns, summaries, fewest, count, end)
  claim cuts.size == count + 1 and cuts[0] == 0 and cuts[count] == end
  claim every at in 0..count { is_run(turns[at], summaries, cuts[at], cuts[at + 1]) }
  claim fewest[count][end] is some(mishaps) and mishaps == mishaps_of(turns, summaries, cuts)

  if count > 0 {
    at = count - 1
    a_best_start_is_least(fewest[at], turns[at], summaries, end, fewest[count][end])
    start = a_best_start(fewest[at], turns[at], summaries, end)
    traced_matches_table(turns, summaries, fewest, at, start)
  }
}

proof fn one_is_as_good(
  turns: [Turn],
  summaries: [BurstSummary],
  fewest: [List<Int?>],
  mishaps: Int,
) {
  require is_fewest(turns, summaries, fewest)
  require fewest[turns.size][summaries.size] is some(best) and best == mishaps
  claim any cuts: [Int] {
    is_alignment(turns, summaries, cuts) and mishaps_of(turns, summaries, cuts) == mishaps
  }

  traced_matches_table(turns, summaries, fewest, turns.size, summaries.size)

  // This is the alignment that the claim says exists.
  prove is_alignment(turns, summaries, traced(turns, summaries, fewest, turns.size, summaries.size))
}
