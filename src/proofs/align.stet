// Why the tables in align find every best alignment.
part of align

// Whether a turn can take the bursts from `start` to `end`, after the turns that `before` sums up.
spec fn can_follow(before: [Int?], turn: Turn, bursts: [Burst], start: Int, end: Int) -> Bool {
  is_run(turn, bursts, start, end) and start < before.size and before[start] is not none
}

spec fn total_of(before: [Int?], turn: Turn, bursts: [Burst], start: Int, end: Int) -> Int {
  if not 0 <= start < before.size { return 0 }
  (before[start] else 0) + run_mishaps(turn, bursts, start, end)
}

spec fn is_total(
  before: [Int?],
  turn: Turn,
  bursts: [Burst],
  start: Int,
  end: Int,
  total: Int?,
) -> Bool {
  if can_follow(before, turn, bursts, start, end) {
    total is some(mishaps) and mishaps == total_of(before, turn, bursts, start, end)
  } else {
    total is none
  }
}

// Whether no run that stops at `end` has a total below `mishaps`.
spec fn is_floor(before: [Int?], turn: Turn, bursts: [Burst], end: Int, mishaps: Int) -> Bool {
  every start in 0..end + 1 {
    if can_follow(before, turn, bursts, start, end) {
      mishaps <= total_of(before, turn, bursts, start, end)
    }
  }
}

spec fn is_least(before: [Int?], turn: Turn, bursts: [Burst], end: Int, least: Int?) -> Bool {
  if least is some(mishaps) {
    is_floor(before, turn, bursts, end, mishaps) and any start in 0..end + 1 {
      can_follow(before, turn, bursts, start, end)
        and total_of(before, turn, bursts, start, end) == mishaps
    }
  } else {
    every start in 0..end + 1 { not can_follow(before, turn, bursts, start, end) }
  }
}

spec fn is_best_start(before: [Int?], turn: Turn, bursts: [Burst], start: Int, end: Int) -> Bool {
  can_follow(before, turn, bursts, start, end)
    and is_floor(before, turn, bursts, end, total_of(before, turn, bursts, start, end))
}

spec fn is_next_row(before: [Int?], turn: Turn, bursts: [Burst], row: [Int?]) -> Bool {
  opaque
  row.size == bursts.size + 1
    and every end in 0..row.size { is_least(before, turn, bursts, end, row[end]) }
}

spec fn is_fewest(turns: [Turn], bursts: [Burst], fewest: [List<Int?>]) -> Bool {
  fewest.size == turns.size + 1
    and (every at in 0..fewest.size { fewest[at].size == bursts.size + 1 })
    and fewest[0][0] == 0
    and (every cut in 1..bursts.size + 1 { fewest[0][cut] is none })
    and every at in 0..turns.size { is_next_row(fewest[at], turns[at], bursts, fewest[at + 1]) }
}

// Whether `starts` has the start of each best run to one of the first `count` of the `ends`.
spec fn has_starts(
  before: [Int?],
  turn: Turn,
  bursts: [Burst],
  ends: [Bool],
  count: Int,
  starts: [Bool],
) -> Bool {
  count <= ends.size <= starts.size and every end in 0..count {
    every start in 0..end + 1 {
      if ends[end] and is_best_start(before, turn, bursts, start, end) { starts[start] }
    }
  }
}

// Whether `is_held` has every burst of those same runs.
spec fn has_runs(
  before: [Int?],
  turn: Turn,
  bursts: [Burst],
  ends: [Bool],
  count: Int,
  is_held: [Bool],
) -> Bool {
  count <= ends.size <= is_held.size + 1 and every end in 0..count {
    every start in 0..end + 1 {
      if ends[end] and is_best_start(before, turn, bursts, start, end) {
        every burst in start..end { is_held[burst] }
      }
    }
  }
}

// Whether the marks are complete for the turns from `first` on.
spec fn is_marked(
  turns: [Turn],
  bursts: [Burst],
  fewest: [List<Int?>],
  marks: [List<Bool>],
  first: Int,
) -> Bool {
  first >= 0
    and marks.size == fewest.size == turns.size + 1
    and (every at in 0..marks.size { marks[at].size == bursts.size + 1 })
    and marks[turns.size][bursts.size]
    and every at in first..turns.size {
      has_starts(fewest[at], turns[at], bursts, marks[at + 1], bursts.size + 1, marks[at])
    }
}

spec fn has_candidates(
  turns: [Turn],
  bursts: [Burst],
  fewest: [List<Int?>],
  marks: [List<Bool>],
  candidates: [List<Pupil>],
) -> Bool {
  candidates.size == bursts.size
    and marks.size == fewest.size == turns.size + 1
    and every at in 0..turns.size {
      marks[at + 1].size == bursts.size + 1 and every end in 0..bursts.size + 1 {
        every start in 0..end + 1 {
          if marks[at + 1][end] and is_best_start(fewest[at], turns[at], bursts, start, end) {
            every burst in start..end { candidates[burst].has(turns[at].pupil) }
          }
        }
      }
    }
}

// No alignment beats the table over its first `count` turns.
proof fn table_is_floor(
  turns: [Turn],
  bursts: [Burst],
  fewest: [List<Int?>],
  cuts: [Int],
  count: Int,
) {
  require is_fewest(turns, bursts, fewest),
    is_alignment(turns, bursts, cuts),
    0 <= count <= turns.size
  claim 0 <= cuts[count] <= bursts.size
  claim fewest[count][cuts[count]] is some(mishaps)
    and mishaps <= mishaps_of(turns, bursts, cuts[..count + 1])

  if count > 0 {
    at = count - 1
    table_is_floor(turns, bursts, fewest, cuts, at)
    one_more_turn(turns, bursts, fewest, cuts, at)
  }
}

proof fn one_more_turn(turns: [Turn], bursts: [Burst], fewest: [List<Int?>], cuts: [Int], at: Int) {
  require is_fewest(turns, bursts, fewest), is_alignment(turns, bursts, cuts), 0 <= at < turns.size
  claim is_run(turns[at], bursts, cuts[at], cuts[at + 1])
  claim is_least(fewest[at], turns[at], bursts, cuts[at + 1], fewest[at + 1][cuts[at + 1]])
  claim mishaps_of(turns, bursts, cuts[..at + 2])
    == mishaps_of(turns, bursts, cuts[..at + 1])
      + run_mishaps(turns[at], bursts, cuts[at], cuts[at + 1])
}

proof fn none_is_better(turns: [Turn], bursts: [Burst], fewest: [List<Int?>]) {
  require is_fewest(turns, bursts, fewest)
  claim every cuts: [Int] {
    if is_alignment(turns, bursts, cuts) {
      fewest[turns.size][bursts.size] is some(mishaps)
        and mishaps <= mishaps_of(turns, bursts, cuts)
    }
  } by {
    table_is_floor(turns, bursts, fewest, cuts, turns.size)
  }
}

// A best alignment matches the table at each of its cuts, going back from the last, so each of its
// runs is one that the marks follow.
proof fn stays_on_marks(
  turns: [Turn],
  bursts: [Burst],
  fewest: [List<Int?>],
  marks: [List<Bool>],
  cuts: [Int],
  at: Int,
) {
  require is_fewest(turns, bursts, fewest), is_marked(turns, bursts, fewest, marks, 0)
  require is_alignment(turns, bursts, cuts), 0 <= at <= turns.size
  require fewest[turns.size][bursts.size] is some(best) and best == mishaps_of(turns, bursts, cuts)
  claim 0 <= cuts[at] <= bursts.size and marks[at][cuts[at]]
  claim fewest[at][cuts[at]] is some(mishaps)
    and mishaps == mishaps_of(turns, bursts, cuts[..at + 1])
  claim if at < turns.size {
    is_best_start(fewest[at], turns[at], bursts, cuts[at], cuts[at + 1])
  }

  decreases turns.size - at

  if at < turns.size {
    stays_on_marks(turns, bursts, fewest, marks, cuts, at + 1)
    table_is_floor(turns, bursts, fewest, cuts, at)
    one_more_turn(turns, bursts, fewest, cuts, at)
    prove is_best_start(fewest[at], turns[at], bursts, cuts[at], cuts[at + 1])
  }
}

// Whether each burst's candidates include the pupil that `cuts` gives it to.
spec fn allows(candidates: [List<Pupil>], turns: [Turn], cuts: [Int]) -> Bool {
  cuts.size == turns.size + 1 and every at in 0..turns.size {
    every burst in 0..candidates.size {
      if cuts[at] <= burst < cuts[at + 1] { candidates[burst].has(turns[at].pupil) }
    }
  }
}

// No equally good alignment is overlooked. `align` needn't claim this, since `Alignments` claims
// that its candidates are exact, but `candidates_are_exact` needs it to prove that.
proof fn none_is_overlooked(
  turns: [Turn],
  bursts: [Burst],
  fewest: [List<Int?>],
  marks: [List<Bool>],
  candidates: [List<Pupil>],
  mishaps: Int,
) {
  require is_fewest(turns, bursts, fewest), is_marked(turns, bursts, fewest, marks, 0)
  require has_candidates(turns, bursts, fewest, marks, candidates)
  require fewest[turns.size][bursts.size] is some(best) and best == mishaps
  claim every cuts: [Int] {
    if is_alignment(turns, bursts, cuts) and mishaps_of(turns, bursts, cuts) == mishaps {
      allows(candidates, turns, cuts)
    }
  } by {
    prove every at in 0..turns.size {
      every burst in 0..candidates.size {
        if cuts[at] <= burst < cuts[at + 1] { candidates[burst].has(turns[at].pupil) }
      }
    } by {
      stays_on_marks(turns, bursts, fewest, marks, cuts, at)
      stays_on_marks(turns, bursts, fewest, marks, cuts, at + 1)
    }
  }
}

// Follows the table back from a cut, to make an alignment of the first `count` turns.
spec fn traced(
  turns: [Turn],
  bursts: [Burst],
  fewest: [List<Int?>],
  count: Int,
  end: Int,
) -> [Int] {
  if not (0 < count <= turns.size < fewest.size) { return [end] }
  start = a_best_start(fewest[count - 1], turns[count - 1], bursts, end)
  traced(turns, bursts, fewest, count - 1, start) + [end]
}

spec fn a_best_start(before: [Int?], turn: Turn, bursts: [Burst], end: Int) -> Int {
  range_list(0, end + 1).find_where(start => is_best_start(before, turn, bursts, start, end)) else 0
}

proof fn a_best_start_is_least(before: [Int?], turn: Turn, bursts: [Burst], end: Int, least: Int?) {
  require end >= 0, least is not none, is_least(before, turn, bursts, end, least)
  claim can_follow(before, turn, bursts, a_best_start(before, turn, bursts, end), end)
  claim is_total(before, turn, bursts, a_best_start(before, turn, bursts, end), end, least)
}

proof fn traced_matches_table(
  turns: [Turn],
  bursts: [Burst],
  fewest: [List<Int?>],
  count: Int,
  end: Int,
) {
  require is_fewest(turns, bursts, fewest), 0 <= count <= turns.size, 0 <= end <= bursts.size
  require fewest[count][end] is not none

  spec cuts = traced(turns, bursts, fewest, count, end)
  claim cuts.size == count + 1 and cuts[0] == 0 and cuts[count] == end
  claim every at in 0..count { is_run(turns[at], bursts, cuts[at], cuts[at + 1]) }
  claim fewest[count][end] is some(mishaps) and mishaps == mishaps_of(turns, bursts, cuts)

  if count > 0 {
    at = count - 1
    a_best_start_is_least(fewest[at], turns[at], bursts, end, fewest[count][end])
    start = a_best_start(fewest[at], turns[at], bursts, end)
    traced_matches_table(turns, bursts, fewest, at, start)
  }
}

proof fn one_is_as_good(turns: [Turn], bursts: [Burst], fewest: [List<Int?>], mishaps: Int) {
  require is_fewest(turns, bursts, fewest)
  require fewest[turns.size][bursts.size] is some(best) and best == mishaps
  claim any cuts: [Int] {
    is_alignment(turns, bursts, cuts) and mishaps_of(turns, bursts, cuts) == mishaps
  }

  traced_matches_table(turns, bursts, fewest, turns.size, bursts.size)

  // This is the alignment that the claim says exists.
  prove is_alignment(turns, bursts, traced(turns, bursts, fewest, turns.size, bursts.size))
}
