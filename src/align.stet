// Lines up the sheet's turns with the roll's bursts.
//
// An alignment cuts the bursts into one run for each turn, in order. A run may be empty, and can't
// hold a burst that was identified as another pupil's. Each piece that a run has too many (a
// retake) or too few (a missed piece) is a mishap, and the best alignments have the fewest.
part proofs/align, proofs/candidates

// A position in the sheet's list of pupils.
pub type Pupil = Size

// One row of the sheet. A pupil may have several.
pub data Turn { pupil: Pupil, pieces: u32 }

// All that the alignment knows of a burst. A burst itself is known here by its position.
pub data BurstSummary { pieces: u32, identified: Pupil? = none }

// In these definitions, turn `at` takes the bursts from `cuts[at]` up to `cuts[at + 1]`.
pub spec fn is_alignment(turns: [Turn], summaries: [BurstSummary], cuts: [Int]) -> Bool {
  cuts.size == turns.size + 1
    and cuts[0] == 0
    and cuts[turns.size] == summaries.size
    and every at in 0..turns.size { is_run(turns[at], summaries, cuts[at], cuts[at + 1]) }
}

pub spec fn is_run(turn: Turn, summaries: [BurstSummary], start: Int, end: Int) -> Bool {
  0 <= start <= end <= summaries.size and every burst in start..end {
    summaries[burst].identified is none or summaries[burst].identified == turn.pupil
  }
}

pub spec fn run_mishaps(turn: Turn, summaries: [BurstSummary], start: Int, end: Int) -> Int {
  if not 0 <= start <= end <= summaries.size { return 0 }
  (summaries[start..end].sum(summary => Int(summary.pieces)) - turn.pieces).abs()
}

pub spec fn mishaps_of(turns: [Turn], summaries: [BurstSummary], cuts: [Int]) -> Int {
  last = cuts.size - 2
  if not 0 <= last < turns.size { return 0 }
  mishaps_of(turns, summaries, cuts[..last + 1])
    + run_mishaps(turns[last], summaries, cuts[last], cuts[last + 1])
}

pub spec fn is_best(turns: [Turn], summaries: [BurstSummary], cuts: [Int]) -> Bool {
  is_alignment(turns, summaries, cuts) and every other: [Int] {
    if is_alignment(turns, summaries, other) {
      mishaps_of(turns, summaries, cuts) <= mishaps_of(turns, summaries, other)
    }
  }
}

pub spec fn gives(turns: [Turn], cuts: [Int], burst: Int, pupil: Int) -> Bool {
  cuts.size == turns.size + 1 and any at in 0..turns.size {
    cuts[at] <= burst < cuts[at + 1] and turns[at].pupil == pupil
  }
}

// Whether some best alignment gives the burst to the pupil.
pub spec fn could_get(turns: [Turn], summaries: [BurstSummary], burst: Int, pupil: Int) -> Bool {
  opaque
  any cuts: [Int] {
    is_best(turns, summaries, cuts) and gives(turns, cuts, burst, pupil)
  }
}

// Whether `pupils` lists everyone who could get the burst, once each, and nobody else.
pub spec fn are_candidates(
  turns: [Turn],
  summaries: [BurstSummary],
  burst: Int,
  pupils: [Pupil],
) -> Bool {
  pupils.size > 0 and pupils.all_distinct(pupil => pupil) and every pupil: Pupil {
    pupils.has(pupil) == could_get(turns, summaries, burst, pupil)
  }
}

// Whether one pupil has a turn that's no later than one of the other's.
pub spec fn are_in_order(turns: [Turn], earlier: Int, later: Int) -> Bool {
  any second in 0..turns.size {
    any first in 0..second + 1 {
      turns[first].pupil == earlier and turns[second].pupil == later
    }
  }
}

// All of the best alignments. There can be far too many to list, so they're kept as tables.
pub type Alignments {
  pub readonly turns: List<Turn>,
  pub readonly summaries: List<BurstSummary>,
  pub readonly mishaps: Int,
  // For each burst, the pupils that some best alignment gives it to.
  pub readonly candidates: List<List<Pupil>>,
  fewest: Fewest,
  marks: Marks,
}
  claim @candidates.size == @summaries.size
  claim every burst in 0..@summaries.size {
    are_candidates(@turns, @summaries, burst, @candidates[burst])
  }

// `fewest[turn][cut]` is the fewest mishaps with which the turns before `turn` can take the bursts
// before `cut`, or none if they can't.
type Fewest = List<List<Int?>>

// `marks[turn][cut]` says whether some best alignment starts that turn's run at that cut.
type Marks = List<List<Bool>>

// Returns none if there's no alignment at all.
pub fn align(turns: [Turn], summaries: [BurstSummary]) -> Alignments? {
  claim if result is some(best) { best.turns == turns and best.summaries == summaries }

  // Some alignment has this many mishaps, and none has fewer.
  claim if result is some(best) {
    any cuts: [Int] {
      is_alignment(turns, summaries, cuts) and mishaps_of(turns, summaries, cuts) == best.mishaps
    }
  }

  claim every cuts: [Int] {
    if is_alignment(turns, summaries, cuts) {
      result is some(best) and best.mishaps <= mishaps_of(turns, summaries, cuts)
    }
  }

  fewest = fewest_mishaps(turns, summaries)
  proof none_is_better(turns, summaries, fewest)
  mishaps = try fewest[turns.size][summaries.size]
  marks = mark_best_cuts(turns, summaries, fewest)
  candidates = find_candidates(turns, summaries, fewest, marks)
  proof one_is_as_good(turns, summaries, fewest, mishaps)

  // The candidates leave nobody out, and have nobody extra.
  proof candidates_are_exact(turns, summaries, fewest, marks, candidates, mishaps)
  Alignments { turns, summaries, mishaps, candidates, fewest, marks }
}

// Returns the pupil that all of the best alignments give this burst to, if they agree.
pub fn Alignments.agreed(self, burst: Size) -> Pupil? {
  // There's an answer just if only one pupil could get the burst.
  claim every pupil: Pupil { (result == pupil) == (@candidates[burst] == [pupil]) }

  if @candidates[burst] is [only] { only } else { none }
}

// Returns where a turn's run starts, in the best alignments that stop it at `end`.
pub fn Alignments.starts(self, turn: Size, end: Size) -> List<Size> {
  if @marks[turn + 1][end] { best_starts(@fewest[turn], @turns[turn], @summaries, end) } else { [] }
}

fn fewest_mishaps(turns: [Turn], summaries: [BurstSummary]) -> Fewest {
  claim is_fewest(turns, summaries, result)

  var fewest: Fewest = [List.filled_by(summaries.size + 1, cut => if cut == 0 { 0 } else { none })]
  for at, turn in turns {
    invariant is_fewest(turns[..at], summaries, fewest)

    fewest.push(fewest_after(fewest[at], turn, summaries))
  }

  fewest
}

fn fewest_after(before: [Int?], turn: Turn, summaries: [BurstSummary]) -> List<Int?> {
  require before.size == summaries.size + 1
  claim is_next_row(before, turn, summaries, result)

  var row = List<Int?>()
  for end in 0..summaries.size + 1 { row.push(least(totals(before, turn, summaries, end))) }

  row
}

fn mark_best_cuts(turns: [Turn], summaries: [BurstSummary], fewest: Fewest) -> Marks {
  proved require is_fewest(turns, summaries, fewest)
  claim is_marked(turns, summaries, fewest, result, 0)
  claim marks_lead_on(turns, summaries, fewest, result, 0)

  var marks = List.filled(turns.size + 1, List.filled(summaries.size + 1, false))
  marks[turns.size][summaries.size] = true
  for at, turn in reverse turns {
    marks[at] = mark_starts(fewest[at], turn, summaries, marks[at + 1])
  }

  marks
}

fn mark_starts(before: [Int?], turn: Turn, summaries: [BurstSummary], ends: [Bool]) -> List<Bool> {
  require before.size == summaries.size + 1, ends.size == summaries.size + 1
  claim result.size == ends.size and has_starts(before, turn, summaries, ends, ends.size, result)
  claim has_only_starts(before, turn, summaries, ends, result)

  var starts = List.filled(ends.size, false)
  for end, is_end in ends {
    if not is_end { continue }
    found = best_starts(before, turn, summaries, end)
    spec earlier = starts
    for at, start in found {
      invariant every cut in 0..ends.size {
        if earlier[cut] { starts[cut] }
      }

      invariant every done in 0..at { starts[found[done]] }

      starts[start] = true
    }
  }

  starts
}

fn find_candidates(
  turns: [Turn],
  summaries: [BurstSummary],
  fewest: Fewest,
  marks: Marks,
) -> List<List<Pupil>> {
  proved require is_fewest(turns, summaries, fewest), is_marked(turns, summaries, fewest, marks, 0)
  claim has_candidates(turns, summaries, fewest, marks, result)
  claim has_only_candidates(turns, summaries, fewest, marks, result)

  var reaches = List<List<Bool>>()
  for at, turn in turns {
    invariant reaches.size == at
    invariant every done in 0..at {
      reaches[done].size == summaries.size
        and has_runs(
          fewest[done],
          turns[done],
          summaries,
          marks[done + 1],
          summaries.size + 1,
          reaches[done],
        )
    }

    invariant every done in 0..at {
      has_only_runs(fewest[done], turns[done], summaries, marks[done + 1], reaches[done])
    }

    reaches.push(reach(fewest[at], turn, summaries, marks[at + 1]))
  }

  var candidates = List<List<Pupil>>()
  for burst in 0..summaries.size {
    invariant candidates.size == burst

    candidates.push(pupils_reaching(turns, reaches, burst))
  }

  candidates
}

fn pupils_reaching(turns: [Turn], reaches: [List<Bool>], burst: Size) -> List<Pupil> {
  proved require reaches.size == turns.size, every row in reaches { burst < row.size }
  claim every at in 0..turns.size {
    if reaches[at][burst] { result.has(turns[at].pupil) }
  }

  claim result.all_distinct(pupil => pupil)
  claim every pupil in result {
    any at in 0..turns.size { reaches[at][burst] and turns[at].pupil == pupil }
  }

  var pupils = List<Pupil>()
  for at, turn in turns {
    if reaches[at][burst] { pupils.push_unique(turn.pupil) }
  }

  pupils
}

// For each burst, says whether one of a turn's best runs to any of the `ends` holds it.
fn reach(before: [Int?], turn: Turn, summaries: [BurstSummary], ends: [Bool]) -> List<Bool> {
  require before.size == summaries.size + 1, ends.size == summaries.size + 1
  claim result.size == summaries.size and has_runs(before, turn, summaries, ends, ends.size, result)
  claim has_only_runs(before, turn, summaries, ends, result)

  var is_held = List.filled(summaries.size, false)
  for end, is_end in ends {
    if not is_end { continue }
    first = best_starts(before, turn, summaries, end).min() else continue
    for burst in first..end { is_held[burst] = true }
  }

  is_held
}

// Returns the best places to start a turn's run that stops at `end`.
fn best_starts(before: [Int?], turn: Turn, summaries: [BurstSummary], end: Size) -> List<Size> {
  require before.size == summaries.size + 1, end <= summaries.size
  claim every start in result {
    start <= end and is_best_start(before, turn, summaries, start, end)
  }

  claim every start in 0..end + 1 {
    if is_best_start(before, turn, summaries, start, end) { result.has(start) }
  }

  by_start = totals(before, turn, summaries, end)
  best = least(by_start) else return []
  var starts = List<Size>()
  for start, total in by_start {
    if total == best { starts.push(start) }
  }

  starts
}

// For each place to start a turn's run that stops at `end`, returns the mishaps of that run and of
// the turns before it, or none if the run isn't possible.
fn totals(before: [Int?], turn: Turn, summaries: [BurstSummary], end: Size) -> List<Int?> {
  require before.size == summaries.size + 1, end <= summaries.size
  claim result.size == end + 1
  claim every start in 0..end + 1 { is_total(before, turn, summaries, start, end, result[start]) }

  var by_start = List<Int?>(), pieces = 0
  by_start.grow_to(end + 1, none)
  for start in reverse 0..end + 1 {
    invariant is_run(turn, summaries, min(start, end), end)
    invariant pieces == summaries[min(start, end)..end].sum(summary => Int(summary.pieces))

    if start < end {
      if summaries[start].identified is some(pupil) and pupil != turn.pupil { break }
      pieces += summaries[start].pieces
    }

    if before[start] is some(earlier) { by_start[start] = earlier + (pieces - turn.pieces).abs() }
  }

  by_start
}

fn least(totals: [Int?]) -> Int? {
  claim every at in 0..totals.size {
    if totals[at] is some(total) { result is some(best) and best <= total }
  }

  claim result is none or any at in 0..totals.size { totals[at] == result }

  var best: Int? = none
  for total in totals {
    if total is some(mishaps) { best = min(mishaps, best else mishaps) }
  }

  best
}
