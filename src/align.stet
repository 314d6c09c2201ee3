// Lines up the sheet's turns with the roll's bursts.
//
// An alignment cuts the bursts into one run for each turn, in order. A run may be empty, and can't
// hold a burst that was identified as another pupil's. Each piece that a run has too many (a
// retake) or too few (a missed piece) is a mishap, and the best alignments have the fewest.

// A position in the sheet's list of pupils.
pub type Pupil = Size

// One row of the sheet. A pupil may have several.
pub data Turn { pupil: Pupil, pieces: u32 }

pub data Burst { pieces: u32, identified: Pupil? = none }

// All of the best alignments. There can be far too many to list, so they're kept as a table.
pub type Alignments {
  pub readonly turns: List<Turn>,
  pub readonly bursts: List<Burst>,
  pub readonly mishaps: Int,
  // For each burst, the pupils that some best alignment gives it to.
  pub readonly candidates: List<List<Pupil>>,
  fewest: Fewest,
  cuts: List<List<Bool>>,
}

// `fewest[turn][cut]` is the fewest mishaps with which the turns before `turn` can take the bursts
// before `cut`, or none if they can't.
type Fewest = List<List<Int?>>

// Returns none if there's no alignment at all.
pub fn align(turns: [Turn], bursts: [Burst]) -> Alignments? {
  fewest = fewest_mishaps(turns, bursts)
  mishaps = try fewest[turns.size][bursts.size]
  cuts = best_cuts(turns, bursts, fewest)
  var candidates = List.filled(bursts.size, List<Pupil>())
  for at, turn in turns {
    for end in 0..bursts.size + 1 {
      if not cuts[at + 1][end] { continue }
      for start in best_starts(fewest[at], turn, bursts, end).first_items(1) {
        for burst in start..end { candidates[burst].push_unique(turn.pupil) }
      }
    }
  }

  Alignments { turns, bursts, mishaps, candidates, fewest, cuts }
}

// Returns the pupil that all of the best alignments give this burst to, if they agree.
pub fn Alignments.agreed(self, burst: Size) -> Pupil? {
  if @candidates[burst] is [only] { only } else { none }
}

// Returns where a turn's run starts, in the best alignments that stop it at `end`.
pub fn Alignments.starts(self, turn: Size, end: Size) -> List<Size> {
  if @cuts[turn + 1][end] { best_starts(@fewest[turn], @turns[turn], @bursts, end) } else { [] }
}

fn fewest_mishaps(turns: [Turn], bursts: [Burst]) -> Fewest {
  var fewest: Fewest = [List.filled_by(bursts.size + 1, cut => if cut == 0 { 0 } else { none })]
  for at, turn in turns {
    row = List.filled_by(bursts.size + 1, end => least(totals(fewest[at], turn, bursts, end)))
    fewest.push(row)
  }

  fewest
}

// `result[turn][cut]` says whether some best alignment starts that turn's run at that cut.
fn best_cuts(turns: [Turn], bursts: [Burst], fewest: Fewest) -> List<List<Bool>> {
  var cuts = List.filled(turns.size + 1, List.filled(bursts.size + 1, false))
  cuts[turns.size][bursts.size] = true
  for at, turn in reverse turns {
    for end in 0..bursts.size + 1 {
      if not cuts[at + 1][end] { continue }
      for start in best_starts(fewest[at], turn, bursts, end) { cuts[at][start] = true }
    }
  }

  cuts
}

// Returns the best places to start a turn's run that stops at `end`, in order.
fn best_starts(before: [Int?], turn: Turn, bursts: [Burst], end: Size) -> List<Size> {
  by_start = totals(before, turn, bursts, end)
  best = least(by_start) else return []
  var starts = List<Size>()
  for start, total in by_start {
    if total == best { starts.push(start) }
  }

  starts
}

// For each place to start a turn's run that stops at `end`, returns the mishaps of that run and of
// the turns before it, or none if the run isn't possible.
fn totals(before: [Int?], turn: Turn, bursts: [Burst], end: Size) -> List<Int?> {
  var by_start = List<Int?>(), pieces = 0
  by_start.grow_to(end + 1, none)
  for start in reverse 0..end + 1 {
    if start < end {
      if bursts[start].identified is some(pupil) and pupil != turn.pupil { break }
      pieces += bursts[start].pieces
    }

    if before[start] is some(earlier) { by_start[start] = earlier + (pieces - turn.pieces).abs() }
  }

  by_start
}

fn least(totals: [Int?]) -> Int? {
  var best: Int? = none
  for total in totals {
    if total is some(mishaps) { best = min(mishaps, best else mishaps) }
  }

  best
}
