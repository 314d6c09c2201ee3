// Chooses the burst that's most worth identifying.
//
// An answer rules out the best alignments that disagree with it. So the best question is the one
// whose least helpful answer leaves the fewest, which halves a doubtful stretch as a binary search
// does. The floats here only choose a question, and have no say in where a picture goes.
import ./align { Alignments }

// Shares that are this close differ only by rounding, and the earlier burst is chosen.
const rounding = 1e-9

// Returns none if no burst is in doubt.
pub fn next_burst(best: Alignments) -> Size? {
  claim if result is some(burst) {
    burst < best.summaries.size and best.candidates[burst].size > 1
  }

  claim if result is none {
    every pupils in best.candidates { pupils.size == 1 }
  }

  var chosen: Size? = none, smallest = 0.0
  for burst, by_pupil in shares(best) {
    if best.agreed(burst) is not none { continue }
    largest = by_pupil.values().max() else panic("every burst goes to someone")
    if chosen is none or largest < smallest - rounding {
      chosen = burst
      smallest = largest
    }
  }

  chosen
}

// For each burst and pupil, returns the fraction of the best alignments that pair the two.
fn shares(best: Alignments) -> List<Map<align.Pupil, F64>> {
  claim result.size == best.summaries.size

  cuts = best.summaries.size + 1
  ways = log_ways(best)
  var shares = List.filled(best.summaries.size, Map<align.Pupil, F64>())

  // The fraction of the best alignments that end the current turn at each cut.
  var ending = List.filled_by(cuts, cut => if cut == best.summaries.size { 1.0 } else { 0.0 })
  for at, turn in reverse best.turns {
    var starting = List.filled(cuts, 0.0)
    for end in 0..cuts {
      for start in best.starts(at, end) {
        starting[start] += ending[end] * (ways[at][start] - ways[at + 1][end]).exp()
      }
    }

    // A burst is in this turn's run if the run has started by then, and hasn't ended.
    var inside = 0.0
    for burst, edit by_pupil in shares {
      inside += starting[burst] - ending[burst]
      by_pupil.get_or_insert(turn.pupil, 0.0) += inside
    }

    ending = starting
  }

  shares
}

// `result[turn][cut]` counts the ways in which the best alignments reach that cut before that turn.
// It's a logarithm, since the count can outgrow a float.
fn log_ways(best: Alignments) -> List<List<F64>> {
  cuts = best.summaries.size + 1
  var ways: List<List<F64>> = [List.filled(cuts, 0.0)]
  for at in 0..best.turns.size {
    row = List.filled_by(cuts, end => log_sum(best.starts(at, end).map(start => ways[at][start])))
    ways.push(row)
  }

  ways
}

// Adds up numbers that are given as their logarithms.
fn log_sum(logs: [F64]) -> F64 {
  largest = logs.max() else return -F64.infinity()
  largest + logs.sum(log => (log - largest).exp()).ln()
}
