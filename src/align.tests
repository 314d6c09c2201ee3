import ./model { SmallBursts, SmallTurns }
import ./rolls { turns_of }

// Each character is a burst of one piece: a dot if it's unknown, or the digit of its pupil.
fn summaries_of(roll: Str) -> List<BurstSummary> {
  roll.bytes.map(c => BurstSummary {
    pieces: 1,
    identified: if c == '.' { none } else { Size(Int(c) - '0') },
  })
}

// Shows each burst's candidates, as in "0 01 1".
fn shown(counts: [u32], roll: Str) -> Text {
  best = align(turns_of(counts), summaries_of(roll)) else return "impossible"
  best.candidates.map(pupils => pupils.map(pupil => "{pupil}").join("")).join(" ")
}

test "lists that line up have one alignment" { expect shown([2, 1, 3], "......") == "0 0 1 2 2 2" }

test "a retake puts the bursts at each change of pupil in doubt" {
  expect shown([2, 2, 2], ".......") == "0 0 01 1 12 2 2"
}

test "a missed turn could be anyone's" { expect shown([1, 1, 1], "..") == "01 12" }

test "an identified burst settles its side of a stretch" {
  expect shown([1, 1, 1, 1], "..1..") == "0 01 1 2 3"
  expect shown([1, 1, 1, 1], ".2.") == "01 2 3"
}

test "an identified burst is honored even where the counts say otherwise" {
  expect shown([1, 1, 1], "1..") == "1 12 2"
}

test "identified bursts that go against the sheet have no alignment" {
  expect shown([1, 1], "10") == "impossible"
  expect shown([], ".") == "impossible"
}

test "an empty roll has missed every piece" { expect align(turns_of([2, 1]), [])?.mishaps == 3 }

test "matches a list of every alignment" (rows: SmallTurns, roll: SmallBursts) {
  turns = rows.map(small => small.turn())
  summaries = roll.map(small => small.summary())
  listed = model.best_alignments(turns, summaries)
  best = align(turns, summaries) else {
    expect listed.is_empty()
    return
  }

  expect best.mishaps == listed[0].mishaps
  for burst in 0..summaries.size {
    pupils = Set.of(listed.map(each => each.pupils[burst]))
    expect best.candidates[burst].sorted() == pupils.keys().sorted()
    expect best.agreed(burst) == if pupils.size == 1 { listed[0].pupils[burst] } else { none }
  }
}
