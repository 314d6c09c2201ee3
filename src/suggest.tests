import ./align { BurstSummary, Turn }
import ./model { SmallBursts, SmallTurns }

test "no other question has a better worst case" (rows: SmallTurns, roll: SmallBursts) {
  turns = rows.map(small => small.turn())
  summaries = roll.map(small => small.summary())
  best = align.align(turns, summaries) else return
  listed = model.best_alignments(turns, summaries)

  // How many alignments are left by the least helpful answer about each burst.
  left = List.filled_by(summaries.size, burst => {
    listed.map(answer => listed.count(each => each.pupils[burst] == answer.pupils[burst])).max()
      else 0
  })

  expect next_burst(best)
    == if left.all(count => count == listed.size) { none } else { left.find_min_by(count => count) }
}

// Answers each question truthfully, and returns how many were asked. Each pupil wrote down one
// piece, and `owners` says whose each burst really is.
fn questions_to_settle(pupils: Size, owners: [Size]) -> Int {
  turns = List.filled_by(pupils, pupil => Turn { pupil, pieces: 1 })
  var summaries = owners.map(_ => BurstSummary { pieces: 1 }), asked = 0
  loop {
    best = align.align(turns, summaries) else panic("true answers follow the sheet")
    for burst, owner in owners { expect (best.agreed(burst) else owner) == owner }
    question = next_burst(best) else return asked
    expect summaries[question].identified is none
    summaries[question].identified = owners[question]
    asked += 1
  }
}

test "five questions find one retake or one missed turn among thirty pieces" {
  everyone = List.filled_by(30, pupil => Size(pupil))
  pupil = each(0..30)
  expect questions_to_settle(30, (everyone + [pupil]).sorted()) <= 5
  expect questions_to_settle(30, everyone.filter(other => other != pupil)) <= 5
}

type InClass = Int where 0 <= it < 12

test "nothing is misfiled if all of the mishaps are of one kind" (unlucky: List<InClass>) {
  everyone = List.filled_by(12, pupil => Size(pupil))
  retakes = unlucky.first_items(8).map(pupil => Size(pupil))
  _ = questions_to_settle(12, (everyone + retakes).sorted())
  _ = questions_to_settle(12, everyone.filter(pupil => not retakes.has(pupil)))
}
