// Each frame is a time in seconds and the pupil that it was identified as.
fn grouped(frames: [(Int, Pupil?)]) -> List<List<Size>> {
  numbered = List.filled_by(frames.size, picture => Frame {
    picture,
    taken: Moment.from_seconds(frames[picture].0),
    identified: frames[picture].1,
    piece_time: Moment.from_seconds(frames[picture].0),
  })

  group(numbered, 3s).map(burst => burst.map(frame => frame.picture))
}

test "only a pause longer than the gap ends a burst" {
  expect grouped([(0, none), (0, none), (3, none), (6, none), (10, none)]) == [[0, 1, 2, 3], [4]]
  expect grouped([]).is_empty()
}

test "frames that were identified as one pupil's stay together" {
  expect grouped([(0, 1), (1, none), (2, 1), (9, none), (10, 2)]) == [[0, 1, 2], [3, 4]]
}

test "a burst is broken up between frames of different pupils" {
  expect grouped([(0, none), (1, 1), (2, none), (3, none), (4, 2), (5, none)])
    == [[0, 1], [2], [3], [4, 5]]
  expect grouped([(0, 1), (0, 2), (0, 3)]) == [[0], [1], [2]]
}
