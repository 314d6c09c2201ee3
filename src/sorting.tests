import ./model { SmallPupil, SmallTurns }

fn turns_of(counts: [u32]) -> List<Turn> {
  List.filled_by(counts.size, pupil => Turn { pupil, pieces: counts[pupil] })
}

fn at(seconds: Int, identity: Identity = :unknown) -> Picture {
  Picture { name: "{seconds}.jpg", taken: Moment.from_seconds(seconds), identity }
}

fn places(counts: [u32], pictures: [Picture]) -> List<Place> {
  sort(turns_of(counts), pictures, 3s).places
}

test "pictures are ordered by time, and a quick retake goes with its piece" {
  expect places([1, 1], [at(20), at(0), at(2)]) == [:portfolio(1), :portfolio(0), :portfolio(0)]
}

test "a whole burst waits, until one of its pictures is identified" {
  expect places([1, 1], [at(0), at(20), at(21), at(40)])
    == [:portfolio(0), :doubtful([0, 1]), :doubtful([0, 1]), :portfolio(1)]
  expect places([1, 1], [at(0), at(20), at(21, :pupil(1)), at(40)])
    == [:portfolio(0), :portfolio(1), :portfolio(1), :portfolio(1)]
}

test "a picture that's nobody's doesn't shift the rest" {
  expect places([1, 1], [at(0, :nobody), at(20), at(40)])
    == [:left_out, :portfolio(0), :portfolio(1)]
}

test "a picture with no time waits unless it's identified" {
  undated = Picture { name: "scan.png", taken: none }
  expect places([1], [undated, Picture { ..undated, identity: :pupil(0) }])
    == [:undated, :portfolio(0)]
}

test "a pupil with no pieces only gets what's identified as theirs" {
  expect places([0, 1], [at(0), at(20)]) == [:portfolio(1), :portfolio(1)]
  expect places([0, 1], [at(0, :pupil(0)), at(20)]) == [:portfolio(0), :portfolio(1)]
  expect places([0], [at(0)]) fails :no_pieces
}

test "counts retakes and missed pieces" {
  sorting = sort(turns_of([1, 2, 1]), [at(0), at(20, :pupil(0)), at(40, :pupil(2))], 3s)
  expect (sorting.retakes, sorting.missed_pieces) == (1, 2)
}

test "names the identified pictures that go against the sheet" {
  expect places(
    [1, 1, 1],
    [at(0, :pupil(0)), at(20, :pupil(2)), at(40), at(60, :pupil(1))],
  ) fails :out_of_order(Shot { picture: 1, .. }, Shot { picture: 3, .. })
}

type Pause = Int where 0 <= it <= 7
type Label = unknown | also_unknown | of_turn(SmallPupil) | nobody
type SmallRoll = List<(Pause, Label)> where it.size <= 10

test "filed pictures follow the sheet, and identified ones are honored" (
  sheet: SmallTurns,
  roll: SmallRoll,
) {
  turns = sheet.map(small => small.turn()) + [Turn { pupil: 4, pieces: 1 }]
  var pictures = List<Picture>(), seconds = 0
  for (pause, label) in roll {
    seconds += pause
    pictures.push(at(seconds, match label {
      :unknown | :also_unknown => :unknown
      :of_turn(turn) => :pupil(turns[turn % turns.size].pupil)
      :nobody => :nobody
    }))
  }

  identified =
    pictures.filter_map(picture => if picture.identity is :pupil(pupil) { pupil } else { none })
  sorting = sort(turns, pictures, 3s) catch _ {
    expect not follows_sheet(identified, turns)
    return
  }

  filed = sorting.places.filter_map(place => if place is :portfolio(pupil) { pupil } else { none })
  expect follows_sheet(filed, turns)
  if sorting.to_identify is some(picture) {
    expect sorting.places[picture] is :doubtful(_)
  } else {
    expect not sorting.places.any(place => place is :doubtful(_))
  }

  for index, picture in pictures {
    match picture.identity {
      :unknown => expect sorting.places[index] is :portfolio(_) | :doubtful([_, _, ..])
      :pupil(pupil) => expect sorting.places[index] == :portfolio(pupil)
      :nobody => expect sorting.places[index] == :left_out
    }
  }
}

fn follows_sheet(pupils: [Pupil], turns: [Turn]) -> Bool {
  if pupils.is_empty() { return true }
  if turns.is_empty() { return false }
  if pupils[0] == turns[0].pupil {
    follows_sheet(pupils[1..], turns)
  } else {
    follows_sheet(pupils, turns[1..])
  }
}
