import ./model { SmallPupil, SmallTurns }

fn turns_of(counts: [u32]) -> List<Turn> {
  List.filled_by(counts.size, pupil => Turn { pupil, pieces: counts[pupil] })
}

fn at(seconds: Int, identity: Identity = :unknown) -> Picture {
  Picture { name: "{seconds}.jpg", taken: Moment.from_seconds(seconds), identity }
}

fn places(counts: [u32], pictures: [Picture]) -> List<Place> {
  sort(turns_of(counts), pictures, 3s).places
}

test "pictures are ordered by time, and a quick retake goes with its piece" {
  expect places([1, 1], [at(20), at(0), at(2)]) == [:portfolio(1), :portfolio(0), :portfolio(0)]
}

test "a whole burst waits, until one of its pictures is identified" {
  expect places([1, 1], [at(0), at(20), at(21), at(40)])
    == [:portfolio(0), :doubtful([0, 1]), :doubtful([0, 1]), :portfolio(1)]
  expect places([1, 1], [at(0), at(20), at(21, :pupil(1)), at(40)])
    == [:portfolio(0), :portfolio(1), :portfolio(1), :portfolio(1)]
}

test "a picture that's nobody's doesn't shift the rest" {
  expect places([1, 1], [at(0, :nobody), at(20), at(40)])
    == [:left_out, :portfolio(0), :portfolio(1)]
}

test "left-out pictures hold a burst together, but aren't among its pieces" {
  pictures = [at(0), at(3, :nobody), at(6, :nobody), at(9), at(30, :nobody)]
  sorting = sort(turns_of([2]), pictures, 3s, :turn)
  expect pictures_by_burst(sorting) == [[0, 3]]
  expect (sorting.retakes, sorting.missed_pieces) == (0, 0)
}

test "different pupils' pictures are parted across one that's left out" {
  expect places([1, 1, 1], [at(0, :pupil(0)), at(2, :nobody), at(4, :pupil(2)), at(5)])
    == [:portfolio(0), :left_out, :portfolio(2), :portfolio(2)]
}

test "a picture with no time waits unless it's identified" {
  undated = Picture { name: "scan.png", taken: none }
  expect places([1], [undated, Picture { ..undated, identity: :pupil(0) }])
    == [:undated, :portfolio(0)]
}

test "a pupil with no pieces only gets what's identified as theirs" {
  expect places([0, 1], [at(0), at(20)]) == [:portfolio(1), :portfolio(1)]
  expect places([0, 1], [at(0, :pupil(0)), at(20)]) == [:portfolio(0), :portfolio(1)]
  expect places([0], [at(0)]) fails :no_pieces
}

test "identifying a picture with no time puts no other in doubt" {
  scan = Picture { name: "scan.png", taken: none, identity: :pupil(0) }
  expect places([0, 1], [scan, at(0), at(20)]) == [:portfolio(0), :portfolio(1), :portfolio(1)]
}

test "counts retakes and missed pieces" {
  sorting = sort(turns_of([1, 2, 1]), [at(0), at(20, :pupil(0)), at(40, :pupil(2))], 3s)
  expect (sorting.retakes, sorting.missed_pieces) == (1, 2)
}

test "names the identified pictures that go against the sheet" {
  expect places(
    [1, 1, 1],
    [at(0, :pupil(0)), at(20, :pupil(2)), at(40), at(60, :pupil(1))],
  ) fails :out_of_order(Frame { picture: 1, .. }, Frame { picture: 3, .. })
}

fn retake_at(seconds: Int, identity: Identity = :unknown) -> Picture {
  Picture { ..at(seconds, identity), is_retake: true }
}

test "a retake joins the shot before it, whatever the pause" {
  expect places([1, 1], [at(0), retake_at(20), at(20), retake_at(900), at(920)])
    == [:portfolio(0), :portfolio(0), :portfolio(0), :portfolio(0), :portfolio(1)]
}

test "answers on either side of a chain don't break it up" {
  pictures = [at(0, :pupil(0)), at(1), retake_at(2), at(3, :pupil(2))]
  expect pictures_by_burst(sort(turns_of([1, 1, 1]), pictures, 3s)) == [[0], [1, 2], [3]]
}

test "in a turn, a chain is one piece, or none if it's all left out" {
  pictures = [at(0), retake_at(20, :nobody), retake_at(40), at(41, :nobody), retake_at(60, :nobody)]
  sorting = sort(turns_of([2]), pictures + [at(61)], 3s, :turn)
  expect pictures_by_burst(sorting) == [[0, 2, 5]]
  expect (sorting.retakes, sorting.missed_pieces) == (0, 0)
}

test "a chain can't hold two pupils' pictures, even if they have one time" {
  expect places(
    [1, 1],
    [at(0, :pupil(0)), retake_at(20, :nobody), retake_at(40, :pupil(1))],
  ) fails :mixed_chain(Frame { picture: 0, .. }, Frame { picture: 2, .. })
  expect places([1, 1], [at(0, :pupil(0)), at(0, :pupil(1)), retake_at(20)]) fails :mixed_chain(
    Frame { picture: 0, .. },
    Frame { picture: 1, .. },
  )
}

type Pause = Int where 0 <= it <= 7
type Label = unknown | also_unknown | of_turn(SmallPupil) | nobody
type SmallRoll = List<(Pause, Label)> where it.size <= 10

test "filed pictures follow the sheet, and identified ones are honored" (
  rows: SmallTurns,
  roll: SmallRoll,
) {
  turns = rows.map(small => small.turn()) + [Turn { pupil: 4, pieces: 1 }]
  var pictures = List<Picture>(), seconds = 0
  for (pause, label) in roll {
    seconds += pause
    pictures.push(at(seconds, match label {
      :unknown | :also_unknown => :unknown
      :of_turn(turn) => :pupil(turns[turn % turns.size].pupil)
      :nobody => :nobody
    }))
  }

  identified =
    pictures.filter_map(picture => if picture.identity is :pupil(pupil) { pupil } else { none })
  sorting = sort(turns, pictures, 3s) catch _ {
    expect not follows_sheet(identified, turns)
    return
  }

  filed = sorting.places.filter_map(place => if place is :portfolio(pupil) { pupil } else { none })
  expect follows_sheet(filed, turns)
  if sorting.to_identify is some(picture) {
    expect sorting.places[picture] is :doubtful(_)
  } else {
    expect not sorting.places.any(place => place is :doubtful(_))
  }

  for index, picture in pictures {
    match picture.identity {
      :unknown => expect sorting.places[index] is :portfolio(_) | :doubtful([_, _, ..])
      :pupil(pupil) => expect sorting.places[index] == :portfolio(pupil)
      :nobody => expect sorting.places[index] == :left_out
    }
  }
}

fn follows_sheet(pupils: [Pupil], turns: [Turn]) -> Bool {
  if pupils.is_empty() { return true }
  if turns.is_empty() { return false }
  if pupils[0] == turns[0].pupil {
    follows_sheet(pupils[1..], turns)
  } else {
    follows_sheet(pupils, turns[1..])
  }
}

// In steps of 1.5s, so that times often tie, and a pause is often exactly the gap.
type Tick = Int where 0 <= it <= 16
type When = undated | at(Tick) | also_at(Tick) | early(Pause)
type MixedRoll = List<(When, Label)> where it.size <= 9

fn drawn_picture(when: When, label: Label, turns: [Turn]) -> Picture {
  taken: Moment? = match when {
    :undated => none
    :at(tick) | :also_at(tick) => Moment.from_ms(1500 * tick)
    :early(tick) => Moment.from_ms(1500 * tick)
  }

  identity: Identity = match label {
    :of_turn(turn) if not turns.is_empty() => :pupil(turns[turn % turns.size].pupil)
    :of_turn(_) | :unknown | :also_unknown => :unknown
    :nobody => :nobody
  }

  Picture { name: "a.jpg", taken, identity }
}

type Retakes = List<Tick> where it.size <= 4

// Each of the `retakes` picks one of the pictures.
fn drawn_roll(roll: MixedRoll, retakes: Retakes, turns: [Turn]) -> List<Picture> {
  var pictures = roll.map(((when, label)) => drawn_picture(when, label, turns))
  for index, edit picture in pictures {
    picture.is_retake = retakes.any(pick => pick % roll.size == index)
  }

  pictures
}

test "every picture goes where a list of all alignments puts it" (
  rows: SmallTurns,
  roll: MixedRoll,
  retakes: Retakes,
  subject: Subject,
) {
  all_turns = rows.map(small => small.turn())
  pictures = drawn_roll(roll, retakes, all_turns)
  bursts = model.bursts_in(pictures, 3s)
  turns = model.turns_in(all_turns, pictures, bursts)
  summaries = bursts.map(members => model.summary_of(pictures, members, subject))
  listed = model.best_alignments(turns, summaries)
  sorting = sort(all_turns, pictures, 3s, subject) catch e {
    match e {
      :no_pieces => expect turns.is_empty()
      :mixed_chain(earlier, later) =>
        expect model.mixes_chain(pictures, pictures[earlier.picture], pictures[later.picture])
      :out_of_order(earlier, later) => {
        expect listed.is_empty() and not turns.is_empty()
        expect_first_conflict(bursts.join([]), pictures, turns, earlier.picture, later.picture)
      }
    }

    return
  }

  expect not listed.is_empty() and not turns.is_empty()
  expect pictures_by_burst(sorting) == bursts
  expect not pictures.any(one => pictures.any(other => model.mixes_chain(pictures, one, other)))
  for index, picture in pictures {
    place = sorting.places[index]
    position = bursts.find_where(members => members.has(index)) else {
      expect place == match picture.identity {
        :unknown => Place.undated
        :pupil(pupil) => :portfolio(pupil)
        :nobody => :left_out
      }

      continue
    }

    pupils = Set.of(listed.map(each => each.pupils[position])).keys().sorted()
    if pupils is [only] {
      expect place == :portfolio(only)
    } else {
      expect place is :doubtful(candidates) and candidates.sorted() == pupils
    }
  }

  for each in listed {
    expect (sorting.retakes, sorting.missed_pieces) == (each.retakes, each.mishaps - each.retakes)
  }

  // A picture with no time is asked about last.
  if sorting.places.any(place => place is :doubtful(_)) {
    expect sorting.to_identify is some(asked) and sorting.places[asked] is :doubtful(_)
  } else {
    expect sorting.to_identify == sorting.places.find(:undated)
  }
}

fn pictures_by_burst(sorting: Sorting) -> List<List<Size>> {
  sorting.bursts.map(burst => burst.map(frame => frame.picture))
}

test "leaving out a picture takes it from its burst, and changes no burst otherwise" (
  rows: SmallTurns,
  roll: MixedRoll,
  retakes: Retakes,
) {
  turns = rows.map(small => small.turn())
  pictures = drawn_roll(roll, retakes, turns)
  whole = sort(turns, pictures, 3s) catch _ { return }
  for index, picture in pictures {
    if picture.identity is not :unknown { continue }
    var fewer = copy pictures
    fewer[index].identity = :nobody
    others = pictures_by_burst(whole).map(burst => burst.filter(other => other != index))
    expect pictures_by_burst(sort(turns, fewer, 3s)) == others.filter(burst => not burst.is_empty())
  }
}

type Twin = no_raw | raw_first | raw_last
type TwinRoll = List<(Pause, Label, Twin)> where it.size <= 8

test "saving raw files as well moves no picture, and each goes with its JPEG" (
  rows: SmallTurns,
  roll: TwinRoll,
  subject: Subject,
) {
  turns = rows.map(small => small.turn())
  var jpegs = List<Picture>(), files = List<Picture>(), jpeg_of = List<Size>(), tick = 0
  for (pause, label, twin) in roll {
    tick += 1 + pause / 3
    jpeg = Picture { ..drawn_picture(:undated, label, turns), taken: Moment.from_ms(1500 * tick) }
    raw = Picture { ..jpeg, identity: if label is :nobody { :nobody } else { :unknown } }
    files.append(match twin {
      :no_raw => [jpeg]
      :raw_first => [raw, jpeg]
      :raw_last => [jpeg, raw]
    })

    jpeg_of.grow_to(files.size, jpegs.size)
    jpegs.push(jpeg)
  }

  alone = sort(turns, jpegs, 3s, subject) catch _ {
    expect sort(turns, files, 3s, subject) fails _
    return
  }

  both = sort(turns, files, 3s, subject)
  expect both.places == jpeg_of.map(jpeg => alone.places[jpeg])
  expect (both.retakes, both.missed_pieces) == (alone.retakes, alone.missed_pieces)
}

// `later` is the first identified picture that breaks the sheet's order, and `earlier` precedes it.
fn expect_first_conflict(
  order: [Size],
  pictures: [Picture],
  turns: [Turn],
  earlier: Size,
  later: Size,
) {
  identified = order.filter(index => pictures[index].identity is :pupil(_))
  owners = identified.filter_map(index => model.owner_of(pictures[index]))
  position = identified.find(later) else panic("only identified pictures conflict")
  expect identified[position - 1] == earlier
  expect follows_sheet(owners[..position], turns)
    and not follows_sheet(owners[..position + 1], turns)
}
