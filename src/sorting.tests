import ./model { SmallTurns }
import ./rolls {
  Label, RetakePicks, ScatteredRoll, at, retake_at, scattered_roll, turns_of, undated,
}

fn places(counts: [u32], pictures: [Picture]) -> List<Place> {
  sort(turns_of(counts), pictures, 3s).places
}

test "pictures are ordered by time, and a quick retake goes with its piece" {
  expect places([1, 1], [at(20s), at(0s), at(2s)]) == [:portfolio(1), :portfolio(0), :portfolio(0)]
}

test "a whole burst waits, until one of its pictures is identified" {
  expect places([1, 1], [at(0s), at(20s), at(21s), at(40s)])
    == [:portfolio(0), :doubtful([0, 1]), :doubtful([0, 1]), :portfolio(1)]
  expect places([1, 1], [at(0s), at(20s), at(21s, :pupil(1)), at(40s)])
    == [:portfolio(0), :portfolio(1), :portfolio(1), :portfolio(1)]
}

test "a picture that's nobody's doesn't shift the rest" {
  expect places([1, 1], [at(0s, :nobody), at(20s), at(40s)])
    == [:left_out, :portfolio(0), :portfolio(1)]
}

test "left-out pictures hold a burst together, but aren't among its pieces" {
  pictures = [at(0s), at(3s, :nobody), at(6s, :nobody), at(9s), at(30s, :nobody)]
  sorting = sort(turns_of([2]), pictures, 3s, :turn)
  expect pictures_by_burst(sorting) == [[0, 3]]
  expect (sorting.retakes, sorting.missed_pieces) == (0, 0)
}

test "different pupils' pictures are parted across one that's left out" {
  expect places([1, 1, 1], [at(0s, :pupil(0)), at(2s, :nobody), at(4s, :pupil(2)), at(5s)])
    == [:portfolio(0), :left_out, :portfolio(2), :portfolio(2)]
}

test "a picture with no time waits unless it's identified" {
  expect places([1], [undated(), undated(:pupil(0))]) == [:undated, :portfolio(0)]
}

test "a pupil with no pieces only gets what's identified as theirs" {
  expect places([0, 1], [at(0s), at(20s)]) == [:portfolio(1), :portfolio(1)]
  expect places([0, 1], [at(0s, :pupil(0)), at(20s)]) == [:portfolio(0), :portfolio(1)]
  expect places([0], [at(0s)]) fails :no_pieces
}

test "identifying a picture with no time puts no other in doubt" {
  scan = undated(:pupil(0))
  expect places([0, 1], [scan, at(0s), at(20s)]) == [:portfolio(0), :portfolio(1), :portfolio(1)]
}

test "counts retakes and missed pieces" {
  sorting = sort(turns_of([1, 2, 1]), [at(0s), at(20s, :pupil(0)), at(40s, :pupil(2))], 3s)
  expect (sorting.retakes, sorting.missed_pieces) == (1, 2)
}

test "names the identified pictures that go against the sheet" {
  expect places(
    [1, 1, 1],
    [at(0s, :pupil(0)), at(20s, :pupil(2)), at(40s), at(60s, :pupil(1))],
  ) fails :out_of_order(Frame { picture: 1, .. }, Frame { picture: 3, .. })
}

test "a retake joins the shot before it, whatever the pause" {
  expect places([1, 1], [at(0s), retake_at(20s), at(20s), retake_at(900s), at(920s)])
    == [:portfolio(0), :portfolio(0), :portfolio(0), :portfolio(0), :portfolio(1)]
}

test "answers on either side of a chain don't break it up" {
  pictures = [at(0s, :pupil(0)), at(1s), retake_at(2s), at(3s, :pupil(2))]
  expect pictures_by_burst(sort(turns_of([1, 1, 1]), pictures, 3s)) == [[0], [1, 2], [3]]
}

test "in a turn, a chain is one piece, or none if it's all left out" {
  pictures = [
    at(0s),
    retake_at(20s, :nobody),
    retake_at(40s),
    at(41s, :nobody),
    retake_at(60s, :nobody),
  ]
  sorting = sort(turns_of([2]), pictures + [at(61s)], 3s, :turn)
  expect pictures_by_burst(sorting) == [[0, 2, 5]]
  expect (sorting.retakes, sorting.missed_pieces) == (0, 0)
}

test "a chain can't hold two pupils' pictures, even if they have one time" {
  expect places(
    [1, 1],
    [at(0s, :pupil(0)), retake_at(20s, :nobody), retake_at(40s, :pupil(1))],
  ) fails :mixed_chain(Frame { picture: 0, .. }, Frame { picture: 2, .. })
  expect places([1, 1], [at(0s, :pupil(0)), at(0s, :pupil(1)), retake_at(20s)]) fails :mixed_chain(
    Frame { picture: 0, .. },
    Frame { picture: 1, .. },
  )
}

type Pause = Int where 0 <= it <= 7
type SmallRoll = List<(Pause, Label)> where it.size <= 10

test "filed pictures follow the sheet, and identified ones are honored" (
  rows: SmallTurns,
  roll: SmallRoll,
) {
  turns = rows.map(small => small.turn()) + [Turn { pupil: 4, pieces: 1 }]
  var pictures = List<Picture>(), seconds = 0
  for (pause, label) in roll {
    seconds += pause
    pictures.push(at(1s * seconds, label.identity(turns)))
  }

  identified =
    pictures.filter_map(picture => if picture.identity is :pupil(pupil) { pupil } else { none })
  sorting = sort(turns, pictures, 3s) catch _ {
    expect not follows_sheet(identified, turns)
    return
  }

  filed = sorting.places.filter_map(place => if place is :portfolio(pupil) { pupil } else { none })
  expect follows_sheet(filed, turns)
  if sorting.to_identify is some(picture) {
    expect sorting.places[picture] is :doubtful(_)
  } else {
    expect not sorting.places.any(place => place is :doubtful(_))
  }

  for index, picture in pictures {
    match picture.identity {
      :unknown => expect sorting.places[index] is :portfolio(_) | :doubtful([_, _, ..])
      :pupil(pupil) => expect sorting.places[index] == :portfolio(pupil)
      :nobody => expect sorting.places[index] == :left_out
    }
  }
}

fn follows_sheet(pupils: [Pupil], turns: [Turn]) -> Bool {
  if pupils.is_empty() { return true }
  if turns.is_empty() { return false }
  if pupils[0] == turns[0].pupil {
    follows_sheet(pupils[1..], turns)
  } else {
    follows_sheet(pupils, turns[1..])
  }
}

test "every picture goes where a list of all alignments puts it" (
  rows: SmallTurns,
  roll: ScatteredRoll,
  retakes: RetakePicks,
  subject: Subject,
) {
  all_turns = rows.map(small => small.turn())
  pictures = scattered_roll(roll, retakes, all_turns)
  bursts = model.bursts_in(pictures, 3s)
  turns = model.turns_in(all_turns, pictures, bursts)
  summaries = bursts.map(members => model.summary_of(pictures, members, subject))
  listed = model.best_alignments(turns, summaries)
  sorting = sort(all_turns, pictures, 3s, subject) catch e {
    match e {
      :no_pieces => expect turns.is_empty()
      :mixed_chain(earlier, later) =>
        expect model.mixes_chain(pictures, pictures[earlier.picture], pictures[later.picture])
      :out_of_order(earlier, later) => {
        expect listed.is_empty() and not turns.is_empty()
        expect_first_conflict(bursts.join([]), pictures, turns, earlier.picture, later.picture)
      }
    }

    return
  }

  expect not listed.is_empty() and not turns.is_empty()
  expect pictures_by_burst(sorting) == bursts
  expect not pictures.any(one => pictures.any(other => model.mixes_chain(pictures, one, other)))
  for index, picture in pictures {
    place = sorting.places[index]
    position = bursts.find_where(members => members.has(index)) else {
      expect place == match picture.identity {
        :unknown => Place.undated
        :pupil(pupil) => :portfolio(pupil)
        :nobody => :left_out
      }

      continue
    }

    pupils = Set.of(listed.map(each => each.pupils[position])).keys().sorted()
    if pupils is [only] {
      expect place == :portfolio(only)
    } else {
      expect place is :doubtful(candidates) and candidates.sorted() == pupils
    }
  }

  for each in listed {
    expect (sorting.retakes, sorting.missed_pieces) == (each.retakes, each.mishaps - each.retakes)
  }

  // A picture with no time is asked about last.
  if sorting.places.any(place => place is :doubtful(_)) {
    expect sorting.to_identify is some(asked) and sorting.places[asked] is :doubtful(_)
  } else {
    expect sorting.to_identify == sorting.places.find(:undated)
  }
}

fn pictures_by_burst(sorting: Sorting) -> List<List<Size>> {
  sorting.bursts.map(burst => burst.map(frame => frame.picture))
}

test "leaving out a picture takes it from its burst, and changes no burst otherwise" (
  rows: SmallTurns,
  roll: ScatteredRoll,
  retakes: RetakePicks,
) {
  turns = rows.map(small => small.turn())
  pictures = scattered_roll(roll, retakes, turns)
  whole = sort(turns, pictures, 3s) catch _ { return }
  for index, picture in pictures {
    if picture.identity is not :unknown { continue }
    var fewer = copy pictures
    fewer[index].identity = :nobody
    others = pictures_by_burst(whole).map(burst => burst.filter(other => other != index))
    expect pictures_by_burst(sort(turns, fewer, 3s)) == others.filter(burst => not burst.is_empty())
  }
}

type Twin = no_raw | raw_first | raw_last
type TwinRoll = List<(Pause, Label, Twin)> where it.size <= 8

test "saving raw files as well moves no picture, and each goes with its JPEG" (
  rows: SmallTurns,
  roll: TwinRoll,
  subject: Subject,
) {
  turns = rows.map(small => small.turn())
  var jpegs = List<Picture>(), files = List<Picture>(), jpeg_of = List<Size>(), ticks = 0
  for (pause, label, twin) in roll {
    ticks += 1 + pause / 3
    jpeg = at(rolls.tick * ticks, label.identity(turns))
    raw = Picture { ..jpeg, identity: if label is :nobody { :nobody } else { :unknown } }
    files.append(match twin {
      :no_raw => [jpeg]
      :raw_first => [raw, jpeg]
      :raw_last => [jpeg, raw]
    })

    jpeg_of.grow_to(files.size, jpegs.size)
    jpegs.push(jpeg)
  }

  alone = sort(turns, jpegs, 3s, subject) catch _ {
    expect sort(turns, files, 3s, subject) fails _
    return
  }

  both = sort(turns, files, 3s, subject)
  expect both.places == jpeg_of.map(jpeg => alone.places[jpeg])
  expect (both.retakes, both.missed_pieces) == (alone.retakes, alone.missed_pieces)
}

// `later` is the first identified picture that breaks the sheet's order, and `earlier` precedes it.
fn expect_first_conflict(
  order: [Size],
  pictures: [Picture],
  turns: [Turn],
  earlier: Size,
  later: Size,
) {
  identified = order.filter(index => pictures[index].identity is :pupil(_))
  owners = identified.filter_map(index => model.owner_of(pictures[index]))
  position = identified.find(later) else panic("only identified pictures conflict")
  expect identified[position - 1] == earlier
  expect follows_sheet(owners[..position], turns)
    and not follows_sheet(owners[..position + 1], turns)
}
