import ./model { SmallTurns }
import ./rolls { PacedRoll, PauseTicks, at, paced_roll, tick, turns_of }

fn limit_for(counts: [u32], times: [Duration]) -> Duration {
  usual_limit(turns_of(counts), times.map(time => at(time)), 3s)
}

test "the limit is half of the middle one of the longest pauses" {
  times = [100s, 0s, 10s, 30s, 60s, 103s]
  expect limit_for([1, 1], times) == 20s
  expect limit_for([1, 1, 1], times) == 20s
  expect limit_for([1, 2, 0, 0, 1, 1], times) == 15s
  expect limit_for([1; 9], times) == 15s
  expect limit_for([1, 1], [0s, 10.001s]) == 5_000_500us
}

test "with no pause to go by, the limit is 0" {
  expect limit_for([1, 1], [0s, 3s]) == 0s
  expect limit_for(each([], [0], [0, 5]), [0s, 30s]) == 0s
}

// Returns the pictures on each side of each suspect pause, under a limit of 10s.
fn suspects_in(pictures: [Picture]) -> List<(Size, Size)> {
  sorted = sorting.sort(turns_of([1, 1]), pictures, 3s)
  sides_of(find(pictures, sorted.bursts, 10s, :piece))
}

fn sides_of(found: [Suspect]) -> List<(Size, Size)> {
  found.map(suspect => (suspect.earlier.picture, suspect.later.picture))
}

test "a suspect pause is above 0 and under the limit" {
  expect suspects_in([at(0s), at(2s), at(11.999s), at(13s), at(23s)]) == [(1, 2)]
  expect suspects_in([at(0s, :pupil(0)), at(0s), at(0s, :pupil(1))]).is_empty()
}

test "a left-out picture clears a pause only from strictly within it" {
  expect suspects_in([at(0s), at(4s, :nobody), at(8s)]).is_empty()
  expect suspects_in([at(0s), at(0s, :nobody), at(8s, :nobody), at(8s)]) == [(0, 3)]
}

test "it takes an identified picture in both bursts to clear a pause" {
  expect suspects_in([at(0s, :pupil(0)), at(1s), at(8s), at(9s)]) == [(1, 2)]
  expect suspects_in([at(0s, :pupil(0)), at(1s), at(8s), at(9s, :pupil(1))]).is_empty()
}

test "suspects rank shortest first, then earliest, to the millisecond" {
  expect suspects_in([at(0s), at(5.002s), at(10.0039s), at(15.005s)]) == [(1, 2), (2, 3), (0, 1)]
}

test "the limit and the suspects are those of a plain model" (
  rows: SmallTurns,
  roll: PacedRoll,
  short: PauseTicks,
) {
  turns = rows.map(small => small.turn()) + [Turn { pupil: 4, pieces: 1 }]
  pictures = paced_roll(roll, turns)
  usual = usual_limit(turns, pictures, 3s)
  expect usual == model.short_limit(turns, pictures, 3s)

  sorted = sorting.sort(turns, pictures, 3s) catch _ { return }
  for limit in [usual, tick * short] {
    expect sides_of(find(pictures, sorted.bursts, limit, :piece))
      == model.suspects_in(pictures, 3s, limit)
    expect find(pictures, sorted.bursts, limit, :turn).is_empty()
  }
}

// It goes by the pictures alone, with no word of bursts.
test "with nobody identified, two pupils' pictures are never close while nothing is in doubt" (
  roll: PacedRoll,
  short: PauseTicks,
) {
  turns = turns_of([1, 2, 1])
  var pictures = paced_roll(roll, turns).filter(picture => picture.taken is not none)
  for edit picture in pictures { picture.identity = :unknown }
  sorted = sorting.sort(turns, pictures, 3s)
  limit = tick * short
  if advise(pictures, sorted, limit, :piece) is not :nothing_in_doubt { return }
  for one, first in pictures {
    for other, second in pictures {
      if first.taken is some(start) and second.taken is some(end) and (end - start).abs() < limit {
        expect sorted.places[one] == sorted.places[other]
      }
    }
  }
}
