// Groups pictures into bursts by the pauses between them.
import ./align { Burst, Pupil }

// A picture that takes part in the alignment. `picture` is its position in the roll.
pub data Shot { picture: Size, taken: Moment, identified: Pupil? }

// What one burst shows: a piece and its retakes, or all of a pupil's pieces.
pub table Subject | usual_gap: Duration {
  piece           | 3s
  turn            | 15s
}

// `shots` are in the order that they were taken, and a pause longer than `gap` ends a burst.
//
// If two shots in a burst were identified as different pupils', the pauses have failed to show
// where the pupil changed. So each shot between the two becomes a burst, for the alignment to
// place.
pub fn group(shots: [Shot], gap: Duration) -> List<List<Shot>> {
  var is_first =
    List.filled_by(shots.size, at => at == 0 or shots[at].taken - shots[at - 1].taken > gap)
  var last_identified: Size? = none
  for at, shot in shots {
    if is_first[at] { last_identified = none }
    if shot.identified is none { continue }
    if last_identified is some(last) and shots[last].identified != shot.identified {
      for between in last + 1..at + 1 { is_first[between] = true }
    }

    last_identified = at
  }

  var groups = List<List<Shot>>()
  for at, shot in shots {
    if is_first[at] { groups.push([shot]) } else { groups[groups.size - 1].push(shot) }
  }

  groups
}

// Returns what the alignment needs to know of a group.
pub fn summary(shots: [Shot], subject: Subject) -> Burst {
  pieces = match subject {
    :piece => 1
    // A raw file and its JPEG have the same time, and show one piece.
    :turn => Set.of(shots.map(shot => shot.taken)).size
  }

  Burst { pieces: u32(pieces), identified: shots.filter_map(shot => shot.identified).first() }
}
