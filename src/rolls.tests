// Builds sheets and rolls for the tests of aligning, sorting and suspect pauses.
import ./align { Turn }
import ./model { SmallPupil }
import ./sorting { Identity, Picture }

// Each count is another pupil's.
pub fn turns_of(counts: [u32]) -> List<Turn> {
  List.filled_by(counts.size, pupil => Turn { pupil, pieces: counts[pupil] })
}

pub fn at(time: Duration, identity: Identity = :unknown) -> Picture {
  Picture { name: "a.jpg", taken: Moment.epoch() + time, identity }
}

pub fn retake_at(time: Duration, identity: Identity = :unknown) -> Picture {
  Picture { ..at(time, identity), is_retake: true }
}

pub fn undated(identity: Identity = :unknown) -> Picture {
  Picture { name: "scan.png", taken: none, identity }
}

// What the teacher says of a drawn picture. Most have no answer, so two cases stand for that.
pub type Label = unknown | also_unknown | of_turn(SmallPupil) | nobody

pub fn Label.identity(self, turns: [Turn]) -> Identity {
  match self {
    :of_turn(turn) if not turns.is_empty() => :pupil(turns[turn % turns.size].pupil)
    :of_turn(_) | :unknown | :also_unknown => :unknown
    :nobody => :nobody
  }
}

// Two kinds of roll are drawn, since testing the sorting takes ties, and suspects take long pauses.
// In both, times are in steps of 1.5s, so that a pause is often exactly the gap or the limit.
pub const tick = 1.5s

// A scattered roll has its times in any order, and so close that they often tie.
pub type Ticks = Int where 0 <= it <= 16
pub type EarlyTicks = Int where 0 <= it <= 7
pub type When = undated | at(Ticks) | also_at(Ticks) | early(EarlyTicks)
pub type ScatteredRoll = List<(When, Label)> where it.size <= 9

// Each picks one of the pictures.
pub type RetakePick = Int where 0 <= it <= 16
pub type RetakePicks = List<RetakePick> where it.size <= 4

pub fn scattered_roll(roll: ScatteredRoll, retakes: RetakePicks, turns: [Turn]) -> List<Picture> {
  var pictures = roll.map(((when, label)) => match when {
    :undated => undated(label.identity(turns))
    :at(ticks) | :also_at(ticks) => at(tick * ticks, label.identity(turns))
    :early(ticks) => at(tick * ticks, label.identity(turns))
  })

  for index, edit picture in pictures {
    picture.is_retake = retakes.any(pick => pick % roll.size == index)
  }

  pictures
}

// A paced roll is drawn a pause at a time, and its order is the opposite of its times'.
pub type PauseTicks = Int where 0 <= it <= 9
pub type Kind = dated(Label) | also_dated(Label) | retake | undated
pub type PacedRoll = List<(PauseTicks, Kind)> where it.size <= 10

pub fn paced_roll(roll: PacedRoll, turns: [Turn]) -> List<Picture> {
  var pictures = List<Picture>(), time = 0s
  for (ticks, kind) in roll {
    time += tick * ticks
    pictures.insert(0, match kind {
      :dated(label) | :also_dated(label) => at(time, label.identity(turns))
      :retake => retake_at(time)
      :undated => undated()
    })
  }

  pictures
}
