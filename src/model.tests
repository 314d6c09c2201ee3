// A slow, plain model of alignment, which lists every one. It calls nothing of the real code.
import ./align { Burst, Pupil, Turn }

// Small worlds have few pupils, so that a pupil often has two turns.
pub type SmallPupil = Int where 0 <= it <= 3
pub type SmallCount = Int where 0 <= it <= 3
pub data SmallTurn { pupil: SmallPupil, pieces: SmallCount }
pub type SmallBurst = plain | double | unknown(SmallCount) | known(SmallPupil)
pub type SmallTurns = List<SmallTurn> where it.size <= 5
pub type SmallBursts = List<SmallBurst> where it.size <= 7

pub fn SmallTurn.turn(self) -> Turn { Turn { pupil: @pupil, pieces: u32(@pieces) } }

pub fn SmallBurst.burst(self) -> Burst {
  match self {
    :plain => Burst { pieces: 1 }
    :double => Burst { pieces: 2 }
    :unknown(pieces) => Burst { pieces: u32(pieces) }
    :known(pupil) => Burst { pieces: 1, identified: pupil }
  }
}

// `pupils` has the pupil that each burst goes to.
pub data Listed { pupils: List<Pupil>, mishaps: Int }

pub fn best_alignments(turns: [Turn], bursts: [Burst]) -> List<Listed> {
  // Each way names a turn for every burst, and never goes back up the sheet.
  var ways: List<List<Int>> = [[]]
  for burst in bursts {
    var longer = List<List<Int>>()
    for way in ways {
      for turn in (way.last() else 0)..turns.size {
        is_honored = burst.identified is none or burst.identified == turns[turn].pupil
        if is_honored { longer.push(way + [turn]) }
      }
    }

    ways = longer
  }

  listed = ways.map(way => {
    var left = turns.map(turn => Int(turn.pieces))
    for burst, turn in way { left[turn] -= bursts[burst].pieces }
    Listed { pupils: way.map(turn => turns[turn].pupil), mishaps: left.sum(n => n.abs()) }
  })

  fewest = listed.map(each => each.mishaps).min() else return []
  listed.filter(each => each.mishaps == fewest)
}
