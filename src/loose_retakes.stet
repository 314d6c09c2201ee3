// Finds the retakes that join nothing. It works from the finished sorting, and has no say in where
// a picture goes.
//
// No burst ends within a chain, so one only starts with a retake if the chain's earlier shots are
// all left out. Those may have shown another pupil's piece, so only the teacher can tie it further.
import ./grouping { Burst, Frame }
import ./sorting { Picture }

// Each is a position in the roll.
pub data LooseRetake {
  picture: Size,      // the first of its burst
  previous: Size,     // the last of the burst before
  chain_start: Size,  // the left-out picture that would join the two, if it were a retake too
}

// Returns them in order of time.
pub fn find(pictures: [Picture], bursts: [Burst]) -> List<LooseRetake> {
  var found = List<LooseRetake>()
  for at in 1..bursts.size {
    ([.., last], [first, ..]) = (bursts[at - 1], bursts[at]) else panic("no burst is empty")
    if first.piece_time == first.taken { continue }
    chain_start = pictures.find_where(picture => picture.taken == first.piece_time)
      else panic("a chain starts with one of the roll's pictures")

    found.push(LooseRetake { picture: first.picture, previous: last.picture, chain_start })
  }

  found
}
