// A slow, plain model of grouping, alignment and short pauses, which lists every alignment. It
// calls nothing of the real code.
import ./align { BurstSummary, Pupil, Turn }
import ./grouping { Subject }
import ./sorting { Picture }

// Small worlds have few pupils, so that a pupil often has two turns.
pub type SmallPupil = Int where 0 <= it <= 3
pub type SmallCount = Int where 0 <= it <= 3
pub data SmallTurn { pupil: SmallPupil, pieces: SmallCount }
pub type SmallBurst = plain | double | unknown(SmallCount) | known(SmallPupil)
pub type SmallTurns = List<SmallTurn> where it.size <= 5
pub type SmallBursts = List<SmallBurst> where it.size <= 7

pub fn SmallTurn.turn(self) -> Turn { Turn { pupil: @pupil, pieces: u32(@pieces) } }

pub fn SmallBurst.summary(self) -> BurstSummary {
  match self {
    :plain => BurstSummary { pieces: 1 }
    :double => BurstSummary { pieces: 2 }
    :unknown(pieces) => BurstSummary { pieces: u32(pieces) }
    :known(pupil) => BurstSummary { pieces: 1, identified: pupil }
  }
}

// `pupils` has the pupil that each burst goes to.
pub data Listed { pupils: List<Pupil>, mishaps: Int, retakes: Int }

pub fn best_alignments(turns: [Turn], summaries: [BurstSummary]) -> List<Listed> {
  // Each way names a turn for every burst, and never goes back up the sheet.
  var ways: List<List<Int>> = [[]]
  for summary in summaries {
    var longer = List<List<Int>>()
    for way in ways {
      for turn in (way.last() else 0)..turns.size {
        is_honored = summary.identified is none or summary.identified == turns[turn].pupil
        if is_honored { longer.push(way + [turn]) }
      }
    }

    ways = longer
  }

  listed = ways.map(way => {
    var left = turns.map(turn => Int(turn.pieces))
    for burst, turn in way { left[turn] -= summaries[burst].pieces }
    Listed {
      pupils: way.map(turn => turns[turn].pupil),
      mishaps: left.sum(n => n.abs()),
      retakes: left.sum(n => max(-n, 0)),
    }
  })

  fewest = listed.map(each => each.mishaps).min() else return []
  listed.filter(each => each.mishaps == fewest)
}

pub fn owner_of(picture: Picture) -> Pupil? {
  if picture.identity is :pupil(pupil) { pupil } else { none }
}

fn time_of(picture: Picture) -> Moment { picture.taken else panic("only dated pictures are shots") }

// Whether the shot at this time is tied to the one before it.
fn is_retaken(pictures: [Picture], time: Moment) -> Bool {
  pictures.any(picture => picture.taken == time and picture.is_retake)
}

// Returns the times of each chain's shots.
pub fn chains_in(pictures: [Picture]) -> List<List<Moment>> {
  var runs = List<List<Moment>>()
  for time in Set.of(pictures.filter_map(picture => picture.taken)).keys().sorted() {
    if runs.is_empty() or not is_retaken(pictures, time) { runs.push([]) }
    runs[runs.size - 1].push(time)
  }

  runs.filter(run => run.size >= 2)
}

pub fn are_chained(pictures: [Picture], one: Picture, other: Picture) -> Bool {
  (some(first), some(second)) = (one.taken, other.taken) else return false
  chains_in(pictures).any(chain => chain.has(first) and chain.has(second))
}

pub fn mixes_chain(pictures: [Picture], one: Picture, other: Picture) -> Bool {
  (some(first), some(second)) = (owner_of(one), owner_of(other)) else return false
  first != second and are_chained(pictures, one, other)
}

// Returns each burst's pictures, by their positions in the roll.
pub fn bursts_in(pictures: [Picture], gap: Duration) -> List<List<Size>> {
  var order = List<Size>()
  for at, picture in pictures {
    if picture.taken is none { continue }
    order.insert(order.count(other => time_of(pictures[other]) <= time_of(picture)), at)
  }

  // First the pauses cut the roll into stretches.
  var stretches = List<List<Size>>()
  for at, picture in order {
    if at == 0 or is_parted(pictures, pictures[order[at - 1]], pictures[picture], gap) {
      stretches.push([])
    }

    stretches[stretches.size - 1].push(picture)
  }

  // Then a stretch is cut wherever the nearest identified pictures on either side differ, but not
  // within a chain, nor within one moment unless those two are both in it. A left-out picture joins
  // no burst.
  var bursts = List<List<Size>>()
  for stretch in stretches {
    for at, picture in stretch {
      if at == 0 or is_cut(pictures, stretch.map(other => pictures[other]), at) { bursts.push([]) }
      if pictures[picture].identity is not :nobody { bursts[bursts.size - 1].push(picture) }
    }
  }

  bursts.filter(burst => not burst.is_empty())
}

fn is_parted(pictures: [Picture], earlier: Picture, later: Picture, gap: Duration) -> Bool {
  time_of(later) - time_of(earlier) > gap and not are_chained(pictures, earlier, later)
}

fn is_cut(pictures: [Picture], stretch: [Picture], at: Size) -> Bool {
  if are_chained(pictures, stretch[at - 1], stretch[at]) { return false }
  earlier = stretch[..at].last_where(picture => owner_of(picture) is not none) else return false
  later = stretch[at..].first_where(picture => owner_of(picture) is not none) else return false
  if owner_of(earlier) == owner_of(later) { return false }
  time_of(stretch[at - 1]) < time_of(stretch[at]) or time_of(earlier) == time_of(later)
}

// A row of 0 pieces only counts if a picture in one of the `bursts` is identified as its pupil's.
pub fn turns_in(all_turns: [Turn], pictures: [Picture], bursts: [List<Size>]) -> List<Turn> {
  owners = bursts.join([]).filter_map(at => owner_of(pictures[at]))
  all_turns.filter(turn => turn.pieces > 0 or owners.has(turn.pupil))
}

pub fn summary_of(pictures: [Picture], members: [Size], subject: Subject) -> BurstSummary {
  var times = members.map(at => time_of(pictures[at]))
  times.dedup()
  chains = chains_in(pictures)
  pieces = times.count(time => not chains.any(chain => chain.has(time)))
    + chains.count(chain => chain.any(time => times.has(time)))

  BurstSummary {
    pieces: if subject is :piece { 1 } else { u32(pieces) },
    identified: members.filter_map(at => owner_of(pictures[at])).last(),
  }
}

// For each burst that a retake didn't join to the one before, returns its first picture, the last
// before it, and the first of its chain.
pub fn loose_retakes(pictures: [Picture], gap: Duration) -> List<(Size, Size, Size)> {
  bursts = bursts_in(pictures, gap)
  var found = List<(Size, Size, Size)>()
  for at in 1..bursts.size {
    ([.., last], [first, ..]) = (bursts[at - 1], bursts[at]) else panic("no burst is empty")
    time = time_of(pictures[first])
    if not is_retaken(pictures, time) { continue }
    chain = chains_in(pictures).first_where(times => times.has(time)) else panic("it's in a chain")
    start = pictures.find_where(picture => picture.taken == chain[0]) else panic("it has a picture")
    found.push((first, last, start))
  }

  found
}

pub fn short_limit(all_turns: [Turn], pictures: [Picture], gap: Duration) -> Duration {
  times = Set.of(pictures.filter_map(picture => picture.taken)).keys()
  pauses = times.filter_map(time => (try times.filter(other => other > time).min()) - time)
  var kept = pauses.filter(pause => pause > gap).sorted().reversed()
  while not kept.is_empty() and kept.size >= all_turns.count(turn => turn.pieces > 0) {
    _ = kept.pop()
  }

  // The longest and the shortest are dropped, until just the middle one or two are left.
  while kept.size > 2 { kept = copy kept[1..kept.size - 1] }

  (kept.max() else 0s) / 2
}

// Returns the pictures on each side of each suspect pause, in rank.
pub fn suspects_in(pictures: [Picture], gap: Duration, limit: Duration) -> List<(Size, Size)> {
  bursts = bursts_in(pictures, gap)
  var ranked = List<(Size, Size)>(), pauses = List<Duration>()
  for at in 1..bursts.size {
    ([.., last], [first, ..]) = (bursts[at - 1], bursts[at]) else panic("no burst is empty")
    (start, end) = (time_of(pictures[last]), time_of(pictures[first]))
    if end == start or end - start >= limit { continue }
    if pictures.any(picture => picture.taken is some(time) and start < time < end) { continue }
    if bursts[at - 1..at + 1].all(
      burst => summary_of(pictures, burst, :piece).identified is not none
    ) {
      continue
    }

    ranked.insert(pauses.count(pause => pause <= end - start), (last, first))
    pauses.push(end - start)
  }

  ranked
}
