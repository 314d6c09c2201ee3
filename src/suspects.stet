// Finds the short pauses between bursts, which may be slow retakes. It works from the finished
// sorting, and has no say in where a picture goes.
import ./align { Turn }
import ./grouping { Burst, Frame, Subject }
import ./sorting { Picture, Place, Sorting }

const max_listed = 5

// The last frame of one burst, and the first of the next.
pub data Suspect { earlier: Frame, later: Frame }

pub fn Suspect.pause(self) -> Duration { @later.taken - @earlier.taken }

// What the report ends with.
pub type Advice =
  | identify(picture: Size, possible_retakes: List<Suspect>)
  | check(Suspect)
  | nothing_in_doubt

// Whether `suspect` is the pause before burst `at`, and is one to ask about.
spec fn is_suspect_at(
  pictures: [Picture],
  bursts: [Burst],
  limit: Duration,
  at: Int,
  suspect: Suspect,
) -> Bool {
  0 < at < bursts.size
    and bursts[at - 1].last() == suspect.earlier
    and bursts[at].first() == suspect.later
    and 0s < suspect.later.taken - suspect.earlier.taken < limit
    and (every picture in pictures {
      if picture.identity is :nobody and picture.taken is some(taken) {
        taken <= suspect.earlier.taken or taken >= suspect.later.taken
      }
    })
    and ((every frame in bursts[at - 1] { frame.identified is none })
      or every frame in bursts[at] { frame.identified is none })
}

spec fn is_suspect(
  pictures: [Picture],
  bursts: [Burst],
  limit: Duration,
  subject: Subject,
  suspect: Suspect,
) -> Bool {
  subject is :piece
    and any at in 1..bursts.size { is_suspect_at(pictures, bursts, limit, at, suspect) }
}

spec fn ranks_no_lower(one: Suspect, other: Suspect) -> Bool {
  first = (one.later.taken - one.earlier.taken).ms()
  second = (other.later.taken - other.earlier.taken).ms()
  first < second or (first == second and one.later.taken <= other.later.taken)
}

spec fn parts_pupils(places: [Place], suspect: Suspect) -> Bool {
  places.get(suspect.earlier.picture) is some(:portfolio(first))
    and places.get(suspect.later.picture) is some(:portfolio(second))
    and first != second
}

pub fn advise(pictures: [Picture], sorted: Sorting, limit: Duration, subject: Subject) -> Advice {
  // The sorting's own question always comes first.
  claim sorted.to_identify == if result is :identify(picture, _) { picture } else { none }

  // "Nothing is in doubt" is never said while a suspect pause lies between two pupils' pictures.
  claim every suspect: Suspect {
    if sorted.to_identify is none
        and is_suspect(pictures, sorted.bursts, limit, subject, suspect)
        and parts_pupils(sorted.places, suspect) {
      result is :check(first) and ranks_no_lower(first, suspect)
    }
  }

  claim if result is :check(suspect) {
    is_suspect(pictures, sorted.bursts, limit, subject, suspect)
      and sorted.places[suspect.earlier.picture] != sorted.places[suspect.later.picture]
  }

  ranked = find(pictures, sorted.bursts, limit, subject)
  if sorted.to_identify is some(picture) {
    return :identify(picture, if sorted.retakes > 0 { ranked.first_items(max_listed) } else { [] })
  }

  first = ranked.first_where(
    suspect => sorted.places[suspect.earlier.picture] != sorted.places[suspect.later.picture]
  )

  if first is some(suspect) { :check(suspect) } else { :nothing_in_doubt }
}

// Returns half of the usual pause between two pupils, which the longest pauses are taken to be.
pub fn usual_limit(turns: [Turn], pictures: [Picture], gap: Duration) -> Duration {
  times = pictures.filter_map(picture => picture.taken).sorted()
  var pauses = List<Duration>()
  for at in 1..times.size {
    if times[at] - times[at - 1] > gap { pauses.push(times[at] - times[at - 1]) }
  }

  kept = min(turns.count(turn => turn.pieces > 0) - 1, pauses.size)
  if kept <= 0 { return 0s }
  longest = pauses.sorted().last_items(kept)
  longest[kept / 2] / 2
}

// Returns the suspects, shortest first and then earliest.
fn find(pictures: [Picture], bursts: [Burst], limit: Duration, subject: Subject) -> List<Suspect> {
  require every burst in bursts { burst.size > 0 }
  claim every suspect: Suspect {
    result.has(suspect) == is_suspect(pictures, bursts, limit, subject, suspect)
  }

  claim every later in 0..result.size {
    every earlier in 0..later { ranks_no_lower(result[earlier], result[later]) }
  }

  if subject is :turn { return [] }

  left_out = pictures.filter(picture => picture.identity is :nobody)
  var found = List<Suspect>()
  for at in 1..bursts.size {
    invariant every each: Suspect {
      found.has(each) == any done in 1..at { is_suspect_at(pictures, bursts, limit, done, each) }
    }

    before = bursts[at - 1]
    suspect = Suspect { earlier: before[before.size - 1], later: bursts[at][0] }
    if 0s < suspect.pause() < limit
        and not left_out.any(picture => suspect.surrounds(picture))
        and not (is_identified(before) and is_identified(bursts[at])) {
      found.push(suspect)
    }
  }

  found.sorted_by(suspect => (suspect.pause().ms(), suspect.later.taken))
}

fn Suspect.surrounds(self, picture: Picture) -> Bool {
  picture.taken is some(taken) and @earlier.taken < taken < @later.taken
}

fn is_identified(burst: Burst) -> Bool { burst.any(frame => frame.identified is not none) }
