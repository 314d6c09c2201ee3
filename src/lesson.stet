// Notices a roll that holds more than one lesson.
import ./sorting { Picture }

pub const longest_pause = 30m

pub data Dated { name: Text, taken: Moment }

// The picture on each side of a pause.
pub data Pause { earlier: Dated, later: Dated }

// Whether each dated picture is among the last, or has a later one within 30 minutes.
pub spec fn is_one_lesson(pictures: [Picture]) -> Bool {
  every one in pictures {
    every other in pictures { not is_long_pause(pictures, one, other) }
  }
}

// Whether `later` was taken over 30 minutes after `earlier`, with no picture in between.
spec fn is_long_pause(pictures: [Picture], earlier: Picture, later: Picture) -> Bool {
  start = earlier.taken else return false
  end = later.taken else return false
  end - start > 30m and every picture in pictures {
    if picture.taken is some(taken) { not start < taken < end }
  }
}

// Every dated picture counts, whoever's it is.
pub fn last_long_pause(pictures: [Picture]) -> Pause? {
  claim (result is none) == is_one_lesson(pictures)

  dated = pictures
    .filter_map(picture => Dated { name: picture.name, taken: try picture.taken })
    .sorted_by(picture => picture.taken)

  prove every picture in pictures {
    if picture.taken is some(taken) {
      any each in dated { each.taken == taken }
    }
  }

  prove every each in dated {
    any picture in pictures { picture.taken == each.taken }
  }

  for at in reverse 1..dated.size {
    if dated[at].taken - dated[at - 1].taken > longest_pause {
      return Pause { earlier: dated[at - 1], later: dated[at] }
    }
  }

  proof long_stretches_have_pictures(dated)
  none
}

// If each pause is short, then two pictures that are far apart have another between them.
proof fn long_stretches_have_pictures(dated: [Dated]) {
  require every to in 0..dated.size {
    every from in 0..to { dated[from].taken <= dated[to].taken }
  }

  require every at in 1..dated.size { dated[at].taken - dated[at - 1].taken <= longest_pause }
  claim every one in dated {
    every other in dated {
      if other.taken - one.taken > longest_pause {
        any between in dated { one.taken < between.taken < other.taken }
      }
    }
  }
}
