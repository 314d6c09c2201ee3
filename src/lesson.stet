// Notices a roll that holds more than one lesson.
import ./sorting { Picture }

// Whether each dated picture is among the last, or has a later one within 30 minutes.
pub spec fn is_one_lesson(pictures: [Picture]) -> Bool {
  every one in pictures {
    every other in pictures { not is_long_pause(pictures, one, other) }
  }
}

// Whether `later` was taken over 30 minutes after `earlier`, with no picture in between.
spec fn is_long_pause(pictures: [Picture], earlier: Picture, later: Picture) -> Bool {
  start = earlier.taken else return false
  end = later.taken else return false
  end - start > 30m and every picture in pictures {
    if picture.taken is some(taken) { not start < taken < end }
  }
}
