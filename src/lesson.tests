// In steps of 15 minutes, so that a pause is often just the limit, or a millisecond either side.
type Quarter = Int where 0 <= it <= 12
type When = undated | at(Quarter) | just_after(Quarter)
type SmallRoll = List<When> where it.size <= 8

fn moment(when: When) -> Moment? {
  match when {
    :undated => none
    :at(quarter) => Moment.epoch() + 15m * quarter
    :just_after(quarter) => Moment.epoch() + 15m * quarter + 1ms
  }
}

test "names the picture on each side of the last long pause" (roll: SmallRoll) {
  pictures = List.filled_by(roll.size, at => Picture { name: "{at}.jpg", taken: moment(roll[at]) })
  times = pictures.filter_map(picture => picture.taken)
  restarts = times.filter(time => {
    earlier = times.filter(other => other < time)
    not earlier.is_empty() and earlier.all(other => time - other > 30m)
  })

  found = last_long_pause(pictures)
  expect found.map(pause => pause.later.taken) == restarts.max()
  Pause { earlier, later } = found else return
  expect earlier.taken == times.filter(time => time < later.taken).max()
  expect earlier.name == pictures.last_where(picture => picture.taken == earlier.taken)?.name
  expect later.name == pictures.first_where(picture => picture.taken == later.taken)?.name
}
