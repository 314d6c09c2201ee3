import ./samples { Tag, fraction, taken, tiff }

fn time_in(tags: [Tag]) -> Moment? { capture_time(tiff(tags, each(true, false))) }

test "reads the time in either byte order" {
  expect time_in([taken("2027:01:06 09:30:05")]) == time.parse("2027-01-06T09:30:05Z")
}

test "adds the fraction of a second" {
  (digits, ms) = each(("5", 500), ("05", 50), ("123456", 123), ("7  ", 700), ("", 0))
  expect time_in([taken("1970:01:01 00:00:00"), fraction(digits)]) == Moment.from_ms(ms)
}

test "a clock that wasn't set gives no time" {
  text = each("0000:00:00 00:00:00", "    :  :     :  :  ", "2027:02:30 09:00:00", "2027:01:06")
  expect time_in([taken(text)]) is none
}

test "falls back on the time that it was digitized, but not the time that it was edited" {
  digitized = Tag { id: 0x9004, text: "1970:01:01 00:00:02" }
  expect time_in([digitized, taken("1970:01:01 00:00:01")]) == Moment.from_seconds(1)
  expect time_in([digitized]) == Moment.from_seconds(2)
  expect time_in([Tag { id: 0x0132, text: "1970:01:01 00:00:03" }]) is none
}

test "reads a raw file that has the time in its first directory" {
  expect capture_time(samples.flat_tiff([taken("1970:01:01 00:00:01")])) == Moment.from_seconds(1)
}

type Field = original | original_fraction | digitized | digitized_fraction

table tag_for(field: Field) -> Tag {
  :original           => taken("1970:01:01 00:00:01")
  :original_fraction  => fraction("250000")
  :digitized          => Tag { id: 0x9004, text: "1970:01:01 00:00:02" }
  :digitized_fraction => Tag { id: 0x9292, text: "750000" }
}

type Fields = List<Field> where it.size <= 5

test "the start of a block gives the whole block's time or none" (fields: Fields) {
  tags = fields.map(field => tag_for(field))
  block = each(tiff(tags), samples.flat_tiff(tags))
  for size in 0..block.size {
    if capture_time(block[..size]) is some(moment) { expect moment == capture_time(block) }
  }
}

test "the same tags give the same time in either directory" (fields: Fields) {
  tags = fields.map(field => tag_for(field))
  expect capture_time(samples.flat_tiff(tags)) == capture_time(tiff(tags))
}
