// Reads the capture time from a block of Exif data, which is laid out as a TIFF file.
must only panic explicitly

import time

const exif_directory = 0x8769
const entry_size = 12

// The tags that hold a capture time and its fraction of a second, best first. The plain DateTime
// tag isn't among them, since an editor sets that when it saves.
table Stamp | time_tag: Int | fraction_tag: Int {
  original  | 0x9003        | 0x9291
  digitized | 0x9004        | 0x9292
}

type Tiff { bytes: [u8], is_big_endian: Bool }

// The bytes ended too soon. That isn't the same as a missing tag, since they may only be the start
// of a file, and the rest could give another time.
type CutOff {}

// The camera's clock is read as if it were in UTC. Returns none if there's no valid time.
pub fn capture_time(bytes: [u8]) -> Moment? {
  if not (bytes.starts_with("II") or bytes.starts_with("MM")) { return none }
  tiff = Tiff { bytes, is_big_endian: bytes.starts_with("MM") }
  tiff.best_time() catch _ { none }
}

fn Tiff.best_time(self) -> Moment? {
  // Some raw files have the tags in their first directory, and may have no Exif directory.
  first = @u32_at(4)
  nested = if @entry(first, exif_directory) is some(at) { @u32_at(Int(at) + 8) } else { first }
  for directory in [nested, first] {
    for stamp in Stamp.all {
      if @time(directory, stamp) is some(moment) { return moment }
    }
  }

  none
}

fn Tiff.time(self, directory: u32, stamp: Stamp) -> Moment? {
  whole = try parse_time(try @text(directory, stamp.time_tag))
  fraction = @text(directory, stamp.fraction_tag) else return whole
  whole + parse_fraction(fraction)
}

// Returns the offset of a tag's entry, which has the tag, a type, a count and a value.
fn Tiff.entry(self, directory: u32, tag: Int) -> u32? {
  for index in 0..Int(@u16_at(directory)) {
    at = Int(directory) + 2 + index * entry_size
    if @u16_at(at) == tag { return u32.of(at) }
  }

  none
}

fn Tiff.text(self, directory: u32, tag: Int) -> [u8]? {
  entry = Int(try @entry(directory, tag))
  size = Int(@u32_at(entry + 4))

  // A value that doesn't fit in the entry is replaced by its offset.
  start = if size <= 4 { entry + 8 } else { Int(@u32_at(entry + 8)) }
  value = @bytes.slice(start, start + size) else fail CutOff {}
  value
}

fn Tiff.u16_at(self, at: Int) -> u16 {
  (if @is_big_endian { @bytes.be16(at) } else { @bytes.le16(at) }) else fail CutOff {}
}

fn Tiff.u32_at(self, at: Int) -> u32 {
  (if @is_big_endian { @bytes.be32(at) } else { @bytes.le32(at) }) else fail CutOff {}
}

// Reads "2027:01:06 09:30:00". A camera whose clock isn't set writes zeros or spaces.
fn parse_time(text: [u8]) -> Moment? {
  date = try time.Date.of(try number(text, 0, 4), try number(text, 5, 7), try number(text, 8, 10))
  clock = try time.TimeOfDay.of(
    try number(text, 11, 13),
    try number(text, 14, 16),
    try number(text, 17, 19),
  )
  date.at(clock)
}

fn number(text: [u8], start: Int, end: Int) -> Int? {
  (try text.slice(start, end)).parse_digits(10)
}

// Reads the digits after the decimal point, to the millisecond.
fn parse_fraction(text: [u8]) -> Duration {
  var ms = 0
  for at, place in [100, 10, 1] {
    digit = text.get(at)?.to_digit(10) else break
    ms += place * digit
  }

  Duration.from_ms(ms)
}
