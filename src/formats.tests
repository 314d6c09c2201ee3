import ./samples { heic, jpeg, png, segment, taken, tiff }

const minute = Moment.from_seconds(60)

fn block() -> List<u8> { tiff([taken("1970:01:01 00:01:00")]) }

fn one_of_each_format() -> List<List<u8>> {
  [block(), jpeg(block()), png(block()), heic(block(), 0), heic(block(), 1), heic(block(), 2)]
}

test "reads each format" {
  for file in one_of_each_format() { expect capture_time(file) == minute }
}

test "passes over a JPEG's other segments" {
  before = concat([segment(0xe0, "JFIF\0"), [0xff], segment(0xe1, "http://ns.adobe.com/xap/1.0/")])
  expect capture_time(jpeg(block(), before: before)) == minute
}

test "doesn't look inside a JPEG's picture" {
  expect capture_time(jpeg(block(), before: segment(0xda, ""))) is none
}

test "a file that's cut off has the right time or none" {
  for file in one_of_each_format() {
    for size in 0..file.size { expect (capture_time(file[..size]) else minute) == minute }
  }
}

test "a file with a damaged byte has the right time or none" {
  for file in one_of_each_format() {
    for at in 0..file.size {
      for byte in [0, 1, 0x7f, 0xff] {
        damaged = concat([file[..at], [u8(byte)], file[at + 1..]])
        expect (capture_time(damaged) else minute) == minute
      }
    }
  }
}
