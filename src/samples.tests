// Builds small picture files for tests.

pub data Tag { id: u16, text: Text }

pub fn taken(text: Str) -> Tag { Tag { id: 0x9003, text } }

// A TIFF block whose first directory has an orientation, and points to one that has `tags`.
pub fn tiff(tags: [Tag], is_big_endian: Bool = true) -> List<u8> {
  var out = concat([if is_big_endian { "MM" } else { "II" }]), values = List<u8>()
  put(edit out, is_big_endian, [(2, 42), (4, 8), (2, 2)])
  put(edit out, is_big_endian, [(2, 0x0112), (2, 3), (4, 1), (2, 1), (2, 0)])
  put(edit out, is_big_endian, [(2, 0x8769), (2, 4), (4, 1), (4, 38), (4, 0), (2, tags.size)])
  values_start = out.size + 12 * tags.size + 4
  for tag in tags {
    value = concat([tag.text, "\0"])
    put(edit out, is_big_endian, [(2, Int(tag.id)), (2, 2), (4, value.size)])
    if value.size <= 4 {
      out.extend(concat([value, "\0\0\0"])[..4])
    } else {
      put(edit out, is_big_endian, [(4, values_start + values.size)])
      values.extend(value)
    }
  }

  concat([out, "\0\0\0\0", values])
}

// Each field is a size in bytes and a value.
fn put(edit out: List<u8>, is_big_endian: Bool, fields: [(Int, Int)]) {
  for (size, value) in fields {
    bytes = List.filled_by(size, at => u8.wrap(value >> (8 * at)))
    out.extend(if is_big_endian { bytes.reversed() } else { bytes })
  }
}

pub fn segment(marker: u8, body: [u8]) -> List<u8> {
  concat([[0xff, marker], u16(body.size + 2).be_bytes(), body])
}

pub fn jpeg(block: [u8], scan: Str = "", before: [u8] = []) -> List<u8> {
  exif = segment(0xe1, concat(["Exif\0\0", block]))
  concat([[0xff, 0xd8], before, exif, segment(0xda, ""), scan, [0xff, 0xd9]])
}
