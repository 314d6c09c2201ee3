// Builds small picture files for tests.

pub data Tag { id: u16, text: Text }

pub fn taken(text: Str) -> Tag { Tag { id: 0x9003, text } }

// The digits after the decimal point, in the second that a picture was taken.
pub fn fraction(digits: Str) -> Tag { Tag { id: 0x9291, text: digits } }

// A TIFF block whose first directory has an orientation, and points to one that has `tags`. Their
// longer values come last, after some `padding`.
pub fn tiff(tags: [Tag], is_big_endian: Bool = true, padding: Int = 0) -> List<u8> {
  var out = concat([if is_big_endian { "MM" } else { "II" }]), values = List.filled(padding, u8(0))
  put(edit out, is_big_endian, [(2, 42), (4, 8), (2, 2)])
  put(edit out, is_big_endian, [(2, 0x0112), (2, 3), (4, 1), (2, 1), (2, 0)])
  put(edit out, is_big_endian, [(2, 0x8769), (2, 4), (4, 1), (4, 38), (4, 0), (2, tags.size)])
  values_start = out.size + 12 * tags.size + 4
  for tag in tags {
    value = concat([tag.text, "\0"])
    put(edit out, is_big_endian, [(2, Int(tag.id)), (2, 2), (4, value.size)])
    if value.size <= 4 {
      out.extend(concat([value, "\0\0\0"])[..4])
    } else {
      put(edit out, is_big_endian, [(4, values_start + values.size)])
      values.extend(value)
    }
  }

  concat([out, "\0\0\0\0", values])
}

// The same without its first directory, so that the one with `tags` is first, as in TIFF/EP.
pub fn flat_tiff(tags: [Tag]) -> List<u8> {
  nested = tiff(tags)
  concat([nested[..4], big([(4, 38)]), nested[8..]])
}

// Each field is a size in bytes and a value.
fn put(edit out: List<u8>, is_big_endian: Bool, fields: [(Int, Int)]) {
  for (size, value) in fields {
    bytes = List.filled_by(size, at => u8.wrap(value >> (8 * at)))
    out.extend(if is_big_endian { bytes.reversed() } else { bytes })
  }
}

pub fn segment(marker: u8, body: [u8]) -> List<u8> {
  concat([[0xff, marker], u16(body.size + 2).be_bytes(), body])
}

pub fn jpeg(block: [u8], scan: Str = "", before: [u8] = []) -> List<u8> {
  exif = segment(0xe1, concat(["Exif\0\0", block]))
  concat([[0xff, 0xd8], before, exif, segment(0xda, ""), scan, [0xff, 0xd9]])
}

pub fn png(block: [u8]) -> List<u8> {
  concat([
    [0x89],
    "PNG\r\n\u{1a}\n",
    chunk("IHDR", [0; 13]),
    chunk("eXIf", block),
    chunk("IEND", ""),
  ])
}

fn chunk(kind: Str, body: [u8]) -> List<u8> { concat([big([(4, body.size)]), kind, body, "crc!"]) }

// Item 1 is the picture, and item 2 is the Exif data. Each `version` of the `iloc` box is given
// another way to point to it: by a base, by an offset as an iPhone does, or inside `idat`.
pub fn heic(block: [u8], version: Int) -> List<u8> {
  item = concat([big([(4, 6)]), "Exif\0\0", block])
  start = heic_header(version, item, 0).size + 8
  concat([heic_header(version, item, start), iso_box("mdat", item)])
}

fn heic_header(version: Int, item: [u8], start: Int) -> List<u8> {
  iloc = match version {
    0 => concat([
      big([(4, 0), (2, 0x4440), (2, 2)]),
      big([(2, 1), (2, 0), (4, 0), (2, 1), (4, 9), (4, 9)]),
      big([(2, 2), (2, 0), (4, start), (2, 1), (4, 0), (4, item.size)]),
    ])
    1 => concat([
      big([(4, 1 << 24), (2, 0x4400), (2, 2)]),
      big([(2, 1), (2, 0), (2, 0), (2, 2), (4, 9), (4, 9), (4, 18), (4, 9)]),
      big([(2, 2), (2, 0), (2, 0), (2, 1), (4, start), (4, item.size)]),
    ])
    else => concat([
      big([(4, 2 << 24), (2, 0x8804), (4, 1)]),
      big([(4, 2), (2, 1), (2, 0), (2, 1), (4, 0), (8, 0), (8, item.size)]),
    ])
  }

  exif_id = if version < 2 { big([(4, 2 << 24), (2, 2)]) } else { big([(4, 3 << 24), (4, 2)]) }
  iinf = concat([
    big([(4, 0), (2, 2)]),
    iso_box("infe", concat([big([(4, 2 << 24), (2, 1)]), "\0\0hvc1\0"])),
    iso_box("infe", concat([exif_id, "\0\0Exif\0"])),
  ])

  idat = iso_box("idat", if version < 2 { item[..0] } else { item })
  meta = concat(["\0\0\0\0", iso_box("iinf", iinf), idat, iso_box("iloc", iloc)])
  concat([iso_box("ftyp", "heic\0\0\0\0mif1"), iso_box("meta", meta)])
}

fn iso_box(kind: Str, body: [u8]) -> List<u8> { concat([big([(4, body.size + 8)]), kind, body]) }

fn big(fields: [(Int, Int)]) -> List<u8> {
  var out = List<u8>()
  put(edit out, true, fields)
  out
}

pub table Format | extension: Str {
  jpeg           | "jpg"
  tiff           | "tif"
}

// A picture that was taken some seconds after 09:00 on 2027-01-06.
pub fn photo(seconds: Int, scan: Str = "", format: Format = :jpeg) -> List<u8> {
  clock = "09:{(seconds / 60).zero_pad(2)}:{(seconds % 60).zero_pad(2)}"
  tags = [taken("2027:01:06 {clock}")]
  match format {
    :jpeg => jpeg(tiff(tags), scan)
    :tiff => concat([flat_tiff(tags), scan])
  }
}
