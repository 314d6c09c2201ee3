// Finds the Exif data in a HEIC or AVIF file. Its `meta` box lists the file's items by type in
// `iinf`, and says where each one's bytes are in `iloc`.
must only panic explicitly

import cursor { Cursor }

data IsoBox { kind: [u8], body: [u8], rest: [u8] }

// The sizes in bytes of the numbers in an `iloc` box.
data Widths { id: Int, offset: Int, length: Int, base: Int, index: Int }

data Extent { offset: Int, length: Int }

// `source` is 0 if the extents are in the file, and 1 if they're in the `idat` box.
data Location { id: Int, source: Int, base: Int, first: Extent? }

pub fn exif_block(file: [u8]) -> [u8]? {
  meta = try after(try find_box(file, "meta"), 4)
  id = try exif_id(try find_box(meta, "iinf"))
  location = try (locate(try find_box(meta, "iloc"), id) catch _ { none })
  extent = try location.first
  source = match location.source {
    0 => file
    1 => try find_box(meta, "idat")
    else => return none
  }

  rest = try after(try after(source, location.base), extent.offset)
  item = if extent.length == 0 { rest } else { try rest.slice(0, extent.length) }

  // The item starts with the number of bytes that come between that number and the block.
  after(item, 4 + Int(try item.be32(0)))
}

fn after(bytes: [u8], count: Int) -> [u8]? { bytes.slice(count, bytes.size) }

fn first_box(boxes: [u8]) -> IsoBox? {
  (start, end) = match try boxes.be32(0) {
    0 => (8, boxes.size)
    1 => (16, try Int.of(try boxes.be64(8)))
    size => (8, Int(size))
  }

  IsoBox {
    kind: try boxes.slice(4, 8),
    body: try boxes.slice(start, end),
    rest: try after(boxes, end),
  }
}

fn find_box(boxes: [u8], kind: Str) -> [u8]? {
  var rest = boxes
  loop {
    found = try first_box(rest)
    if found.kind == kind.bytes { return found.body }
    rest = found.rest
  }
}

fn exif_id(iinf: [u8]) -> Int? {
  var rest = try after(iinf, if iinf.get(0) == 0 { 6 } else { 8 })
  loop {
    entry = try first_box(rest)
    body = entry.body
    if body.get(0) == 2 and body.slice(8, 12) == "Exif".bytes { return Int(try body.be16(4)) }
    if body.get(0) == 3 and body.slice(10, 14) == "Exif".bytes { return Int(try body.be32(4)) }
    rest = entry.rest
  }
}

fn locate(iloc: [u8], id: Int) -> Location? {
  var fields = cursor.new(iloc)
  version = fields.u8()
  _ = fields.be24()
  sizes = Int(fields.be16())
  widths = Widths {
    id: if version < 2 { 2 } else { 4 },
    offset: sizes >> 12,
    length: (sizes >> 8) & 15,
    base: (sizes >> 4) & 15,
    index: if version == 0 { 0 } else { sizes & 15 },
  }

  for _ in 0..number(edit fields, widths.id) {
    location = read_location(edit fields, version, widths)
    if location.id == id { return location }
  }

  none
}

fn read_location(edit fields: Cursor, version: u8, widths: Widths) -> Location {
  id = number(edit fields, widths.id)
  source = if version == 0 { 0 } else { Int(fields.be16()) & 15 }
  _ = fields.be16()
  base = number(edit fields, widths.base)
  var first: Extent? = none
  for at in 0..Int(fields.be16()) {
    _ = fields.bytes(widths.index)
    offset = number(edit fields, widths.offset)
    length = number(edit fields, widths.length)
    if at == 0 { first = Extent { offset, length } }

    // The rest are empty too.
    if widths.index == 0 and widths.offset == 0 and widths.length == 0 { break }
  }

  Location { id, source, base, first }
}

type Damaged {}

fn number(edit fields: Cursor, width: Int) -> Int {
  match width {
    0 => 0
    2 => Int(fields.be16())
    4 => Int(fields.be32())
    8 => Int.of(fields.be64()) else fail Damaged {}
    else => fail Damaged {}
  }
}
