// Finds the Exif data in each kind of picture file.
must only panic explicitly

import ./exif
import ./heif

const exif_header = "Exif\0\0"

// Goes by the file's contents and not its name. Returns none if the file has no capture time, is
// damaged, or is cut off before its Exif data ends.
pub fn capture_time(file: [u8]) -> Moment? { exif.capture_time(try exif_block(file)) }

fn exif_block(file: [u8]) -> [u8]? {
  if file.be16(0) == 0xffd8 { return jpeg_exif(file) }
  if file.be32(0) == 0x8950_4e47 { return png_exif(file) }
  if file.slice(4, 8) == "ftyp".bytes { return heif.exif_block(file) }
  file  // Most raw formats are TIFF files.
}

fn jpeg_exif(file: [u8]) -> [u8]? {
  var rest = try file.slice(2, file.size)
  loop {
    match try rest.be16(0) {
      0xffff => rest = rest[1..]          // padding
      0..=0xff00 | 0xffda => return none  // Damage, or the start of the picture itself.
      else => {
        end = 2 + Int(try rest.be16(2))
        segment = try rest.slice(4, end)
        if rest.be16(0) == 0xffe1 and segment.strip_prefix(exif_header) is some(block) {
          return block
        }

        rest = rest[end..]
      }
    }
  }
}

// Each chunk has a size, a type, its data and a checksum.
fn png_exif(file: [u8]) -> [u8]? {
  var rest = try file.slice(8, file.size)
  loop {
    end = 8 + Int(try rest.be32(0))
    if rest.slice(4, 8) == "eXIf".bytes { return rest.slice(8, end) }
    rest = try rest.slice(end + 4, rest.size)
  }
}
