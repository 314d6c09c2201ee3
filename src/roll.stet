// Reads the camera roll, which is a folder of pictures.
import io
import time
import ./formats
import ./sorting { Picture }

const picture_extensions: List<Text> = [
  "jpg", "jpeg", "heic", "heif", "hif", "avif", "png", "webp", "tif", "tiff",
  "dng", "cr2", "cr3", "nef", "arw", "orf", "pef", "raf", "rw2",
]

// Cameras put the Exif data near the start, so most pictures needn't be read any further.
const head_bytes = 256 * 1024

pub data Roll {
  pictures: List<Picture>,  // sorted by name
  skipped: List<Text>,      // the names of everything else, apart from hidden files
}

// Copying a file often changes its modification time, so that's only used if the teacher asks.
pub fn read(path: Path, uses_file_times: Bool) -> Roll {
  folder = io.Folder.open_to_read(path)
  var pictures = List<Picture>(), skipped = List<Text>()
  for entry in folder.list() {
    if entry.name.starts_with(".") { continue }
    if entry.stat.kind is :file and has_picture_extension(entry.name) {
      taken = if uses_file_times {
        file_time(entry.stat)
      } else {
        capture_time(folder.open(entry.name))
      }

      pictures.push(Picture { name: entry.name, taken })
    } else {
      skipped.push(entry.name)
    }
  }

  Roll { pictures, skipped }
}

fn has_picture_extension(name: Str) -> Bool {
  (_, extension) = name.cut_last('.')
  extension is some(text) and picture_extensions.has(text.lower_ascii())
}

// Returns none for a time that's outside the calendar.
fn file_time(stat: io.Stat) -> Moment? {
  moment = stat.modified.moment()
  if time.min_millis <= moment.ms() <= time.max_millis { moment } else { none }
}

pub fn capture_time(file: io.File) -> Moment? {
  if file.read_exact(0, head_bytes) is some(head) and formats.capture_time(head) is some(taken) {
    return taken
  }

  formats.capture_time(file.read_all())
}
