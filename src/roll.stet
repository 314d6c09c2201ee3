// Reads the camera roll, which is a folder of pictures.
import io
import time
import ./formats
import ./sorting { Picture }

const picture_extensions: List<Text> = [
  "jpg", "jpeg", "heic", "heif", "hif", "avif", "png", "webp", "tif", "tiff",
  "dng", "cr2", "cr3", "nef", "arw", "orf", "pef", "raf", "rw2",
]

// Cameras put the Exif data near the start, so most pictures needn't be read any further.
const head_bytes = 256 * 1024

pub data Roll {
  pictures: List<Picture>,  // sorted by name
  skipped: List<Text>,      // the names of everything else, apart from hidden files
}

// Copying a file often changes its modification time, so that's only used if the teacher asks.
pub fn read(path: Path, uses_file_times: Bool) -> Roll {
  claim if uses_file_times { with_borrowed_times never called }

  folder = io.Folder.open_to_read(path)
  var pictures = List<Picture>(), skipped = List<Text>()
  for entry in folder.list() {
    if entry.name.starts_with(".") { continue }
    if is_picture(entry) {
      taken = if uses_file_times {
        file_time(entry.stat)
      } else {
        capture_time(folder.open(entry.name))
      }

      pictures.push(Picture { name: entry.name, taken })
    } else {
      skipped.push(entry.name)
    }
  }

  if not uses_file_times { pictures = with_borrowed_times(pictures) }
  Roll { pictures, skipped }
}

// Whether there are dated pictures whose names have this stem, and they all have this time.
spec fn agree_on(pictures: [Picture], stem: Str, taken: Moment) -> Bool {
  (any picture in pictures { stem_of(picture.name) == stem and picture.taken == taken })
    and every picture in pictures {
      if stem_of(picture.name) == stem { picture.taken is none or picture.taken == taken }
    }
}

spec fn disagree(pictures: [Picture], stem: Str) -> Bool {
  any one in pictures {
    any other in pictures {
      stem_of(one.name) == stem == stem_of(other.name)
        and one.taken is not none
        and other.taken is not none
        and one.taken != other.taken
    }
  }
}

// A raw file whose time can't be read was taken when the JPEG of the same name was.
pub fn with_borrowed_times(pictures: [Picture]) -> List<Picture> {
  claim result.size == pictures.size

  // Only a missing time is filled in, and a picture's own is never replaced.
  claim every at, picture in pictures {
    result[at] == Picture { ..picture, taken: picture.taken else result[at].taken }
  }

  claim every at, picture in pictures {
    if picture.taken is none {
      every taken: Moment {
        (result[at].taken == taken) == agree_on(pictures, stem_of(picture.name), taken)
      }
    }
  }

  // The time of each stem's dated pictures, or none if they differ.
  var times = Map<Text, Moment?>()
  for at, picture in pictures {
    invariant every done in pictures[..at] { done.taken is none or times.has(stem_of(done.name)) }
    invariant every stem, agreed in times {
      if agreed is some(taken) {
        agree_on(pictures[..at], stem, taken)
      } else {
        disagree(pictures[..at], stem)
      }
    }

    if picture.taken is none { continue }
    edit agreed = times.get_or_insert(stem_of(picture.name), picture.taken)
    if agreed != picture.taken { agreed = none }
  }

  pictures.map(picture => {
    borrowed = times.get(stem_of(picture.name)) else return picture
    Picture { ..picture, taken: picture.taken else borrowed }
  })
}

pub fn stem_of(name: Str) -> Str { name.cut_last('.').0 }

pub fn is_picture(entry: io.Entry) -> Bool {
  (_, extension) = entry.name.cut_last('.')
  entry.stat.kind is :file
    and extension is some(text)
    and picture_extensions.has(text.lower_ascii())
}

// Returns none for a time that's outside the calendar.
fn file_time(stat: io.Stat) -> Moment? {
  moment = stat.modified.moment()
  if time.min_millis <= moment.ms() <= time.max_millis { moment } else { none }
}

pub fn capture_time(file: io.File) -> Moment? {
  if file.read_exact(0, head_bytes) is some(head) and formats.capture_time(head) is some(taken) {
    return taken
  }

  formats.capture_time(file.read_all())
}
