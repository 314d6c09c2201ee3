// Records whose pictures the teacher says they are, and which are retakes.
import unicode
import ./sheets { BadLine, Sheet }
import ./sorting { Identity, Picture }

// What a file of answers has in place of a name, for a retake. No pupil's name starts with a dot.
const retake_mark = ".retake"

pub data Mistake { message: Text }

// The option was cut at its first "=", which may have been part of the picture's name. One name can
// start with another, so the longest that's in the roll is meant.
pub fn from_option(edit pictures: [Picture], sheet: Sheet, before: Str, after: Str) {
  option = "{before}={after}"
  var cut = before.size
  for at, byte in option.bytes {
    if byte == '=' and is_in_roll(pictures, option[..at]) { cut = at }
  }

  record_answer(edit pictures, sheet, option[..cut], option[cut + 1..])
}

fn is_in_roll(pictures: [Picture], picture: Str) -> Bool {
  pictures.any(each => each.name == file_name(picture))
}

// A picture may have its folder in front, as a shell completes it.
fn file_name(picture: Str) -> Str {
  (whole, after_slash) = picture.cut_last('/')
  after_slash else whole
}

// Whether an identity is what the teacher meant by `name`.
spec fn matches_answer(sheet: Sheet, identity: Identity, name: Str) -> Bool {
  match identity {
    :unknown => false
    :nobody => name == "-"
    :pupil(pupil) =>
      pupil < sheet.names.size and unicode.name_key(sheet.names[pupil]) == unicode.name_key(name)
  }
}

fn record_answer(edit pictures: [Picture], sheet: Sheet, picture: Str, pupil: Str) {
  // An answer that's accepted is recorded, on the picture that it names.
  claim if succeeds {
    any each in pictures {
      each.name == file_name(picture) and matches_answer(sheet, each.identity, pupil)
    }
  }

  // It changes no other picture, and overrides no earlier answer.
  claim pictures.size == (old pictures).size and every at, was in old pictures {
    pictures[at] == Picture { ..was, identity: pictures[at].identity }
      and if was.name != file_name(picture) or was.identity is not :unknown {
        pictures[at].identity == was.identity
      }
  }

  name = file_name(picture)
  at = position_of(pictures, name)
  identity = identity_of(sheet, pupil)
  if pictures[at].identity is not :unknown and pictures[at].identity != identity {
    fail Mistake { message: "{name} is identified twice, with different names" }
  }

  pictures[at].identity = identity
}

spec fn follows_another(pictures: [Picture], picture: Picture) -> Bool {
  taken = picture.taken else return false
  any other in pictures { other.taken is some(earlier) and earlier < taken }
}

pub fn retake(edit pictures: [Picture], picture: Str) {
  // A retake that's accepted is recorded on the picture that it names, which isn't among the first.
  claim if succeeds {
    any each in pictures {
      each.name == file_name(picture) and each.is_retake and follows_another(pictures, each)
    }
  }

  // It changes nothing else, and takes back no earlier retake.
  claim pictures.size == (old pictures).size and every at, was in old pictures {
    pictures[at] == was
      or (was.name == file_name(picture) and pictures[at] == Picture { ..was, is_retake: true })
  }

  name = file_name(picture)
  at = position_of(pictures, name)
  taken = pictures[at].taken
    else fail Mistake { message: "{name} can't be a retake, since it has no capture time" }

  if not pictures.any(each => each.taken is some(other) and other < taken) {
    fail Mistake { message: "{name} can't be a retake, since no picture was taken before it" }
  }

  pictures[at].is_retake = true
}

fn position_of(pictures: [Picture], name: Str) -> Size {
  pictures.find_where(each => each.name == name)
    else fail Mistake { message: "the roll has no picture named \"{name}\"" }
}

// `text` has a row such as `IMG_0007.jpg,Ann` or `IMG_0008.jpg,.retake` for each answer.
pub fn each_row(edit pictures: [Picture], sheet: Sheet, text: Str) {
  rows = sheets.rows(text, ["picture", "photo", "file"], row => is_in_roll(pictures, row.first))
  for row in rows {
    {
      if row.second == retake_mark {
        retake(edit pictures, row.first)
      } else {
        record_answer(edit pictures, sheet, row.first, row.second)
      }
    } catch Mistake { message } {
      fail BadLine { line: row.line, message }
    }
  }
}

fn identity_of(sheet: Sheet, name: Str) -> Identity {
  if name == sheets.nobody { return :nobody }
  pupil = sheet.find(name) else fail Mistake { message: "the sheet has no pupil named \"{name}\"" }
  :pupil(pupil)
}
