// Records whose pictures the teacher says they are.
import unicode
import ./sheet { BadLine, Sheet }
import ./sorting { Identity, Picture }

pub data Mistake { message: Text }

// The option was cut at its first "=", which may have been part of the picture's name. One name can
// start with another, so the longest that's in the roll is meant.
pub fn from_option(edit pictures: [Picture], class: Sheet, before: Str, after: Str) {
  option = "{before}={after}"
  var cut = before.size
  for at, byte in option.bytes {
    if byte == '=' and is_in_roll(pictures, option[..at]) { cut = at }
  }

  one(edit pictures, class, option[..cut], option[cut + 1..])
}

fn is_in_roll(pictures: [Picture], picture: Str) -> Bool {
  pictures.any(each => each.name == file_name(picture))
}

// A picture may have its folder in front, as a shell completes it.
fn file_name(picture: Str) -> Str {
  (whole, after_slash) = picture.cut_last('/')
  after_slash else whole
}

spec fn is_named(class: Sheet, identity: Identity, name: Str) -> Bool {
  match identity {
    :unknown => false
    :nobody => name == "-"
    :pupil(pupil) =>
      pupil < class.names.size and unicode.name_key(class.names[pupil]) == unicode.name_key(name)
  }
}

fn one(edit pictures: [Picture], class: Sheet, picture: Str, pupil: Str) {
  // An answer that's accepted is recorded, on the picture that it names.
  claim if succeeds {
    any each in pictures {
      each.name == file_name(picture) and is_named(class, each.identity, pupil)
    }
  }

  // It changes no other picture, and overrides no earlier answer.
  claim pictures.size == (old pictures).size and every at, was in old pictures {
    pictures[at] == Picture { ..was, identity: pictures[at].identity }
      and if was.name != file_name(picture) or was.identity is not :unknown {
        pictures[at].identity == was.identity
      }
  }

  name = file_name(picture)
  at = pictures.find_where(each => each.name == name)
    else fail Mistake { message: "the roll has no picture named \"{name}\"" }

  identity = identity_of(class, pupil)
  if pictures[at].identity is not :unknown and pictures[at].identity != identity {
    fail Mistake { message: "{name} is identified twice, with different names" }
  }

  pictures[at].identity = identity
}

// `text` has a row such as `IMG_0007.jpg,Ann` for each picture.
pub fn each_row(edit pictures: [Picture], class: Sheet, text: Str) {
  rows = sheet.rows(text, ["picture", "photo", "file"], row => is_in_roll(pictures, row.first))
  for row in rows {
    one(edit pictures, class, row.first, row.second) catch Mistake { message } {
      fail BadLine { line: row.line, message }
    }
  }
}

fn identity_of(class: Sheet, name: Str) -> Identity {
  if name == sheet.nobody { return :nobody }
  pupil = class.find(name) else fail Mistake { message: "the sheet has no pupil named \"{name}\"" }
  :pupil(pupil)
}
