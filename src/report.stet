// Words the report, and the refusals of a roll that can't be sorted.
import printf
import shlex
import system
import time
import unicode
import ./align { Pupil }
import ./grouping { Frame }
import ./filing { Changes, NewCopy, PortfolioFile }
import ./lesson { Pause }
import ./loose_retakes { LooseRetake }
import ./roll { Roll }
import ./sheets { Sheet, unsorted }
import ./sorting { Impossible, Picture, Place, Sorting }
import ./suspects { Advice, Suspect }

// A longer list of candidates is shown by its first and last.
const max_names_listed = 4

pub fn alignment(sheet: Sheet, roll: Roll, sorting: Sorting, loose: [LooseRetake]) -> Text {
  lines = summary(sheet, roll, sorting) + loose.map(retake => loose_retake(roll.pictures, retake))
  picture_table(sheet, roll.pictures, sorting) + "\n" + paragraph(lines)
}

pub fn changes(made: Changes, is_done: Bool) -> Text {
  var lines = left_alone(made.edited, "may be edited copies that don't belong there")
    + left_alone(made.renamed, "these renamed copies don't belong there")

  if made.removals.is_empty() and made.additions.is_empty() {
    return paragraph(lines + ["The portfolios are up to date."])
  }

  label = if is_done { "Old copies removed" } else { "Old copies to remove" }
  for folder, files in made.removals.map(removal => removal.file).group_by(file => file.folder) {
    add_list(edit lines, "{label} from {folder}", files.map(file => file.name))
  }

  for NewCopy { file, wanted_name, .. } in made.additions {
    if file.name != wanted_name {
      lines.push("{file.folder} has another {wanted_name}, so this one is named {file.name}.")
    }
  }

  count = made.additions.size.with_noun("picture", "pictures")
  lines.push(
    if is_done { "Copied {count}." } else { "This is a preview. Add --copy to copy {count}." }
  )
  paragraph(lines)
}

fn left_alone(found: [PortfolioFile], warning: Str) -> List<Text> {
  var lines = List<Text>()
  for folder, files in found.group_by(file => file.folder) {
    add_list(edit lines, "Left in {folder}, but {warning}", files.map(file => file.name))
  }

  lines
}

pub fn long_pause(pause: Pause) -> Text {
  minutes = lesson.longest_pause.seconds() / 60
  earlier = "{pause.earlier.name} ({clock_text(pause.earlier.taken)})"
  later = "{pause.later.name} ({clock_text(pause.later.taken)})"
  "the roll has a pause of more than {minutes} minutes, between {earlier} and {later}. Move the "
    + "other lesson's pictures out of the roll, or add --one-lesson if this sheet covers them all"
}

// Says why the pictures can't be sorted.
pub fn refusal(sheet: Sheet, pictures: [Picture], reason: Impossible) -> Text {
  match reason {
    :no_pieces => "the sheet doesn't list any pieces"
    :mixed_chain(earlier, later) => {
      one = "{pictures[earlier.picture].name} ({owner_of(earlier, sheet)})"
      other = "{pictures[later.picture].name} ({owner_of(later, sheet)})"
      "{one} and {other} are tied as one piece, but identified as different pupils'. Check those "
        + "two, and the retakes that tie them"
    }
    :out_of_order(earlier, later) => {
      first = owner_of(earlier, sheet)
      second = owner_of(later, sheet)
      one = "{pictures[later.picture].name} ({second})"
      other = "{pictures[earlier.picture].name} ({first})"
      if later.taken == earlier.taken {
        "{one} has the same time as {other} and is after it by name, which goes against the "
          + "sheet's order. Check those two, or rename one so that their names are in order"
      } else {
        "{one} was taken after {other}, which goes against the sheet's order. Check those two, or "
          + "if {second} came up again, add a row for that turn"
      }
    }
  }
}

fn owner_of(frame: Frame, sheet: Sheet) -> Text {
  sheet.names[frame.identified else panic("only identified frames conflict")]
}

fn paragraph(lines: [Text]) -> Text {
  lines.map(line => printf.replace_control_chars(line) + "\n").join("")
}

fn picture_table(sheet: Sheet, pictures: [Picture], sorting: Sorting) -> Text {
  var rows: List<List<Text>> = [["Burst", "Taken", "Picture", "Goes to"]]
  for position, burst in sorting.bursts {
    for at, frame in burst {
      number = if at == 0 { "{position + 1}" } else { "" }
      rows.push(row(sheet, number, pictures[frame.picture], sorting.places[frame.picture]))
    }
  }

  for at, picture in pictures {
    if picture.taken is none or picture.identity is :nobody {
      rows.push(row(sheet, "-", picture, sorting.places[at]))
    }
  }

  unicode.format_table(rows, [:right])
}

fn row(sheet: Sheet, number: Str, picture: Picture, place: Place) -> List<Text> {
  taken = if picture.taken is some(moment) { clock_text(moment) } else { "unknown" }
  goes_to = match place {
    :portfolio(pupil) if picture.identity is :pupil(_) => "{sheet.names[pupil]} (identified)"
    :portfolio(pupil) => "{sheet.names[pupil]}"
    :doubtful(candidates) => "{unsorted} ({choices(sheet, candidates)})"
    :undated => "{unsorted} (no capture time)"
    :left_out => "nobody (identified)"
  }

  [number, taken, picture.name, goes_to]
}

fn clock_text(moment: Moment) -> Text {
  clock = time.time_of_day(moment)
  "{time.date(moment)} {clock.hour.zero_pad(2)}:{clock.minute.zero_pad(2)}:{clock.second.zero_pad(2)}"
}

fn choices(sheet: Sheet, pupils: [Pupil]) -> Text {
  names = pupils.map(pupil => sheet.names[pupil])
  last = names.size - 1
  if names.size > max_names_listed {
    return "one of {names.size}, from {names[0]} to {names[last]}"
  }

  names[..last].join(", ") + " or " + names[last]
}

fn summary(sheet: Sheet, roll: Roll, sorting: Sorting) -> List<Text> {
  pieces = sheet.turns.sum(turn => Int(turn.pieces)).with_noun("piece", "pieces")
  bursts = sorting.bursts.size.with_noun("burst", "bursts")
  retakes = sorting.retakes.with_noun("retake", "retakes")
  missed = sorting.missed_pieces.with_noun("missed piece", "missed pieces")
  filed = sorting.places.count(place => place is :portfolio(_))
  waiting = sorting.places.count(place => place is :doubtful(_) | :undated)
  var lines: List<Text> = [
    "The sheet has {pieces} and the roll has {bursts}, which fit best with {retakes} and {missed}.",
    "Pictures for portfolios: {filed}. Unsorted: {waiting}.",
  ]

  add_list(
    edit lines,
    "No pictures for",
    names_where(sheet, pupil => not may_have_pictures(pupil, sorting.places)),
  )
  add_list(
    edit lines,
    "In several rows, taken as one pupil",
    names_where(sheet, pupil => sheet.turns.count(turn => turn.pupil == pupil) > 1),
  )
  add_list(edit lines, "Skipped, as not picture files", roll.skipped)
  lines
}

fn loose_retake(pictures: [Picture], retake: LooseRetake) -> Text {
  start = as_argument(pictures[retake.chain_start].name)
  "{pictures[retake.picture].name} is a retake only of pictures that are left out. If it shows "
    + "the piece in {pictures[retake.previous].name}, add --retake {start} too."
}

pub fn advice(sheet: Sheet, pictures: [Picture], places: [Place], next: Advice) -> Text {
  paragraph(match next {
    :identify(picture, listed) =>
      possible_retakes(pictures, listed) + question(sheet, pictures[picture].name, places[picture])
    :check(suspect) => check(sheet, pictures, places, suspect)
    :nothing_in_doubt => [
      "Nothing is in doubt. Still, a retake can hide a missed piece, so glance over the list.",
    ]
  })
}

fn possible_retakes(pictures: [Picture], listed: [Suspect]) -> List<Text> {
  if listed.is_empty() { return [] }

  entries = listed.map(suspect => {
    earlier = pictures[suspect.earlier.picture].name
    "{pictures[suspect.later.picture].name} ({suspect.pause().seconds()}s after {earlier})"
  })

  ["Possible retakes: {entries.join(", ")}", "For each that is one, add --retake and its name."]
}

fn question(sheet: Sheet, name: Str, place: Place) -> List<Text> {
  hint = if place is :doubtful(pupils) { choices(sheet, pupils) } else { "no capture time" }
  [
    "Identify {name} next ({hint}). Look at it, and add this to the command:",
    "  --identify {as_argument(name)}=NAME",
  ]
}

fn check(sheet: Sheet, pictures: [Picture], places: [Place], suspect: Suspect) -> List<Text> {
  earlier = pictures[suspect.earlier.picture].name
  later = pictures[suspect.later.picture].name
  (:portfolio(first), :portfolio(second)) = (
    places[suspect.earlier.picture],
    places[suspect.later.picture],
  ) else panic("a suspect is only checked once nothing waits")

  [
    "Check {later} ({sheet.names[second]}), taken only {suspect.pause().seconds()}s after {earlier} "
      + "({sheet.names[first]}). If they show one piece, add this to the command:",
    "  --retake {as_argument(later)}",
    "Otherwise, add these:",
    "  --identify {as_argument(earlier)}=NAME --identify {as_argument(later)}=NAME",
  ]
}

fn as_argument(name: Str) -> Text {
  // A name that starts with a dash would be taken for an option.
  folder = if name.starts_with("-") { "./" } else { "" }
  "{folder}{shell_word(name)}"
}

// A name that can't be printed as it is gets spelled out in bytes, as in $'caf\xe9.jpg'.
fn shell_word(name: Str) -> Text {
  if printf.replace_control_chars(name) == name { return shlex.quote(name) }

  bytes = system.encode_file_name(name) else panic("a picture's name came from a listing")
  spelled = bytes.map(byte => {
    if byte.is_letter() or byte.is_digit() or byte == '.' {
      "{Char(byte)}"
    } else {
      "\\x{Int(byte).hex(2)}"
    }
  })

  "$'{spelled.join("")}'"
}

fn may_have_pictures(pupil: Pupil, places: [Place]) -> Bool {
  places.any(
    place => place == :portfolio(pupil) or (place is :doubtful(pupils) and pupils.has(pupil))
  )
}

fn names_where(sheet: Sheet, is_wanted: fn(Pupil) -> Bool) -> List<Text> {
  var names = List<Text>()
  for pupil, name in sheet.names {
    if is_wanted(pupil) { names.push(name) }
  }

  names
}

fn add_list(edit lines: List<Text>, label: Str, names: [Text]) {
  if not names.is_empty() { lines.push("{label}: {names.join(", ")}") }
}
