// portfolios ROLL SHEET OUT [--copy]
import cli
import io
import system
import ./grouping { Subject }
import ./filing { Destination, Filing }
import ./identify
import ./lesson
import ./loose_retakes
import ./report
import ./roll
import ./sheets { BadLine, Sheet }
import ./sorting { Picture, Place }
import ./suspects

// Lines up the pictures in the folder ROLL with SHEET, a CSV file that has a row such as "Ann,2"
// for each pupil in the order that they presented, and previews copying them to a folder for each
// pupil in OUT. Pictures that are in doubt go to OUT/unsorted.
data Options {
  roll: cli.File,
  sheet: cli.File,
  out: cli.File,
  copy_pictures: Bool,  // make the copies, in place of a preview
  named: Bool,  // put the pupil's name on each new copy, as in "Ann - 7.jpg"
  identify: List<(Text, Text)>,  // say whose a picture is, with - for nobody's
  retake: List<Text>,  // say that a picture shows the same piece as the shot before it
  identified: List<cli.File>,  // read those from CSV rows such as "7.jpg,Ann" or "8.jpg,.retake"
  subject: Subject = :piece,  // whether a burst shows one piece or a pupil's whole turn
  gap: Duration?,  // the longest pause within a burst (3s for a piece, 15s for a turn)
  short: Duration?,  // ask about pauses under this (half the usual pause between pupils)
  file_times: Bool,  // go by the files' modification times, in place of their Exif data
  one_lesson: Bool,  // accept a roll that has a pause of more than 30 minutes
}

Options is cli.Cli {
  roll as "ROLL",
  sheet as "SHEET",
  out as "OUT",
  subject as "--burst",
  copy_pictures as "--copy",
  identify as "-i --identify PICTURE=PUPIL",
  retake as "--retake PICTURE"
}

// Each case holds the message for the teacher.
type Failure = bad_input(Text) | read_failed(Text) | write_failed(Text)

fn run(options: Options) {
  // Without --copy, nothing on the disk changes.
  claim if not options.copy_pictures { Filing.apply never called }
  claim never uses files except [files.read, Filing.apply]

  // What's filed is what was sorted: each picture is bound for the folder of its place.
  claim before Filing.apply(filed) {
    last read_sheet(_) returned sheet
      and last sorting.sort(turns, pictures, _, _) returned answer
      and turns == sheet.turns
      and filed.pupils == sheet.names
      and matches_places(filed.destinations, sheet.names, pictures, answer.places)
  }

  // The copies are named just if that was asked for.
  claim before Filing.apply(filed) { filed.is_named == options.named }

  // A sheet is one lesson's, so it mustn't move another's pictures, whatever the answers are.
  claim before Filing.apply(_) {
    last roll.read(_, _) returned found
      and (options.one_lesson or lesson.is_one_lesson(found.pictures))
  }

  // The advice is about what was sorted, and the sorting's gap doesn't come from --short.
  claim before report.advice(_, _, _, told) {
    last sorting.sort(_, pictures, used_gap, subject) returned answer
      and used_gap == (options.gap else options.subject.usual_gap)
      and subject == options.subject
      and last suspects.advise(pictures, answer, _, subject) returned given
      and given == told
  }

  claim before sorting.sort(_, _, _, _) { identify_pictures(options: options) returned _ }
  claim before Filing.apply(_) { require_apart returned _ }
  claim if succeeds and options.copy_pictures { Filing.apply returned _ }

  require_apart(options.roll.path(), options.out.path())
  sheet = read_sheet(options.sheet)
  var camera = roll.read(options.roll.path(), options.file_times) catch e {
    fail Failure.read_failed("{e}")
  }

  if camera.pictures.is_empty() {
    fail Failure.bad_input("there are no pictures directly in {options.roll.text()}")
  }

  if not options.one_lesson and lesson.last_long_pause(camera.pictures) is some(pause) {
    fail Failure.bad_input(report.long_pause(pause))
  }

  identify_pictures(edit camera.pictures, sheet, options)
  gap = options.gap else options.subject.usual_gap
  sorted = sorting.sort(sheet.turns, camera.pictures, gap, options.subject) catch e {
    fail Failure.bad_input(report.refusal(sheet, camera.pictures, e))
  }

  job = Filing {
    roll: options.roll.path(),
    out: options.out.path(),
    pupils: sheet.names,
    destinations: destinations(sheet, camera.pictures, sorted.places),
    is_named: options.named,
  }

  changes = if options.copy_pictures {
    job.apply() catch e {
      fail Failure.write_failed("{e}. Mend that, and run this again to finish")
    }
  } else {
    job.preview() catch e { fail Failure.read_failed("{e}") }
  }

  limit = options.short else suspects.usual_limit(sheet.turns, camera.pictures, gap)
  next = suspects.advise(camera.pictures, sorted, limit, options.subject)
  loose = loose_retakes.find(camera.pictures, sorted.bursts)
  sections = [
    report.alignment(sheet, camera, sorted, loose),
    report.changes(changes, is_done: options.copy_pictures),
    report.advice(sheet, camera.pictures, sorted.places, next),
  ]

  print(sections.join("\n"))
}

// Otherwise the roll could be taken for a portfolio, and its pictures for copies.
fn require_apart(roll_path: Path, out: Path) {
  overlaps = (io.is_within(roll_path, out) or io.is_within(out, roll_path)) catch e {
    fail Failure.read_failed("{e}")
  }

  if overlaps {
    fail Failure.bad_input(
      "ROLL and OUT have to be separate folders, with neither inside the other"
    )
  }
}

spec fn matches_places(
  bound: [Destination],
  names: [Text],
  pictures: [Picture],
  places: [Place],
) -> Bool {
  bound.size == pictures.size <= places.size and every at, destination in bound {
    destination.picture == pictures[at].name and match places[at] {
      :portfolio(pupil) => pupil < names.size and destination.folder == names[pupil]
      :doubtful(_) | :undated => destination.folder == "unsorted"
      :left_out => destination.folder is none
    }
  }
}

fn destinations(sheet: Sheet, pictures: [Picture], places: [Place]) -> List<Destination> {
  require places.size == pictures.size
  claim matches_places(result, sheet.names, pictures, places)

  List.filled_by(pictures.size, at => Destination {
    picture: pictures[at].name,
    folder: folder_for(sheet, places[at]),
  })
}

fn folder_for(sheet: Sheet, place: Place) -> Text? {
  match place {
    :portfolio(pupil) => sheet.names[pupil]
    :doubtful(_) | :undated => sheets.unsorted
    :left_out => none
  }
}

fn read_sheet(file: cli.File) -> Sheet {
  text = read_text(file)
  sheets.parse(text) catch e { fail bad_line(file, e) }
}

fn identify_pictures(edit pictures: [Picture], sheet: Sheet, options: Options) {
  // Every answer is handed on, in whichever file or option it was given.
  claim if succeeds {
    (every file in options.identified { read_answers(file: file) returned _ })
      and (every answer in options.identify {
        identify.from_option(before: answer.0, after: answer.1) returned _
      })
      and every name in options.retake { identify.retake(picture: name) returned _ }
  }

  for file in options.identified { read_answers(edit pictures, sheet, file) }

  for (picture, pupil) in options.identify {
    identify.from_option(edit pictures, sheet, picture, pupil) catch e {
      fail Failure.bad_input(e.message)
    }
  }

  for picture in options.retake {
    identify.retake(edit pictures, picture) catch e { fail Failure.bad_input(e.message) }
  }
}

fn read_answers(edit pictures: [Picture], sheet: Sheet, file: cli.File) {
  claim if succeeds {
    last read_text(file) returned rows and identify.each_row(text: rows) returned _
  }

  text = read_text(file)
  identify.each_row(edit pictures, sheet, text) catch e { fail bad_line(file, e) }
}

fn read_text(file: cli.File) -> Text {
  io.read_text(file.path()) catch e { fail Failure.read_failed("{e}") }
}

fn bad_line(file: cli.File, mistake: BadLine) -> Failure {
  :bad_input("{file.text()}, line {mistake.line}: {mistake.message}")
}

fn print(text: Str) {
  io.with_stdout(add => add(text)) catch e {
    fail Failure.write_failed("the output is incomplete: {e}")
  }
}

fn main() -> u8 {
  options = cli.read<Options>("portfolios") catch e { return cli.report(e) }
  run(options) catch failure {
    return match failure {
      :bad_input(message) => report_error(1, message)
      :read_failed(message) => report_error(2, message)
      :write_failed(message) => report_error(3, message)
    }
  }

  0
}

fn report_error(exit_code: u8, message: Str) -> u8 {
  io.report(exit_code, "portfolios: {system.unquoted_line(message)}")
}
