// portfolios ROLL SHEET
import cli
import io
import system
import ./identify
import ./report
import ./roll
import ./sheet { BadLine, Sheet }
import ./sorting { Impossible, Picture }

// Lines up the pictures in the folder ROLL with SHEET, a CSV file that has a row such as "Ann,2"
// for each pupil in the order that they presented, and shows whose each picture is.
data Options {
  roll: cli.File,
  sheet: cli.File,
  identify: List<(Text, Text)>,  // say whose a picture is, with - for nobody's
  identified: cli.File?,  // read more of those from a CSV file, with rows such as "IMG_7.jpg,Ann"
  gap: Duration = 3s,  // the longest pause within a burst
}

Options is cli.Cli {
  roll as "ROLL", sheet as "SHEET", identify as "-i --identify PICTURE=PUPIL"
}

// Each case holds the message for the teacher.
type Failure = bad_input(Text) | read_failed(Text) | write_failed(Text)

fn run(options: Options) {
  class = read_sheet(options.sheet)
  var camera = roll.read(options.roll.path()) catch e { fail Failure.read_failed("{e}") }
  if camera.pictures.is_empty() {
    fail Failure.bad_input("there are no pictures directly in {options.roll.text()}")
  }

  identify_pictures(edit camera.pictures, class, options)
  sorted = sorting.sort(class.turns, camera.pictures, options.gap) catch e {
    fail Failure.bad_input(explain(e, class, camera.pictures))
  }

  print(report.preview(class, camera, sorted))
}

fn read_sheet(file: cli.File) -> Sheet {
  text = read_text(file)
  sheet.parse(text) catch e { fail bad_line(file, e) }
}

fn identify_pictures(edit pictures: [Picture], class: Sheet, options: Options) {
  if options.identified is some(file) {
    text = read_text(file)
    identify.each_row(edit pictures, class, text) catch e { fail bad_line(file, e) }
  }

  for (picture, pupil) in options.identify {
    identify.one(edit pictures, class, picture, pupil) catch e { fail Failure.bad_input(e.message) }
  }
}

fn read_text(file: cli.File) -> Text {
  io.read_text(file.path()) catch e { fail Failure.read_failed("{e}") }
}

fn bad_line(file: cli.File, mistake: BadLine) -> Failure {
  :bad_input("{file.text()}, line {mistake.line}: {mistake.message}")
}

fn explain(reason: Impossible, class: Sheet, pictures: [Picture]) -> Text {
  match reason {
    :no_pieces => "the sheet doesn't list any pieces"
    :out_of_order(earlier, later) => {
      first = class.names[earlier.identified else panic("only identified shots conflict")]
      second = class.names[later.identified else panic("only identified shots conflict")]
      "{pictures[later.picture].name} ({second}) was taken after {pictures[earlier.picture].name} "
        + "({first}), which goes against the sheet's order. Check those two, or if {second} came "
        + "up again, add a row for that turn"
    }
  }
}

fn print(text: Str) {
  io.with_stdout(add => add(text)) catch e {
    fail Failure.write_failed("the output is incomplete: {e}")
  }
}

fn main() -> u8 {
  options = cli.read<Options>("portfolios") catch e { return cli.report(e) }
  run(options) catch failure {
    return match failure {
      :bad_input(message) => report_error(1, message)
      :read_failed(message) => report_error(2, message)
      :write_failed(message) => report_error(3, message)
    }
  }

  0
}

fn report_error(exit_code: u8, message: Str) -> u8 {
  io.report(exit_code, "portfolios: {system.unquoted_line(message)}")
}
