// What the tests in scenes/ share. They run the real main on a simulated machine, and each file
// there has one topic.
import server/scenarios { CommandResult, main_host, run_command, write_file }
import ./ledger { Files }
import ./samples { Format, photo }

// The pictures are roll/1.jpg or roll/1.tif and so on, taken at these `times` in seconds.
pub fn with_lesson(sheet_text: Str, times: [Int], format: Format = :jpeg, scene: fn()) {
  scenarios.run(main, autostart: false, files: [("sheet.csv", sheet_text)], () => {
    for at, seconds in times {
      write_file("roll/{at + 1}.{format.extension}", photo(seconds, format: format))
    }

    scene()
  })
}

// One of the five bursts is a retake, which puts 3.jpg, 4.jpg and 5.jpg in doubt.
pub fn with_retake(scene: fn()) {
  with_lesson("Ann,2\nBen,1\nCara,1\n", [0, 20, 40, 42, 60, 80], scene)
}

// 2.tif is a slow retake of Ann's piece, and Cara or Dev missed a turn.
pub fn with_slow_retake(scene: fn()) {
  with_lesson("Ann,1\nBen,1\nCara,1\nDev,1\n", [0, 6, 36, 66], format: :tiff, scene)
}

pub fn write_tiff(path: Str, taken: Str) {
  write_file(path, samples.flat_tiff([samples.taken(taken)]))
}

pub fn run_tool(options: Str = "") -> CommandResult { run_command("roll sheet.csv out {options}") }

pub fn refusal(exit_code: Int, message: Str) -> CommandResult {
  CommandResult { exit_code, stderr: "portfolios: {message}\n" }
}

// The whole report of a run that leaves nothing in doubt. `alignment` is its table and summary.
pub fn settled_report(alignment: Str, changes: Str) -> CommandResult {
  advice = "Nothing is in doubt. Still, a retake can hide a missed piece, so glance over the list."
  CommandResult { stdout: "{alignment}\n\n{changes}\n\n{advice}\n" }
}

// Lists the files below a folder, apart from hidden ones.
pub fn files_in(folder: Str) -> Text {
  var paths = List<Text>()
  main_host().edit_disk(disk => { paths = disk.files.keys() })
  below = paths.filter_map(path => path.strip_prefix("{folder}/").map(rest => "{rest}"))
  below.filter(path => not path.starts_with(".") and not path.contains("/.")).sorted().join(" ")
}

pub fn all_files() -> Files {
  var files = Files()
  main_host().edit_disk(disk => { files = disk.files })

  // The fake disk holds a removed file for a while, under a key that no path can have.
  files.retain((path, _) => not path.starts_with("\0"))
  files
}

// A pause in steps of 2s, so that shots often tie or share a burst.
pub type TwoSecondSteps = Int where 0 <= it <= 3
