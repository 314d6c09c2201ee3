// These tests run the real main on a simulated machine. Their shared helpers come first.
import file_details
import sim
import server/scenarios {
  CommandResult, check_concurrent, main_host, read_file_bytes, remove_file, run_command, write_file,
}
import ./align { Turn }
import ./ledger { Files }
import ./leftovers
import ./model
import ./samples { Format, photo }

// The pictures are roll/1.jpg or roll/1.tif and so on, taken at these `times` in seconds.
pub fn with_lesson(sheet_text: Str, times: [Int], format: Format = :jpeg, scene: fn()) {
  scenarios.run(main, autostart: false, files: [("sheet.csv", sheet_text)], () => {
    for at, seconds in times {
      write_file("roll/{at + 1}.{format.extension}", photo(seconds, format: format))
    }

    scene()
  })
}

// One of the five bursts is a retake, which puts 3.jpg, 4.jpg and 5.jpg in doubt.
pub fn with_retake(scene: fn()) {
  with_lesson("Ann,2\nBen,1\nCara,1\n", [0, 20, 40, 42, 60, 80], scene)
}

// 2.tif is a slow retake of Ann's piece, and Cara or Dev missed a turn.
pub fn with_slow_retake(scene: fn()) {
  with_lesson("Ann,1\nBen,1\nCara,1\nDev,1\n", [0, 6, 36, 66], format: :tiff, scene)
}

pub fn write_tiff(path: Str, taken: Str) {
  write_file(path, samples.flat_tiff([samples.taken(taken)]))
}

pub fn run_tool(options: Str = "") -> CommandResult { run_command("roll sheet.csv out {options}") }

pub fn refusal(exit_code: Int, message: Str) -> CommandResult {
  CommandResult { exit_code, stderr: "portfolios: {message}\n" }
}

// The whole report of a run that leaves nothing in doubt. `alignment` is its table and summary.
pub fn settled_report(alignment: Str, changes: Str) -> CommandResult {
  advice = "Nothing is in doubt. Still, a retake can hide a missed piece, so glance over the list."
  CommandResult { stdout: "{alignment}\n\n{changes}\n\n{advice}\n" }
}

// Lists the files below a folder, apart from hidden ones.
pub fn files_in(folder: Str) -> Text {
  var paths = List<Text>()
  main_host().edit_disk(disk => { paths = disk.files.keys() })
  below = paths.filter_map(path => path.strip_prefix("{folder}/").map(rest => "{rest}"))
  below.filter(path => not path.starts_with(".") and not path.contains("/.")).sorted().join(" ")
}

pub fn all_files() -> Files {
  var files = Files()
  main_host().edit_disk(disk => { files = disk.files })

  // The fake disk holds a removed file for a while, under a key that no path can have.
  files.retain((path, _) => not path.starts_with("\0"))
  files
}

// A pause in steps of 2s, so that shots often tie or share a burst.
pub type TwoSecondSteps = Int where 0 <= it <= 3

test "copies only when asked, and only once" with scenarios {
  with_retake(() => {
    expect run_tool().exit_code == 0 and files_in("out") == ""
    expect run_tool("--copy").stdout.contains("\n\nCopied 6 pictures.\n\n")
    expect run_tool("--copy").stdout.contains("\n\nThe portfolios are up to date.\n\n")
    expect files_in("out")
      == "Ann/1.jpg Ann/2.jpg Cara/6.jpg unsorted/3.jpg unsorted/4.jpg unsorted/5.jpg"
    expect read_file_bytes("out/Cara/6.jpg") == photo(80)
    expect files_in("roll") == "1.jpg 2.jpg 3.jpg 4.jpg 5.jpg 6.jpg"
  })
}

test "an earlier lesson's picture with the same name is kept" with scenarios {
  with_lesson("ann,1\n", [0], () => {
    write_file("out/Ann/1.jpg", photo(1))
    write_file("out/Ann/1~2.JPG", photo(2))
    write_file("roll/1~3.jpg", photo(3))
    expect run_tool("--copy").stdout
      .contains("Ann has another 1.jpg, so this one is named 1~4.jpg.")
    expect run_tool("--copy").stdout.contains("\n\nThe portfolios are up to date.\n\n")
    expect files_in("out") == "Ann/1.jpg Ann/1~2.JPG Ann/1~3.jpg Ann/1~4.jpg"
    expect read_file_bytes("out/Ann/1.jpg") == photo(1)
    expect read_file_bytes("out/Ann/1~4.jpg") == photo(0)
  })
}

test "the roll and the portfolios can't overlap" with scenarios {
  with_retake(() => {
    expect run_command("roll sheet.csv {each("roll", "./roll/out", ".")} --copy")
      == refusal(1, "ROLL and OUT have to be separate folders, with neither inside the other")
  })
}

test "a file in the way of a portfolio stops it before any change" with scenarios {
  with_retake(() => {
    write_file("out/Cara", "")
    expect run_tool().exit_code == 2 and run_tool("--copy").exit_code == 3
    expect files_in("out") == "Cara"
  })
}

test "a file whose name differs by case doesn't hide a portfolio" with scenarios {
  with_lesson("ann,1\n", [0], () => {
    write_file("out/ANN", "a file, and not a folder")
    write_file("out/Ann/9.jpg", photo(9))
    expect run_tool("--copy").exit_code == 0
    expect files_in("out") == "ANN Ann/1.jpg Ann/9.jpg"
  })
}

test "a later answer takes a picture out of where it was" with scenarios {
  with_retake(() => {
    _ = run_tool("--copy")
    earlier = files_in("out")
    expect run_tool("-i 3.jpg=Ann").stdout
      .contains("Old copies to remove from unsorted: 3.jpg, 4.jpg, 5.jpg\n")
    expect files_in("out") == earlier
    expect run_tool("-i 3.jpg=Ann --copy").stdout
      .contains("Old copies removed from unsorted: 3.jpg, 4.jpg, 5.jpg\n")
    expect files_in("out") == "Ann/1.jpg Ann/2.jpg Ann/3.jpg Ann/4.jpg Ben/5.jpg Cara/6.jpg"
    _ = run_tool("-i 1.jpg=- -i 3.jpg=Ben -i 5.jpg=Cara --copy")
    expect files_in("out") == "Ann/2.jpg Ben/3.jpg Ben/4.jpg Cara/5.jpg Cara/6.jpg"
  })
}

test "a corrected name doesn't leave a picture in two portfolios" with scenarios {
  with_lesson("Anne,1\n", [0], () => {
    write_file("out/Anne/1.jpg", photo(1))
    _ = run_tool("--copy")
    write_file("sheet.csv", "Ann,1\n")
    _ = run_tool("--copy")
    expect files_in("out") == "Ann/1.jpg Anne/1.jpg"
    expect read_file_bytes("out/Anne/1.jpg") == photo(1)
  })
}

test "an old copy is found in a pupil's folder of either case" with scenarios {
  with_lesson("Ann,1\nCara,1\n", [0], () => {
    write_file("out/Ann/9.jpg", photo(9))
    write_file("out/ann/1.jpg", photo(0))
    write_file("out/ANN", "a file, and not a folder")
    expect run_tool("-i 1.jpg=Cara --copy").stdout.contains("Old copies removed from ann: 1.jpg\n")
    expect files_in("out") == "ANN Ann/9.jpg Cara/1.jpg"
  })
}

test "a numbered copy is still found after the roll gains a picture of that name" with scenarios {
  with_lesson("Ann,1\nBen,1\n", [0], () => {
    write_file("out/Ann/1.jpg", photo(1))
    _ = run_tool("-i 1.jpg=Ann --copy")
    write_file("roll/1~2.jpg", photo(20))
    _ = run_tool("-i 1.jpg=Ben --copy")
    expect files_in("out") == "Ann/1.jpg Ben/1.jpg Ben/1~2.jpg"
  })
}

test "a portfolio that needed no copies is still found after its name is corrected" with scenarios {
  with_lesson("Anne,1\n", [0], () => {
    write_file("out/Anne/1.jpg", photo(0))
    _ = run_tool("--copy")
    write_file("sheet.csv", "Ann,1\n")
    _ = run_tool("--copy")
    expect files_in("out") == "Ann/1.jpg"
  })
}

test "an old copy is taken out of a marked folder, but not out of an unmarked one" with scenarios {
  with_lesson("Ann,1\n", [0], format: :tiff, () => {
    write_file("out/Anne/.portfolio", "")
    for folder in ["Anne", "Exhibition"] { write_tiff("out/{folder}/1.tif", "2027:01:06 09:00:00") }
    expect run_tool("--copy") == CommandResult {
      stdout: """
        Burst  Taken                Picture  Goes to
            1  2027-01-06 09:00:00  1.tif    Ann

        The sheet has 1 piece and the roll has 1 burst, which fit best with 0 retakes and 0 missed pieces.
        Pictures for portfolios: 1. Unsorted: 0.

        Old copies removed from Anne: 1.tif
        Copied 1 picture.

        Nothing is in doubt. Still, a retake can hide a missed piece, so glance over the list.

        """,
    }

    expect files_in("out") == "Ann/1.tif Exhibition/1.tif"
    expect read_file_bytes("out/Exhibition/1.tif") == read_file_bytes("roll/1.tif")
  })
}

test "an edited copy and the teacher's own folders are left alone" with scenarios {
  with_lesson("Ann,1\nBen,1\n", [0], () => {
    write_file("out/Exhibition/1.jpg", photo(0))
    _ = run_tool("-i 1.jpg=Ann --copy")
    write_file("out/Ann/1.jpg", photo(0, "cropped"))
    _ = run_tool("-i 1.jpg=Ben --copy")
    expect files_in("out") == "Ann/1.jpg Ben/1.jpg Exhibition/1.jpg"
    expect read_file_bytes("out/Ann/1.jpg") == photo(0, "cropped")
  })
}

test "an edited copy in the wrong portfolio is pointed out on every run" with scenarios {
  with_lesson("Ann,1\nBen,1\n", [0], () => {
    write_file("out/Ann/1.jpg", each(photo(0, "cropped"), copy "no Exif data".bytes))
    write_file("out/Ann/1~2.jpg", photo(1))  // Another lesson's picture isn't mentioned.
    warning = "\nLeft in Ann, but may be edited copies that don't belong there: 1.jpg\n"
    for option in ["", "--copy", "--copy"] {
      expect run_tool("-i 1.jpg=Ben {option}").stdout.contains(warning)
    }

    expect not run_tool("-i 1.jpg=Ann").stdout.contains("edited")
  })
}

test "a copy with a pupil's name in front is kept or taken out like any other" with scenarios {
  pupil = each("Ann", "Ann - Marie", "Ann -", "Zoë B.~2")
  with_lesson("{pupil},1\nBen,1\n", [0], () => {
    name = "{each(pupil, pupil.lower_ascii())} - {each("1.jpg", "1~2.jpg")}"
    write_file("out/{pupil}/{name}", photo(0))
    expect run_tool("-i '1.jpg={pupil}' --copy").stdout.contains("The portfolios are up to date.")
    expect run_tool("-i 1.jpg=Ben --copy").stdout.contains("removed from {pupil}: {name}\n")
    expect files_in("out") == "Ben/1.jpg"
  })
}

test "a named copy is still found after it's moved by hand" with scenarios {
  with_lesson("Ann,1\nBen,1\n", [0], () => {
    write_file("out/{each("Ben", "unsorted")}/Ann - 1.jpg", photo(0))
    _ = run_tool("-i 1.jpg=Ann --copy")
    expect files_in("out") == "Ann/1.jpg"
  })
}

test "a copy with anything but a pupil's name in front is left alone" with scenarios {
  with_lesson("Ann,1\nBen,1\n", [0], () => {
    name = each("Sunset - 1.jpg", "unsorted - 1.jpg", "Ann - best - 1.jpg", "Ann-1.jpg")
    write_file("out/Ann/{name}", photo(0))
    _ = run_tool("-i 1.jpg=Ben --copy")
    expect files_in("out") == "Ann/{name} Ben/1.jpg"
  })
}

test "an edited copy with a pupil's name in front is pointed out" with scenarios {
  with_lesson("Ann,1\nBen,1\n", [0], () => {
    write_file("out/Ann/Ann - 1.jpg", photo(0, "cropped"))
    expect run_tool("-i 1.jpg=Ben --copy").stdout.contains("don't belong there: Ann - 1.jpg\n")
    expect files_in("out") == "Ann/Ann - 1.jpg Ben/1.jpg"
  })
}

// How Ann's and Ben's sheet lines up when 1.tif, at 0s, is identified as Ben's, and 2.tif is at
// 30s.
const both_for_ben = """
  Burst  Taken                Picture  Goes to
      1  2027-01-06 09:00:00  1.tif    Ben (identified)
      2  2027-01-06 09:00:30  2.tif    Ben

  The sheet has 2 pieces and the roll has 2 bursts, which fit best with 1 retake and 1 missed piece.
  Pictures for portfolios: 2. Unsorted: 0.
  No pictures for: Ann
  """

test "an old copy is pointed out after an edit in the roll drops the time" with scenarios {
  with_lesson("Ann,1\nBen,1\n", [0, 30], format: :tiff, () => {
    expect run_tool("--copy").exit_code == 0
    write_file("roll/1.tif", "edited, with no time")
    alignment = """
      Burst  Taken                Picture  Goes to
          1  2027-01-06 09:00:30  2.tif    Ben (identified)
          -  unknown              1.tif    Ben (identified)

      The sheet has 2 pieces and the roll has 1 burst, which fit best with 0 retakes and 1 missed piece.
      Pictures for portfolios: 2. Unsorted: 0.
      No pictures for: Ann
      """

    expect run_tool("--copy -i 1.tif=Ben -i 2.tif=Ben") == settled_report(
      alignment,
      "Left in Ann, but may be edited copies that don't belong there: 1.tif\nCopied 1 picture.",
    )

    expect files_in("out") == "Ann/1.tif Ben/1.tif Ben/2.tif"
  })
}

test "an old copy is pointed out after an edit drops the fraction of a second" with scenarios {
  with_lesson("Ann,1\nBen,1\n", [], format: :tiff, () => {
    (whole, edited) = each(("roll", "out/Ann"), ("out/Ann", "roll"))
    fraction = samples.fraction("75")
    write_file("{whole}/1.tif", samples.tiff([samples.taken("2027:01:06 09:00:00"), fraction]))
    write_tiff("{edited}/1.tif", "2027:01:06 09:00:00")

    // These two are less than a second apart, but not in the same one.
    write_file("roll/2.tif", samples.tiff([samples.taken("2027:01:06 09:00:30"), fraction]))
    write_tiff("out/Ann/2.tif", "2027:01:06 09:00:31")
    expect run_tool("-i 1.tif=Ben") == settled_report(
      both_for_ben,
      "Left in Ann, but may be edited copies that don't belong there: 1.tif\n"
        + "This is a preview. Add --copy to copy 2 pictures.",
    )
  })
}

// Ann has last week's 1.tif and 1.cr3, and the camera has used those names again, for Ben.
fn with_last_weeks_raw(scene: fn()) {
  with_lesson("Ben,1\nAnn,1\n", [], () => {
    write_tiff("roll/1.tif", "2027:01:13 09:00:00")
    write_file("roll/1.cr3", "Ben's raw file, this week")
    write_tiff("roll/2.tif", "2027:01:13 09:00:30")
    write_file("roll/2.cr3", "Ann's raw file, this week")
    write_tiff("out/Ann/1.tif", "2027:01:06 09:00:00")
    write_file("out/Ann/1.cr3", "Ann's raw file, last week")
    scene()
  })
}

test "last week's raw file isn't called an edited copy, unless it has no namesake" with scenarios {
  with_last_weeks_raw(() => {
    write_file("out/Ben/2.cr3", "a raw file with no namesake")
    expect run_tool() == CommandResult {
      stdout: """
        Burst  Taken                Picture  Goes to
            1  2027-01-13 09:00:00  1.cr3    Ben
               2027-01-13 09:00:00  1.tif    Ben
            2  2027-01-13 09:00:30  2.cr3    Ann
               2027-01-13 09:00:30  2.tif    Ann

        The sheet has 2 pieces and the roll has 2 bursts, which fit best with 0 retakes and 0 missed pieces.
        Pictures for portfolios: 4. Unsorted: 0.

        Left in Ben, but may be edited copies that don't belong there: 2.cr3
        This is a preview. Add --copy to copy 4 pictures.

        Nothing is in doubt. Still, a retake can hide a missed piece, so glance over the list.

        """,
    }

    expect warnings_in(run_tool("--file-times -i 1.cr3=Ben -i 2.tif=Ann -i 2.cr3=-").stdout)
      == "Left in Ben, but may be edited copies that don't belong there: 2.cr3"
  })
}

test "a named copy is pointed out, and left alone, after its folder is renamed" with scenarios {
  with_lesson("Ann,1\nBen,1\n", [0, 30], format: :tiff, () => {
    write_file("out/Ann/.portfolio", "")
    for path in ["Ann/Anne - 1.tif", "Ann/Sunset - 1~2.tif", "unsorted/1.tif"] {
      write_tiff("out/{path}", "2027:01:06 09:00:00")
    }

    for name in ["Ben - 2.tif", "Boat - 2.tif"] {
      write_tiff("out/Ben/{name}", "2027:01:06 09:00:30")
    }

    write_tiff("out/Ann/Anne - 2.tif", "2026:12:30 09:00:30")
    write_file("out/unsorted/2.tif", "edited, with no time")
    expect run_tool("--named --copy -i 1.tif=Ben") == settled_report(both_for_ben, """
      Left in unsorted, but may be edited copies that don't belong there: 2.tif
      Left in Ann, but these renamed copies don't belong there: Anne - 1.tif, Sunset - 1~2.tif
      Old copies removed from unsorted: 1.tif
      Copied 1 picture.
      """)

    expect files_in("out")
      == "Ann/Anne - 1.tif Ann/Anne - 2.tif Ann/Sunset - 1~2.tif "
        + "Ben/Ben - 1.tif Ben/Ben - 2.tif Ben/Boat - 2.tif unsorted/2.tif"
  })
}

test "a renamed copy of two pictures is only listed if neither belongs there" with scenarios {
  with_lesson("Ann,1\nBen,1\n", [0], () => {
    for path in ["roll/1~2.jpg", "out/Ann/Sunset - 1~2.jpg"] { write_file(path, photo(0)) }
    expect warnings_in(run_tool("-i 1.jpg=Ann -i 1~2.jpg=Ben").stdout) == ""
    expect warnings_in(run_tool("-i 1.jpg=- -i 1~2.jpg=Ben").stdout)
      == "Left in Ann, but these renamed copies don't belong there: Sunset - 1~2.jpg"
  })
}

fn make_unreadable(path: Path) {
  main_host().edit_disk(disk => {
    with Fs, Disk, FileInfo, FileControl = edit disk {
      file_details.chmod(path, 0) catch e { panic("{e}") }
    }
  })
}

test "a renamed file that can't be read doesn't stop the filing" with scenarios {
  with_lesson("Ann,1\nBen,1\n", [0, 30], format: :tiff, () => {
    write_tiff("out/Ann/Sunset - 1.tif", "2027:01:06 09:00:00")
    make_unreadable("out/Ann/Sunset - 1.tif")
    expect run_tool("-i 1.tif=Ben --copy") == settled_report(both_for_ben, "Copied 2 pictures.")
  })
}

// How many places a week's sheet is rotated by, so that a reused name goes to another pupil.
type Rotation = Int where 0 <= it <= 3
type Weeks = List<Rotation> where 2 <= it.size <= 5

// It goes by what the teacher did, with no word of the rule.
test "with no edits, nothing is said not to belong, however names are reused" (weeks: Weeks)
    with scenarios {
  with_lesson("", [], () => {
    for week, rotation in weeks {
      write_file("sheet.csv", List.filled_by(3, at => "Pupil{(rotation + at) % 3},1\n").join(""))
      for at in 0..3 {
        write_tiff("roll/{at}.tif", "2027:02:{10 + week} 09:0{at}:00")
        write_file("roll/{at}.cr3", "raw {at} of week {week}")
      }

      options = sim.one_of(["--copy", "--copy --named"])
      for run in [run_tool(options), run_tool(options)] {
        expect run.exit_code == 0 and warnings_in(run.stdout) == ""
      }
    }
  })
}

test "a namesake that can't be read excuses nothing, and doesn't stop the filing" with scenarios {
  with_last_weeks_raw(() => {
    write_tiff("out/Ann/1.dng", "2027:01:06 09:00:00")
    make_unreadable("out/Ann/1.dng")
    report = run_tool("--copy").stdout
    expect report.contains("that don't belong there: 1.cr3\nCopied 4 pictures.\n")
  })
}

test "a namesake counts even if the same run removes it" with scenarios {
  with_last_weeks_raw(() => {
    write_tiff("out/Ann/1.dng", "2027:01:13 09:00:00")
    write_tiff("roll/1.dng", "2027:01:13 09:00:00")

    // While Ann's 1.dng and 1.tif disagree, her 1.cr3 has no time.
    report = run_tool("--copy").stdout
    expect report.contains("belong there: 1.cr3\nOld copies removed from Ann: 1.dng\n")
    expect warnings_in(run_tool("--copy").stdout) == ""
  })
}

fn warnings_in(report: Str) -> Text {
  report.lines().filter(line => line.starts_with("Left in ")).join("\n")
}

fn without_warnings(report: Str) -> Text {
  report.lines().filter(line => not line.starts_with("Left in ")).join("\n")
}

type Lots = Int where 4 <= it <= 12

test "the warnings are a plain model's, and change nothing else" (count: Lots) with scenarios {
  with_lesson("Ann,1\nBen,1\n", [], () => {
    pictures = leftovers.drawn_roll()
    files = leftovers.drawn_leftovers(pictures, count)
    for file in pictures + files { write_file(file.path(), file.bytes()) }
    options = sim.one_of(["", "--named", "--file-times"])
      + pictures
        .map(picture => sim.one_of(["", " -i '{picture.name}=Ben'", " -i '{picture.name}=-'"]))
        .join("")

    preview = run_tool(options).stdout
    wanted = leftovers.warnings(pictures, files, ledger.reported_folders(preview)).join("\n")
    expect warnings_in(preview) == wanted

    // The plan is the same if each listed file is plainly another lesson's picture.
    paths = ledger.edited_paths(preview) + ledger.renamed_paths(preview)
    listed = files.filter(file => paths.has("{file.folder}/{file.name}"))
    for file in listed { write_file(file.path(), photo(900)) }
    expect without_warnings(run_tool(options).stdout) == without_warnings(preview)

    for file in listed { write_file(file.path(), file.bytes()) }
    before = all_files()
    report = run_tool("{options} --copy").stdout
    expect warnings_in(report) == wanted
    ledger.expect_changes_reported(preview, report, before, all_files())
    for file in listed { expect read_file_bytes(file.path()) == file.bytes() }
  })
}

fn with_ann_and_mary_jo(scene: fn()) {
  with_lesson("Ann,2\nMary Jo,1\n", [0, 30, 60], format: :tiff, scene)
}

const ann_and_mary_jo = """
  Burst  Taken                Picture  Goes to
      1  2027-01-06 09:00:00  1.tif    Ann
      2  2027-01-06 09:00:30  2.tif    Ann
      3  2027-01-06 09:01:00  3.tif    Mary Jo

  The sheet has 3 pieces and the roll has 3 bursts, which fit best with 0 retakes and 0 missed pieces.
  Pictures for portfolios: 3. Unsorted: 0.
  """

test "--named puts the pupil's name on each copy, and copies only once" with scenarios {
  with_ann_and_mary_jo(() => {
    expect run_tool("--named")
      == settled_report(ann_and_mary_jo, "This is a preview. Add --copy to copy 3 pictures.")
    expect run_tool("--named --copy") == settled_report(ann_and_mary_jo, "Copied 3 pictures.")
    expect run_tool("{each("--named", "")} --copy")
      == settled_report(ann_and_mary_jo, "The portfolios are up to date.")
    expect files_in("out") == "Ann/Ann - 1.tif Ann/Ann - 2.tif Mary Jo/Mary Jo - 3.tif"
  })
}

test "a named copy is numbered just if another file has its new name" with scenarios {
  with_ann_and_mary_jo(() => {
    write_tiff("out/Ann/Ann - 1.tif", "2026:12:30 09:00:00")
    write_tiff("out/Mary Jo/3.tif", "2026:12:30 09:00:00")
    expect run_tool("--named --copy") == settled_report(
      ann_and_mary_jo,
      "Ann has another Ann - 1.tif, so this one is named Ann - 1~2.tif.\nCopied 3 pictures.",
    )

    expect read_file_bytes("out/Ann/Ann - 1~2.tif") == read_file_bytes("roll/1.tif")
  })
}

test "a named copy is spelled as its folder is" with scenarios {
  with_ann_and_mary_jo(() => {
    write_file("sheet.csv", "ann,2\nMary Jo,1\n")
    write_tiff("out/Ann/Ann - 2.tif", "2026:12:30 09:00:00")
    write_tiff("out/Ann/Ann - 2~2.tif", "2026:12:23 09:00:00")
    expect run_tool("--named") == settled_report(
      ann_and_mary_jo.replace("Ann", "ann"),
      "Ann has another Ann - 2.tif, so this one is named Ann - 2~3.tif.\n"
        + "This is a preview. Add --copy to copy 3 pictures.",
    )
  })
}

test "--named leaves a picture that's already in its portfolio as it is" with scenarios {
  with_ann_and_mary_jo(() => {
    write_tiff("out/Ann/1.tif", "2027:01:06 09:00:00")
    expect run_tool("--named --copy") == settled_report(ann_and_mary_jo, "Copied 2 pictures.")
    expect files_in("out") == "Ann/1.tif Ann/Ann - 2.tif Mary Jo/Mary Jo - 3.tif"
  })
}

test "a picture only gets a pupil's name once it leaves unsorted" with scenarios {
  with_lesson("Ann,1\nBen,1\n", [0, 30, 60], format: :tiff, () => {
    folder = each("unsorted", "Unsorted")
    write_tiff("out/{folder}/2.tif", "2026:12:30 09:00:00")
    expect run_tool("--named --copy") == CommandResult {
      stdout: """
        Burst  Taken                Picture  Goes to
            1  2027-01-06 09:00:00  1.tif    Ann
            2  2027-01-06 09:00:30  2.tif    unsorted (Ann or Ben)
            3  2027-01-06 09:01:00  3.tif    Ben

        The sheet has 2 pieces and the roll has 3 bursts, which fit best with 1 retake and 0 missed pieces.
        Pictures for portfolios: 2. Unsorted: 1.

        {folder} has another 2.tif, so this one is named 2~2.tif.
        Copied 3 pictures.

        Identify 2.tif next (Ann or Ben). Look at it, and add this to the command:
          --identify 2.tif=NAME

        """,
    }

    expect run_tool("--named --copy -i 2.tif=Ann") == CommandResult {
      stdout: """
        Burst  Taken                Picture  Goes to
            1  2027-01-06 09:00:00  1.tif    Ann
            2  2027-01-06 09:00:30  2.tif    Ann (identified)
            3  2027-01-06 09:01:00  3.tif    Ben

        The sheet has 2 pieces and the roll has 3 bursts, which fit best with 1 retake and 0 missed pieces.
        Pictures for portfolios: 3. Unsorted: 0.

        Old copies removed from {folder}: 2~2.tif
        Copied 1 picture.

        Nothing is in doubt. Still, a retake can hide a missed piece, so glance over the list.

        """,
    }

    expect files_in("out") == "Ann/Ann - 1.tif Ann/Ann - 2.tif Ben/Ben - 3.tif {folder}/2.tif"
  })
}

test "a corrected name doesn't leave a named copy behind" with scenarios {
  with_lesson("Anne,1\n", [0], () => {
    _ = run_tool("--named --copy")
    write_file("sheet.csv", "Ann,1\n")
    _ = run_tool("--named --copy")
    expect files_in("out") == "Ann/Ann - 1.jpg"
  })
}

test "a named copy's number isn't one that another picture has" with scenarios {
  with_lesson("Ann,1\n", [0], () => {
    write_file("out/Ann/ANN - 1.JPG", photo(1))
    write_file("roll/1~2.jpg", photo(2))
    _ = run_tool("--named --copy")
    expect read_file_bytes("out/Ann/Ann - 1~2.jpg") == photo(2)
    expect read_file_bytes("out/Ann/Ann - 1~3.jpg") == photo(0)
  })
}

test "a named copy stays when the roll gains a picture of its name" with scenarios {
  with_lesson("Ann,1\n", [0], () => {
    _ = run_tool("--named --copy")
    write_file("roll/Ann - 1.jpg", photo(each(0, 1)))
    expect run_tool("--named --copy -i 'Ann - 1.jpg=-'").stdout.contains("up to date.")
    expect not run_tool("--named --copy").stdout.contains("has another")
    expect run_tool("--named --copy").stdout.contains("up to date.")
    expect read_file_bytes("out/Ann/Ann - 1.jpg") == photo(0)
  })
}

// Ann has 1.jpg and 2.jpg from an earlier run, and this gives 2.jpg and 3.jpg to Ben.
const correction = "roll sheet.csv out -i 2.jpg=Ben --copy"

fn with_earlier_run(scene: fn()) {
  with_lesson("Ann,1\nBen,1\n", [0, 20], () => {
    expect run_tool("-i 2.jpg=Ann --copy").exit_code == 0
    write_file("roll/3.jpg", photo(40))
    scene()
  })
}

test "two runs at once act as if one ran after the other" with scenarios {
  other = "roll sheet.csv out --copy {each("", "--named")}"
  with_earlier_run(() => check_concurrent(correction, other))
}

test "whatever cuts a run short, no picture is shared, and the next run finishes" with scenarios {
  with_earlier_run(() => {
    simulate(() => { _ = run_command(correction) })
    expect read_file_bytes("out/Ann/2.jpg") is none or read_file_bytes("out/Ben/2.jpg") is none
    expect run_command(correction).exit_code == 0
    expect files_in("out") == "Ann/1.jpg Ben/2.jpg Ben/3.jpg"
    for at, path in ["out/Ann/1.jpg", "out/Ben/2.jpg", "out/Ben/3.jpg"] {
      expect read_file_bytes(path) == photo(20 * at)
      expect read_file_bytes("roll/{at + 1}.jpg") == photo(20 * at)
    }
  })
}

test "a killed run leaves no hidden copy behind once the picture goes elsewhere" with scenarios {
  with_lesson("Ann,1\nBen,1\n", [0], () => {
    simulate(() => { _ = run_tool("-i 1.jpg=Ann --copy") })
    expect run_tool("-i 1.jpg=Ben --copy").exit_code == 0
    expect ledger.paths_of(ledger.filed_in(all_files())) == ["Ben/1.jpg"]
  })
}

// Few names are used, and they clash in every way: by case, and with a numbered or named copy's.
const picture_names: List<Text> = ["1.jpg", "1~2.jpg", "2.jpg", "1.JPG", "Ann - 1.jpg"]
const pupil_names: List<Text> = ["Ann", "ann", "Anne", "Ben"]
const folder_names: List<Text> = ["Ann", "ann", "Anne", "Ben", "unsorted", "Exhibition"]

// What the teacher does between two runs. Which picture, pupil or folder is drawn as it's done.
type Deed =
  | shoot
  | scan
  | delete
  | rewrite_sheet
  | answer
  | forget
  | copy_by_hand
  | crop
  | clash
  | clash_named
  | jot
  | switch_naming

type Deeds = List<Deed> where it.size <= 4
type Term = List<Deeds> where 2 <= it.size <= 5

type Teacher {
  is_named: Bool,
  seconds: Int = 0,
  pupils: List<Text> = [],
  answers: Map<Text, Text> = Map(),
  filled: Set<Text> = Set(),  // the folders that a run has filed a picture in
}

// Every picture is different, and about a third join the burst before them.
fn Teacher.next_photo(edit self) -> List<u8> {
  @seconds += sim.one_of([1, 20, 20])
  photo(@seconds)
}

// Where the teacher may put a file: under the picture's name, or as a named copy of this folder's
// or another portfolio's.
fn Teacher.path_for(self, picture: Str) -> Text {
  folder = sim.one_of(folder_names)
  owner = sim.one_of([copy folder] + @filled.keys())
  prefix = if owner == "unsorted" or Sim.below(2) == 0 { "" } else { "{owner} - " }
  "out/{folder}/{prefix}{picture}"
}

fn Teacher.carry_out(edit self, deed: Deed) {
  pictures = ledger.pictures_in_roll(all_files())
  picture = sim.one_of(pictures.keys())
  path = @path_for(picture)
  match deed {
    :shoot => write_file("roll/{sim.one_of(picture_names)}", @next_photo())
    :scan => write_file("roll/{sim.one_of(picture_names)}", concat(["scan", @next_photo()]))
    :delete => if pictures.size > 1 {
      remove_file("roll/{picture}")
      _ = @answers.swap_remove(picture)
    }
    :rewrite_sheet => {
      @pupils = List.filled_by(1 + Sim.below(3), _ => sim.one_of(pupil_names))
      @answers.retain((_, pupil) => pupil == "-" or @pupils.has(pupil))
      write_file("sheet.csv", @pupils.map(name => "{name},{1 + Sim.below(2)}\n").join(""))
    }
    :answer => @answers[picture] = sim.one_of(@pupils + ["-"])
    :forget => @answers.clear()
    :copy_by_hand => write_file(path, pictures[picture])
    :crop => write_file(path, concat([pictures[picture], "cropped"]))
    :clash => write_file(path, @next_photo())
    :clash_named => for pupil in copy @pupils {
      write_file("out/{pupil}/{pupil} - {picture}", @next_photo())
    }
    :jot => write_file("out/{sim.one_of(["ANN", "ben", "Unsorted"])}", "the teacher's notes")
    :switch_naming => @is_named = not @is_named
  }
}

fn Teacher.is_portfolio(self, folder: Str) -> Bool {
  @filled.has(folder) or (@pupils + ["unsorted"]).any(name => name.equals_no_case_ascii(folder))
}

fn Teacher.options(self) -> Text {
  answers = @answers.map((picture, pupil) => "-i '{picture}={pupil}'").join(" ")
  if @is_named { "{answers} --named" } else { answers }
}

// Returns the pictures on each side of the model's suspect pauses, going by the report's times.
fn Teacher.suspects_in(self, report: Str) -> List<(Text, Text)> {
  var pictures = List<Picture>()
  for row in ledger.table_rows(report) {
    (_, some(clock)) = row.taken.cut(' ') else continue
    seconds = clock.split(':').map(part => part.to_int() else panic("a time has numbers"))
    taken = Moment.from_seconds(3600 * seconds[0] + 60 * seconds[1] + seconds[2])
    var picture = Picture { name: row.picture, taken }
    if @answers.get(picture.name) is some(answer) {
      pupil = @pupils.find_where(name => name.equals_no_case_ascii(answer))
      picture.identity = if pupil is some(at) { :pupil(at) } else { :nobody }
    }

    pictures.push(picture)
  }

  pictures.sort_by(picture => picture.name)
  limit = model.short_limit(@pupils.map(_ => Turn { pupil: 0, pieces: 1 }), pictures, 3s)
  model.suspects_in(pictures, 3s, limit)
    .map(((earlier, later)) => (pictures[earlier].name, pictures[later].name))
}

// Leaves out the lines on numbered copies, which are all that --named may change in a report.
fn without_numbering(report: Str) -> Text {
  report.lines().filter(line => not line.contains(" has another ")).join("\n")
}

// Previews and copies, and then copies again, with and without --named.
fn Teacher.file_pictures(edit self) {
  options = @options()
  before = all_files()
  preview = run_tool(options)
  switched = Teacher { ..self, is_named: not @is_named }.options()
  expect without_numbering(run_tool(switched).stdout) == without_numbering(preview.stdout)
  expect all_files() == before

  run = run_tool("{options} --copy")
  after = all_files()
  if run.exit_code != 0 {
    expect run.exit_code == 1 and run.stderr.contains("goes against the sheet's order")
    expect preview == run and after == before
    @answers.clear()
    return
  }

  folders = ledger.reported_folders(run.stdout)
  expect ledger.reported_folders(preview.stdout) == folders
  for picture, pupil in @answers {
    expect folders[picture] == if pupil == "-" { "nobody" } else { pupil.lower_ascii() }
  }

  for path, bytes in before { expect (after.get(path) else bytes) == bytes }
  ledger.expect_nothing_lost(before, after, folder => @is_portfolio(folder))
  ledger.expect_filed_as_reported(run.stdout, after, folder => @is_portfolio(folder))
  ledger.expect_changes_reported(preview.stdout, run.stdout, before, after)
  for told in [preview, run] {
    ledger.expect_new_names(told.stdout, before, after, @is_named)
  }

  ledger.expect_right_question(run.stdout, @suspects_in(run.stdout))

  pictures = ledger.pictures_in_roll(after)
  warned = ledger.edited_paths(run.stdout)
  for file in ledger.filed_in(after).filter(file => @is_portfolio(file.folder)) {
    if pictures.values().has(file.bytes) { @filled.add(file.folder) }
    for picture, original in pictures {
      if file.bytes == concat([original, "cropped"])
          and folders[picture] != file.folder.lower_ascii() {
        expect warned.has("{file.folder}/{file.name}")
      }
    }
  }

  for again in [options, switched] {
    expect run_tool("{again} --copy").stdout.contains("The portfolios are up to date.")
  }

  expect all_files() == after
}

test "through a term of changes, the folders match the report and nothing is lost" (term: Term)
    with scenarios {
  with_lesson("", [0], () => {
    var teacher = Teacher { is_named: Sim.below(2) == 0 }
    for deed in [Deed.rewrite_sheet, :shoot, :shoot, :clash] { teacher.carry_out(deed) }
    for deeds in term {
      for deed in deeds { teacher.carry_out(deed) }
      teacher.file_pictures()
    }
  })
}

test "a drawn correction that's cut short loses nothing, and shares no picture" (deeds: Deeds)
    with scenarios {
  with_lesson("", [0], () => {
    var teacher = Teacher { is_named: Sim.below(2) == 0 }
    for deed in [Deed.rewrite_sheet, :shoot, :clash] { teacher.carry_out(deed) }
    teacher.file_pictures()
    for deed in [Deed.rewrite_sheet, :answer] + deeds { teacher.carry_out(deed) }

    if run_tool(teacher.options()).stderr.contains("goes against") { teacher.answers.clear() }

    before = all_files()
    simulate(() => { _ = run_tool("{teacher.options()} --copy") })
    midway = ledger.without_drafts(all_files())
    ledger.expect_nothing_lost(before, midway, folder => teacher.is_portfolio(folder))
    ledger.expect_no_new_sharing(before, midway, folder => teacher.is_portfolio(folder))

    // A late power cut may still undo some of that, so this run is compared with the start.
    rerun = run_tool("{teacher.options()} --copy")
    after = all_files()
    expect rerun.exit_code == 0 and after == ledger.without_drafts(after)
    ledger.expect_nothing_lost(before, after, folder => teacher.is_portfolio(folder))
    ledger.expect_filed_as_reported(rerun.stdout, after, folder => teacher.is_portfolio(folder))
  })
}
