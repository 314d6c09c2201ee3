// The warnings about edited and renamed copies that are left in the wrong folder.
import file_details
import sim
import server/scenarios { CommandResult, main_host, read_file_bytes, write_file }
import ../ledger
import ../leftovers
import ../main { all_files, files_in, run_tool, settled_report, with_lesson, write_tiff }
import ../samples { photo }

// The table and summary when 1.tif, at 0s, is identified as Ben's, and so 2.tif, at 30s, is his
// too.
const both_for_ben = """
  Burst  Taken                Picture  Goes to
      1  2027-01-06 09:00:00  1.tif    Ben (identified)
      2  2027-01-06 09:00:30  2.tif    Ben

  The sheet has 2 pieces and the roll has 2 bursts, which fit best with 1 retake and 1 missed piece.
  Pictures for portfolios: 2. Unsorted: 0.
  No pictures for: Ann
  """

// Ann has last week's 1.tif and 1.cr3, and the camera has used those names again, for Ben.
fn with_last_weeks_raw(scene: fn()) {
  with_lesson("Ben,1\nAnn,1\n", [], () => {
    write_tiff("roll/1.tif", "2027:01:13 09:00:00")
    write_file("roll/1.cr3", "Ben's raw file, this week")
    write_tiff("roll/2.tif", "2027:01:13 09:00:30")
    write_file("roll/2.cr3", "Ann's raw file, this week")
    write_tiff("out/Ann/1.tif", "2027:01:06 09:00:00")
    write_file("out/Ann/1.cr3", "Ann's raw file, last week")
    scene()
  })
}

fn make_unreadable(path: Path) {
  main_host().edit_disk(disk => {
    with Fs, Disk, FileInfo, FileControl = edit disk {
      file_details.chmod(path, 0) catch e { panic("{e}") }
    }
  })
}

fn warnings_in(report: Str) -> Text {
  report.lines().filter(line => line.starts_with("Left in ")).join("\n")
}

fn without_warnings(report: Str) -> Text {
  report.lines().filter(line => not line.starts_with("Left in ")).join("\n")
}

test "an edited copy in the wrong portfolio is pointed out on every run" with scenarios {
  with_lesson("Ann,1\nBen,1\n", [0], () => {
    write_file("out/Ann/1.jpg", each(photo(0, "cropped"), copy "no Exif data".bytes))
    write_file("out/Ann/1~2.jpg", photo(1))  // Another lesson's picture isn't mentioned.
    warning = "\nLeft in Ann, but may be edited copies that don't belong there: 1.jpg\n"
    for option in ["", "--copy", "--copy"] {
      expect run_tool("-i 1.jpg=Ben {option}").stdout.contains(warning)
    }

    expect not run_tool("-i 1.jpg=Ann").stdout.contains("edited")
  })
}

test "an edited copy with a pupil's name in front is pointed out" with scenarios {
  with_lesson("Ann,1\nBen,1\n", [0], () => {
    write_file("out/Ann/Ann - 1.jpg", photo(0, "cropped"))
    expect run_tool("-i 1.jpg=Ben --copy").stdout.contains("don't belong there: Ann - 1.jpg\n")
    expect files_in("out") == "Ann/Ann - 1.jpg Ben/1.jpg"
  })
}

test "an old copy is pointed out after an edit in the roll drops the time" with scenarios {
  with_lesson("Ann,1\nBen,1\n", [0, 30], format: :tiff, () => {
    expect run_tool("--copy").exit_code == 0
    write_file("roll/1.tif", "edited, with no time")
    alignment = """
      Burst  Taken                Picture  Goes to
          1  2027-01-06 09:00:30  2.tif    Ben (identified)
          -  unknown              1.tif    Ben (identified)

      The sheet has 2 pieces and the roll has 1 burst, which fit best with 0 retakes and 1 missed piece.
      Pictures for portfolios: 2. Unsorted: 0.
      No pictures for: Ann
      """

    expect run_tool("--copy -i 1.tif=Ben -i 2.tif=Ben") == settled_report(
      alignment,
      "Left in Ann, but may be edited copies that don't belong there: 1.tif\nCopied 1 picture.",
    )

    expect files_in("out") == "Ann/1.tif Ben/1.tif Ben/2.tif"
  })
}

test "an old copy is pointed out after an edit drops the fraction of a second" with scenarios {
  with_lesson("Ann,1\nBen,1\n", [], format: :tiff, () => {
    (whole, edited) = each(("roll", "out/Ann"), ("out/Ann", "roll"))
    fraction = samples.fraction("75")
    write_file("{whole}/1.tif", samples.tiff([samples.taken("2027:01:06 09:00:00"), fraction]))
    write_tiff("{edited}/1.tif", "2027:01:06 09:00:00")

    // These two are less than a second apart, but not in the same one.
    write_file("roll/2.tif", samples.tiff([samples.taken("2027:01:06 09:00:30"), fraction]))
    write_tiff("out/Ann/2.tif", "2027:01:06 09:00:31")
    expect run_tool("-i 1.tif=Ben") == settled_report(
      both_for_ben,
      "Left in Ann, but may be edited copies that don't belong there: 1.tif\n"
        + "This is a preview. Add --copy to copy 2 pictures.",
    )
  })
}

test "last week's raw file isn't called an edited copy, unless it has no namesake" with scenarios {
  with_last_weeks_raw(() => {
    write_file("out/Ben/2.cr3", "a raw file with no namesake")
    expect run_tool() == CommandResult {
      stdout: """
        Burst  Taken                Picture  Goes to
            1  2027-01-13 09:00:00  1.cr3    Ben
               2027-01-13 09:00:00  1.tif    Ben
            2  2027-01-13 09:00:30  2.cr3    Ann
               2027-01-13 09:00:30  2.tif    Ann

        The sheet has 2 pieces and the roll has 2 bursts, which fit best with 0 retakes and 0 missed pieces.
        Pictures for portfolios: 4. Unsorted: 0.

        Left in Ben, but may be edited copies that don't belong there: 2.cr3
        This is a preview. Add --copy to copy 4 pictures.

        Nothing is in doubt. Still, a retake can hide a missed piece, so glance over the list.

        """,
    }

    expect warnings_in(run_tool("--file-times -i 1.cr3=Ben -i 2.tif=Ann -i 2.cr3=-").stdout)
      == "Left in Ben, but may be edited copies that don't belong there: 2.cr3"
  })
}

test "a namesake that can't be read excuses nothing, and doesn't stop the filing" with scenarios {
  with_last_weeks_raw(() => {
    write_tiff("out/Ann/1.dng", "2027:01:06 09:00:00")
    make_unreadable("out/Ann/1.dng")
    report = run_tool("--copy").stdout
    expect report.contains("that don't belong there: 1.cr3\nCopied 4 pictures.\n")
  })
}

test "a namesake counts even if the same run removes it" with scenarios {
  with_last_weeks_raw(() => {
    write_tiff("out/Ann/1.dng", "2027:01:13 09:00:00")
    write_tiff("roll/1.dng", "2027:01:13 09:00:00")

    // While Ann's 1.dng and 1.tif disagree, her 1.cr3 has no time.
    report = run_tool("--copy").stdout
    expect report.contains("belong there: 1.cr3\nOld copies removed from Ann: 1.dng\n")
    expect warnings_in(run_tool("--copy").stdout) == ""
  })
}

test "a named copy is pointed out, and left alone, after its folder is renamed" with scenarios {
  with_lesson("Ann,1\nBen,1\n", [0, 30], format: :tiff, () => {
    write_file("out/Ann/.portfolio", "")
    for path in ["Ann/Anne - 1.tif", "Ann/Sunset - 1~2.tif", "unsorted/1.tif"] {
      write_tiff("out/{path}", "2027:01:06 09:00:00")
    }

    for name in ["Ben - 2.tif", "Boat - 2.tif"] {
      write_tiff("out/Ben/{name}", "2027:01:06 09:00:30")
    }

    write_tiff("out/Ann/Anne - 2.tif", "2026:12:30 09:00:30")
    write_file("out/unsorted/2.tif", "edited, with no time")
    expect run_tool("--named --copy -i 1.tif=Ben") == settled_report(both_for_ben, """
      Left in unsorted, but may be edited copies that don't belong there: 2.tif
      Left in Ann, but these renamed copies don't belong there: Anne - 1.tif, Sunset - 1~2.tif
      Old copies removed from unsorted: 1.tif
      Copied 1 picture.
      """)

    expect files_in("out")
      == "Ann/Anne - 1.tif Ann/Anne - 2.tif Ann/Sunset - 1~2.tif "
        + "Ben/Ben - 1.tif Ben/Ben - 2.tif Ben/Boat - 2.tif unsorted/2.tif"
  })
}

test "a renamed copy of two pictures is only listed if neither belongs there" with scenarios {
  with_lesson("Ann,1\nBen,1\n", [0], () => {
    for path in ["roll/1~2.jpg", "out/Ann/Sunset - 1~2.jpg"] { write_file(path, photo(0)) }
    expect warnings_in(run_tool("-i 1.jpg=Ann -i 1~2.jpg=Ben").stdout) == ""
    expect warnings_in(run_tool("-i 1.jpg=- -i 1~2.jpg=Ben").stdout)
      == "Left in Ann, but these renamed copies don't belong there: Sunset - 1~2.jpg"
  })
}

test "a renamed file that can't be read doesn't stop the filing" with scenarios {
  with_lesson("Ann,1\nBen,1\n", [0, 30], format: :tiff, () => {
    write_tiff("out/Ann/Sunset - 1.tif", "2027:01:06 09:00:00")
    make_unreadable("out/Ann/Sunset - 1.tif")
    expect run_tool("-i 1.tif=Ben --copy") == settled_report(both_for_ben, "Copied 2 pictures.")
  })
}

// How many places a week's sheet is rotated by, so that a reused name goes to another pupil.
type Rotation = Int where 0 <= it <= 3
type Weeks = List<Rotation> where 2 <= it.size <= 5

// It goes by what the teacher did, with no word of the rule.
test "with no edits, nothing is said not to belong, however names are reused" (weeks: Weeks)
    with scenarios {
  with_lesson("", [], () => {
    for week, rotation in weeks {
      write_file("sheet.csv", List.filled_by(3, at => "Pupil{(rotation + at) % 3},1\n").join(""))
      for at in 0..3 {
        write_tiff("roll/{at}.tif", "2027:02:{10 + week} 09:0{at}:00")
        write_file("roll/{at}.cr3", "raw {at} of week {week}")
      }

      options = sim.one_of(["--copy", "--copy --named"])
      for run in [run_tool(options), run_tool(options)] {
        expect run.exit_code == 0 and warnings_in(run.stdout) == ""
      }
    }
  })
}

type Lots = Int where 4 <= it <= 12

test "the warnings are a plain model's, and change nothing else" (count: Lots) with scenarios {
  with_lesson("Ann,1\nBen,1\n", [], () => {
    pictures = leftovers.drawn_roll()
    files = leftovers.drawn_leftovers(pictures, count)
    for file in pictures + files { write_file(file.path(), file.bytes()) }
    options = sim.one_of(["", "--named", "--file-times"])
      + pictures
        .map(picture => sim.one_of(["", " -i '{picture.name}=Ben'", " -i '{picture.name}=-'"]))
        .join("")

    preview = run_tool(options).stdout
    wanted = leftovers.warnings(pictures, files, ledger.reported_folders(preview)).join("\n")
    expect warnings_in(preview) == wanted

    // The plan is the same if each listed file is plainly another lesson's picture.
    paths = ledger.edited_paths(preview) + ledger.renamed_paths(preview)
    listed = files.filter(file => paths.has("{file.folder}/{file.name}"))
    for file in listed { write_file(file.path(), photo(900)) }
    expect without_warnings(run_tool(options).stdout) == without_warnings(preview)

    for file in listed { write_file(file.path(), file.bytes()) }
    before = all_files()
    report = run_tool("{options} --copy").stdout
    expect warnings_in(report) == wanted
    ledger.expect_changes_reported(preview, report, before, all_files())
    for file in listed { expect read_file_bytes(file.path()) == file.bytes() }
  })
}
