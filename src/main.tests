// These tests run the real main on a simulated machine. Their shared helpers come first.
import file_details
import sim
import server/scenarios {
  CommandResult, check_concurrent, main_host, read_file_bytes, remove_file, run_command, write_file,
}
import ./align { Turn }
import ./ledger { Files }
import ./leftovers
import ./model
import ./samples { Format, photo }

// The pictures are roll/1.jpg or roll/1.tif and so on, taken at these `times` in seconds.
pub fn with_lesson(sheet_text: Str, times: [Int], format: Format = :jpeg, scene: fn()) {
  scenarios.run(main, autostart: false, files: [("sheet.csv", sheet_text)], () => {
    for at, seconds in times {
      write_file("roll/{at + 1}.{format.extension}", photo(seconds, format: format))
    }

    scene()
  })
}

// One of the five bursts is a retake, which puts 3.jpg, 4.jpg and 5.jpg in doubt.
pub fn with_retake(scene: fn()) {
  with_lesson("Ann,2\nBen,1\nCara,1\n", [0, 20, 40, 42, 60, 80], scene)
}

// 2.tif is a slow retake of Ann's piece, and Cara or Dev missed a turn.
pub fn with_slow_retake(scene: fn()) {
  with_lesson("Ann,1\nBen,1\nCara,1\nDev,1\n", [0, 6, 36, 66], format: :tiff, scene)
}

pub fn write_tiff(path: Str, taken: Str) {
  write_file(path, samples.flat_tiff([samples.taken(taken)]))
}

pub fn run_tool(options: Str = "") -> CommandResult { run_command("roll sheet.csv out {options}") }

pub fn refusal(exit_code: Int, message: Str) -> CommandResult {
  CommandResult { exit_code, stderr: "portfolios: {message}\n" }
}

// The whole report of a run that leaves nothing in doubt. `alignment` is its table and summary.
pub fn settled_report(alignment: Str, changes: Str) -> CommandResult {
  advice = "Nothing is in doubt. Still, a retake can hide a missed piece, so glance over the list."
  CommandResult { stdout: "{alignment}\n\n{changes}\n\n{advice}\n" }
}

// Lists the files below a folder, apart from hidden ones.
pub fn files_in(folder: Str) -> Text {
  var paths = List<Text>()
  main_host().edit_disk(disk => { paths = disk.files.keys() })
  below = paths.filter_map(path => path.strip_prefix("{folder}/").map(rest => "{rest}"))
  below.filter(path => not path.starts_with(".") and not path.contains("/.")).sorted().join(" ")
}

pub fn all_files() -> Files {
  var files = Files()
  main_host().edit_disk(disk => { files = disk.files })

  // The fake disk holds a removed file for a while, under a key that no path can have.
  files.retain((path, _) => not path.starts_with("\0"))
  files
}

// A pause in steps of 2s, so that shots often tie or share a burst.
pub type TwoSecondSteps = Int where 0 <= it <= 3

test "an edited copy in the wrong portfolio is pointed out on every run" with scenarios {
  with_lesson("Ann,1\nBen,1\n", [0], () => {
    write_file("out/Ann/1.jpg", each(photo(0, "cropped"), copy "no Exif data".bytes))
    write_file("out/Ann/1~2.jpg", photo(1))  // Another lesson's picture isn't mentioned.
    warning = "\nLeft in Ann, but may be edited copies that don't belong there: 1.jpg\n"
    for option in ["", "--copy", "--copy"] {
      expect run_tool("-i 1.jpg=Ben {option}").stdout.contains(warning)
    }

    expect not run_tool("-i 1.jpg=Ann").stdout.contains("edited")
  })
}

test "an edited copy with a pupil's name in front is pointed out" with scenarios {
  with_lesson("Ann,1\nBen,1\n", [0], () => {
    write_file("out/Ann/Ann - 1.jpg", photo(0, "cropped"))
    expect run_tool("-i 1.jpg=Ben --copy").stdout.contains("don't belong there: Ann - 1.jpg\n")
    expect files_in("out") == "Ann/Ann - 1.jpg Ben/1.jpg"
  })
}

// How Ann's and Ben's sheet lines up when 1.tif, at 0s, is identified as Ben's, and 2.tif is at
// 30s.
const both_for_ben = """
  Burst  Taken                Picture  Goes to
      1  2027-01-06 09:00:00  1.tif    Ben (identified)
      2  2027-01-06 09:00:30  2.tif    Ben

  The sheet has 2 pieces and the roll has 2 bursts, which fit best with 1 retake and 1 missed piece.
  Pictures for portfolios: 2. Unsorted: 0.
  No pictures for: Ann
  """

test "an old copy is pointed out after an edit in the roll drops the time" with scenarios {
  with_lesson("Ann,1\nBen,1\n", [0, 30], format: :tiff, () => {
    expect run_tool("--copy").exit_code == 0
    write_file("roll/1.tif", "edited, with no time")
    alignment = """
      Burst  Taken                Picture  Goes to
          1  2027-01-06 09:00:30  2.tif    Ben (identified)
          -  unknown              1.tif    Ben (identified)

      The sheet has 2 pieces and the roll has 1 burst, which fit best with 0 retakes and 1 missed piece.
      Pictures for portfolios: 2. Unsorted: 0.
      No pictures for: Ann
      """

    expect run_tool("--copy -i 1.tif=Ben -i 2.tif=Ben") == settled_report(
      alignment,
      "Left in Ann, but may be edited copies that don't belong there: 1.tif\nCopied 1 picture.",
    )

    expect files_in("out") == "Ann/1.tif Ben/1.tif Ben/2.tif"
  })
}

test "an old copy is pointed out after an edit drops the fraction of a second" with scenarios {
  with_lesson("Ann,1\nBen,1\n", [], format: :tiff, () => {
    (whole, edited) = each(("roll", "out/Ann"), ("out/Ann", "roll"))
    fraction = samples.fraction("75")
    write_file("{whole}/1.tif", samples.tiff([samples.taken("2027:01:06 09:00:00"), fraction]))
    write_tiff("{edited}/1.tif", "2027:01:06 09:00:00")

    // These two are less than a second apart, but not in the same one.
    write_file("roll/2.tif", samples.tiff([samples.taken("2027:01:06 09:00:30"), fraction]))
    write_tiff("out/Ann/2.tif", "2027:01:06 09:00:31")
    expect run_tool("-i 1.tif=Ben") == settled_report(
      both_for_ben,
      "Left in Ann, but may be edited copies that don't belong there: 1.tif\n"
        + "This is a preview. Add --copy to copy 2 pictures.",
    )
  })
}

// Ann has last week's 1.tif and 1.cr3, and the camera has used those names again, for Ben.
fn with_last_weeks_raw(scene: fn()) {
  with_lesson("Ben,1\nAnn,1\n", [], () => {
    write_tiff("roll/1.tif", "2027:01:13 09:00:00")
    write_file("roll/1.cr3", "Ben's raw file, this week")
    write_tiff("roll/2.tif", "2027:01:13 09:00:30")
    write_file("roll/2.cr3", "Ann's raw file, this week")
    write_tiff("out/Ann/1.tif", "2027:01:06 09:00:00")
    write_file("out/Ann/1.cr3", "Ann's raw file, last week")
    scene()
  })
}

test "last week's raw file isn't called an edited copy, unless it has no namesake" with scenarios {
  with_last_weeks_raw(() => {
    write_file("out/Ben/2.cr3", "a raw file with no namesake")
    expect run_tool() == CommandResult {
      stdout: """
        Burst  Taken                Picture  Goes to
            1  2027-01-13 09:00:00  1.cr3    Ben
               2027-01-13 09:00:00  1.tif    Ben
            2  2027-01-13 09:00:30  2.cr3    Ann
               2027-01-13 09:00:30  2.tif    Ann

        The sheet has 2 pieces and the roll has 2 bursts, which fit best with 0 retakes and 0 missed pieces.
        Pictures for portfolios: 4. Unsorted: 0.

        Left in Ben, but may be edited copies that don't belong there: 2.cr3
        This is a preview. Add --copy to copy 4 pictures.

        Nothing is in doubt. Still, a retake can hide a missed piece, so glance over the list.

        """,
    }

    expect warnings_in(run_tool("--file-times -i 1.cr3=Ben -i 2.tif=Ann -i 2.cr3=-").stdout)
      == "Left in Ben, but may be edited copies that don't belong there: 2.cr3"
  })
}

test "a named copy is pointed out, and left alone, after its folder is renamed" with scenarios {
  with_lesson("Ann,1\nBen,1\n", [0, 30], format: :tiff, () => {
    write_file("out/Ann/.portfolio", "")
    for path in ["Ann/Anne - 1.tif", "Ann/Sunset - 1~2.tif", "unsorted/1.tif"] {
      write_tiff("out/{path}", "2027:01:06 09:00:00")
    }

    for name in ["Ben - 2.tif", "Boat - 2.tif"] {
      write_tiff("out/Ben/{name}", "2027:01:06 09:00:30")
    }

    write_tiff("out/Ann/Anne - 2.tif", "2026:12:30 09:00:30")
    write_file("out/unsorted/2.tif", "edited, with no time")
    expect run_tool("--named --copy -i 1.tif=Ben") == settled_report(both_for_ben, """
      Left in unsorted, but may be edited copies that don't belong there: 2.tif
      Left in Ann, but these renamed copies don't belong there: Anne - 1.tif, Sunset - 1~2.tif
      Old copies removed from unsorted: 1.tif
      Copied 1 picture.
      """)

    expect files_in("out")
      == "Ann/Anne - 1.tif Ann/Anne - 2.tif Ann/Sunset - 1~2.tif "
        + "Ben/Ben - 1.tif Ben/Ben - 2.tif Ben/Boat - 2.tif unsorted/2.tif"
  })
}

test "a renamed copy of two pictures is only listed if neither belongs there" with scenarios {
  with_lesson("Ann,1\nBen,1\n", [0], () => {
    for path in ["roll/1~2.jpg", "out/Ann/Sunset - 1~2.jpg"] { write_file(path, photo(0)) }
    expect warnings_in(run_tool("-i 1.jpg=Ann -i 1~2.jpg=Ben").stdout) == ""
    expect warnings_in(run_tool("-i 1.jpg=- -i 1~2.jpg=Ben").stdout)
      == "Left in Ann, but these renamed copies don't belong there: Sunset - 1~2.jpg"
  })
}

fn make_unreadable(path: Path) {
  main_host().edit_disk(disk => {
    with Fs, Disk, FileInfo, FileControl = edit disk {
      file_details.chmod(path, 0) catch e { panic("{e}") }
    }
  })
}

test "a renamed file that can't be read doesn't stop the filing" with scenarios {
  with_lesson("Ann,1\nBen,1\n", [0, 30], format: :tiff, () => {
    write_tiff("out/Ann/Sunset - 1.tif", "2027:01:06 09:00:00")
    make_unreadable("out/Ann/Sunset - 1.tif")
    expect run_tool("-i 1.tif=Ben --copy") == settled_report(both_for_ben, "Copied 2 pictures.")
  })
}

// How many places a week's sheet is rotated by, so that a reused name goes to another pupil.
type Rotation = Int where 0 <= it <= 3
type Weeks = List<Rotation> where 2 <= it.size <= 5

// It goes by what the teacher did, with no word of the rule.
test "with no edits, nothing is said not to belong, however names are reused" (weeks: Weeks)
    with scenarios {
  with_lesson("", [], () => {
    for week, rotation in weeks {
      write_file("sheet.csv", List.filled_by(3, at => "Pupil{(rotation + at) % 3},1\n").join(""))
      for at in 0..3 {
        write_tiff("roll/{at}.tif", "2027:02:{10 + week} 09:0{at}:00")
        write_file("roll/{at}.cr3", "raw {at} of week {week}")
      }

      options = sim.one_of(["--copy", "--copy --named"])
      for run in [run_tool(options), run_tool(options)] {
        expect run.exit_code == 0 and warnings_in(run.stdout) == ""
      }
    }
  })
}

test "a namesake that can't be read excuses nothing, and doesn't stop the filing" with scenarios {
  with_last_weeks_raw(() => {
    write_tiff("out/Ann/1.dng", "2027:01:06 09:00:00")
    make_unreadable("out/Ann/1.dng")
    report = run_tool("--copy").stdout
    expect report.contains("that don't belong there: 1.cr3\nCopied 4 pictures.\n")
  })
}

test "a namesake counts even if the same run removes it" with scenarios {
  with_last_weeks_raw(() => {
    write_tiff("out/Ann/1.dng", "2027:01:13 09:00:00")
    write_tiff("roll/1.dng", "2027:01:13 09:00:00")

    // While Ann's 1.dng and 1.tif disagree, her 1.cr3 has no time.
    report = run_tool("--copy").stdout
    expect report.contains("belong there: 1.cr3\nOld copies removed from Ann: 1.dng\n")
    expect warnings_in(run_tool("--copy").stdout) == ""
  })
}

fn warnings_in(report: Str) -> Text {
  report.lines().filter(line => line.starts_with("Left in ")).join("\n")
}

fn without_warnings(report: Str) -> Text {
  report.lines().filter(line => not line.starts_with("Left in ")).join("\n")
}

type Lots = Int where 4 <= it <= 12

test "the warnings are a plain model's, and change nothing else" (count: Lots) with scenarios {
  with_lesson("Ann,1\nBen,1\n", [], () => {
    pictures = leftovers.drawn_roll()
    files = leftovers.drawn_leftovers(pictures, count)
    for file in pictures + files { write_file(file.path(), file.bytes()) }
    options = sim.one_of(["", "--named", "--file-times"])
      + pictures
        .map(picture => sim.one_of(["", " -i '{picture.name}=Ben'", " -i '{picture.name}=-'"]))
        .join("")

    preview = run_tool(options).stdout
    wanted = leftovers.warnings(pictures, files, ledger.reported_folders(preview)).join("\n")
    expect warnings_in(preview) == wanted

    // The plan is the same if each listed file is plainly another lesson's picture.
    paths = ledger.edited_paths(preview) + ledger.renamed_paths(preview)
    listed = files.filter(file => paths.has("{file.folder}/{file.name}"))
    for file in listed { write_file(file.path(), photo(900)) }
    expect without_warnings(run_tool(options).stdout) == without_warnings(preview)

    for file in listed { write_file(file.path(), file.bytes()) }
    before = all_files()
    report = run_tool("{options} --copy").stdout
    expect warnings_in(report) == wanted
    ledger.expect_changes_reported(preview, report, before, all_files())
    for file in listed { expect read_file_bytes(file.path()) == file.bytes() }
  })
}

// Ann has 1.jpg and 2.jpg from an earlier run, and this gives 2.jpg and 3.jpg to Ben.
const correction = "roll sheet.csv out -i 2.jpg=Ben --copy"

fn with_earlier_run(scene: fn()) {
  with_lesson("Ann,1\nBen,1\n", [0, 20], () => {
    expect run_tool("-i 2.jpg=Ann --copy").exit_code == 0
    write_file("roll/3.jpg", photo(40))
    scene()
  })
}

test "two runs at once act as if one ran after the other" with scenarios {
  other = "roll sheet.csv out --copy {each("", "--named")}"
  with_earlier_run(() => check_concurrent(correction, other))
}

test "whatever cuts a run short, no picture is shared, and the next run finishes" with scenarios {
  with_earlier_run(() => {
    simulate(() => { _ = run_command(correction) })
    expect read_file_bytes("out/Ann/2.jpg") is none or read_file_bytes("out/Ben/2.jpg") is none
    expect run_command(correction).exit_code == 0
    expect files_in("out") == "Ann/1.jpg Ben/2.jpg Ben/3.jpg"
    for at, path in ["out/Ann/1.jpg", "out/Ben/2.jpg", "out/Ben/3.jpg"] {
      expect read_file_bytes(path) == photo(20 * at)
      expect read_file_bytes("roll/{at + 1}.jpg") == photo(20 * at)
    }
  })
}

test "a killed run leaves no hidden copy behind once the picture goes elsewhere" with scenarios {
  with_lesson("Ann,1\nBen,1\n", [0], () => {
    simulate(() => { _ = run_tool("-i 1.jpg=Ann --copy") })
    expect run_tool("-i 1.jpg=Ben --copy").exit_code == 0
    expect ledger.paths_of(ledger.filed_in(all_files())) == ["Ben/1.jpg"]
  })
}

// Few names are used, and they clash in every way: by case, and with a numbered or named copy's.
const picture_names: List<Text> = ["1.jpg", "1~2.jpg", "2.jpg", "1.JPG", "Ann - 1.jpg"]
const pupil_names: List<Text> = ["Ann", "ann", "Anne", "Ben"]
const folder_names: List<Text> = ["Ann", "ann", "Anne", "Ben", "unsorted", "Exhibition"]

// What the teacher does between two runs. Which picture, pupil or folder is drawn as it's done.
type Deed =
  | shoot
  | scan
  | delete
  | rewrite_sheet
  | answer
  | forget
  | copy_by_hand
  | crop
  | clash
  | clash_named
  | jot
  | switch_naming

type Deeds = List<Deed> where it.size <= 4
type Term = List<Deeds> where 2 <= it.size <= 5

type Teacher {
  is_named: Bool,
  seconds: Int = 0,
  pupils: List<Text> = [],
  answers: Map<Text, Text> = Map(),
  filled: Set<Text> = Set(),  // the folders that a run has filed a picture in
}

// Every picture is different, and about a third join the burst before them.
fn Teacher.next_photo(edit self) -> List<u8> {
  @seconds += sim.one_of([1, 20, 20])
  photo(@seconds)
}

// Where the teacher may put a file: under the picture's name, or as a named copy of this folder's
// or another portfolio's.
fn Teacher.path_for(self, picture: Str) -> Text {
  folder = sim.one_of(folder_names)
  owner = sim.one_of([copy folder] + @filled.keys())
  prefix = if owner == "unsorted" or Sim.below(2) == 0 { "" } else { "{owner} - " }
  "out/{folder}/{prefix}{picture}"
}

fn Teacher.carry_out(edit self, deed: Deed) {
  pictures = ledger.pictures_in_roll(all_files())
  picture = sim.one_of(pictures.keys())
  path = @path_for(picture)
  match deed {
    :shoot => write_file("roll/{sim.one_of(picture_names)}", @next_photo())
    :scan => write_file("roll/{sim.one_of(picture_names)}", concat(["scan", @next_photo()]))
    :delete => if pictures.size > 1 {
      remove_file("roll/{picture}")
      _ = @answers.swap_remove(picture)
    }
    :rewrite_sheet => {
      @pupils = List.filled_by(1 + Sim.below(3), _ => sim.one_of(pupil_names))
      @answers.retain((_, pupil) => pupil == "-" or @pupils.has(pupil))
      write_file("sheet.csv", @pupils.map(name => "{name},{1 + Sim.below(2)}\n").join(""))
    }
    :answer => @answers[picture] = sim.one_of(@pupils + ["-"])
    :forget => @answers.clear()
    :copy_by_hand => write_file(path, pictures[picture])
    :crop => write_file(path, concat([pictures[picture], "cropped"]))
    :clash => write_file(path, @next_photo())
    :clash_named => for pupil in copy @pupils {
      write_file("out/{pupil}/{pupil} - {picture}", @next_photo())
    }
    :jot => write_file("out/{sim.one_of(["ANN", "ben", "Unsorted"])}", "the teacher's notes")
    :switch_naming => @is_named = not @is_named
  }
}

fn Teacher.is_portfolio(self, folder: Str) -> Bool {
  @filled.has(folder) or (@pupils + ["unsorted"]).any(name => name.equals_no_case_ascii(folder))
}

fn Teacher.options(self) -> Text {
  answers = @answers.map((picture, pupil) => "-i '{picture}={pupil}'").join(" ")
  if @is_named { "{answers} --named" } else { answers }
}

// Returns the pictures on each side of the model's suspect pauses, going by the report's times.
fn Teacher.suspects_in(self, report: Str) -> List<(Text, Text)> {
  var pictures = List<Picture>()
  for row in ledger.table_rows(report) {
    (_, some(clock)) = row.taken.cut(' ') else continue
    seconds = clock.split(':').map(part => part.to_int() else panic("a time has numbers"))
    taken = Moment.from_seconds(3600 * seconds[0] + 60 * seconds[1] + seconds[2])
    var picture = Picture { name: row.picture, taken }
    if @answers.get(picture.name) is some(answer) {
      pupil = @pupils.find_where(name => name.equals_no_case_ascii(answer))
      picture.identity = if pupil is some(at) { :pupil(at) } else { :nobody }
    }

    pictures.push(picture)
  }

  pictures.sort_by(picture => picture.name)
  limit = model.short_limit(@pupils.map(_ => Turn { pupil: 0, pieces: 1 }), pictures, 3s)
  model.suspects_in(pictures, 3s, limit)
    .map(((earlier, later)) => (pictures[earlier].name, pictures[later].name))
}

// Leaves out the lines on numbered copies, which are all that --named may change in a report.
fn without_numbering(report: Str) -> Text {
  report.lines().filter(line => not line.contains(" has another ")).join("\n")
}

// Previews and copies, and then copies again, with and without --named.
fn Teacher.file_pictures(edit self) {
  options = @options()
  before = all_files()
  preview = run_tool(options)
  switched = Teacher { ..self, is_named: not @is_named }.options()
  expect without_numbering(run_tool(switched).stdout) == without_numbering(preview.stdout)
  expect all_files() == before

  run = run_tool("{options} --copy")
  after = all_files()
  if run.exit_code != 0 {
    expect run.exit_code == 1 and run.stderr.contains("goes against the sheet's order")
    expect preview == run and after == before
    @answers.clear()
    return
  }

  folders = ledger.reported_folders(run.stdout)
  expect ledger.reported_folders(preview.stdout) == folders
  for picture, pupil in @answers {
    expect folders[picture] == if pupil == "-" { "nobody" } else { pupil.lower_ascii() }
  }

  for path, bytes in before { expect (after.get(path) else bytes) == bytes }
  ledger.expect_nothing_lost(before, after, folder => @is_portfolio(folder))
  ledger.expect_filed_as_reported(run.stdout, after, folder => @is_portfolio(folder))
  ledger.expect_changes_reported(preview.stdout, run.stdout, before, after)
  for told in [preview, run] {
    ledger.expect_new_names(told.stdout, before, after, @is_named)
  }

  ledger.expect_right_question(run.stdout, @suspects_in(run.stdout))

  pictures = ledger.pictures_in_roll(after)
  warned = ledger.edited_paths(run.stdout)
  for file in ledger.filed_in(after).filter(file => @is_portfolio(file.folder)) {
    if pictures.values().has(file.bytes) { @filled.add(file.folder) }
    for picture, original in pictures {
      if file.bytes == concat([original, "cropped"])
          and folders[picture] != file.folder.lower_ascii() {
        expect warned.has("{file.folder}/{file.name}")
      }
    }
  }

  for again in [options, switched] {
    expect run_tool("{again} --copy").stdout.contains("The portfolios are up to date.")
  }

  expect all_files() == after
}

test "through a term of changes, the folders match the report and nothing is lost" (term: Term)
    with scenarios {
  with_lesson("", [0], () => {
    var teacher = Teacher { is_named: Sim.below(2) == 0 }
    for deed in [Deed.rewrite_sheet, :shoot, :shoot, :clash] { teacher.carry_out(deed) }
    for deeds in term {
      for deed in deeds { teacher.carry_out(deed) }
      teacher.file_pictures()
    }
  })
}

test "a drawn correction that's cut short loses nothing, and shares no picture" (deeds: Deeds)
    with scenarios {
  with_lesson("", [0], () => {
    var teacher = Teacher { is_named: Sim.below(2) == 0 }
    for deed in [Deed.rewrite_sheet, :shoot, :clash] { teacher.carry_out(deed) }
    teacher.file_pictures()
    for deed in [Deed.rewrite_sheet, :answer] + deeds { teacher.carry_out(deed) }

    if run_tool(teacher.options()).stderr.contains("goes against") { teacher.answers.clear() }

    before = all_files()
    simulate(() => { _ = run_tool("{teacher.options()} --copy") })
    midway = ledger.without_drafts(all_files())
    ledger.expect_nothing_lost(before, midway, folder => teacher.is_portfolio(folder))
    ledger.expect_no_new_sharing(before, midway, folder => teacher.is_portfolio(folder))

    // A late power cut may still undo some of that, so this run is compared with the start.
    rerun = run_tool("{teacher.options()} --copy")
    after = all_files()
    expect rerun.exit_code == 0 and after == ledger.without_drafts(after)
    ledger.expect_nothing_lost(before, after, folder => teacher.is_portfolio(folder))
    ledger.expect_filed_as_reported(rerun.stdout, after, folder => teacher.is_portfolio(folder))
  })
}
