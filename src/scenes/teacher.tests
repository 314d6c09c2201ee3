// A simulated teacher, who changes the roll, the sheet, the answers and the folders between runs.
// ledger.tests judges each run.
import sim
import server/scenarios { remove_file, write_file }
import ../align { Turn }
import ../ledger
import ../main { all_files, run_tool, with_lesson }
import ../model
import ../samples { photo }
import ../sorting { Picture }

// Few names are used, and they clash in every way: by case, and with a numbered or named copy's.
const picture_names: List<Text> = ["1.jpg", "1~2.jpg", "2.jpg", "1.JPG", "Ann - 1.jpg"]
const pupil_names: List<Text> = ["Ann", "ann", "Anne", "Ben"]
const folder_names: List<Text> = ["Ann", "ann", "Anne", "Ben", "unsorted", "Exhibition"]

// What the teacher does between two runs. Which picture, pupil or folder is drawn as it's done.
type Deed =
  | shoot
  | scan
  | delete
  | rewrite_sheet
  | answer
  | forget
  | copy_by_hand
  | crop
  | clash
  | clash_named
  | jot
  | switch_naming

type Deeds = List<Deed> where it.size <= 4
type Term = List<Deeds> where 2 <= it.size <= 5

type Teacher {
  is_named: Bool,
  seconds: Int = 0,
  pupils: List<Text> = [],
  answers: Map<Text, Text> = Map(),
  filled: Set<Text> = Set(),  // the folders that a run has filed a picture in
}

// Every picture is different, and about a third join the burst before them.
fn Teacher.next_photo(edit self) -> List<u8> {
  @seconds += sim.one_of([1, 20, 20])
  photo(@seconds)
}

// Where the teacher may put a file: under the picture's name, or as a named copy of this folder's
// or another portfolio's.
fn Teacher.path_for(self, picture: Str) -> Text {
  folder = sim.one_of(folder_names)
  owner = sim.one_of([copy folder] + @filled.keys())
  prefix = if owner == "unsorted" or Sim.below(2) == 0 { "" } else { "{owner} - " }
  "out/{folder}/{prefix}{picture}"
}

fn Teacher.carry_out(edit self, deed: Deed) {
  pictures = ledger.pictures_in_roll(all_files())
  picture = sim.one_of(pictures.keys())
  path = @path_for(picture)
  match deed {
    :shoot => write_file("roll/{sim.one_of(picture_names)}", @next_photo())
    :scan => write_file("roll/{sim.one_of(picture_names)}", concat(["scan", @next_photo()]))
    :delete => if pictures.size > 1 {
      remove_file("roll/{picture}")
      _ = @answers.swap_remove(picture)
    }
    :rewrite_sheet => {
      @pupils = List.filled_by(1 + Sim.below(3), _ => sim.one_of(pupil_names))
      @answers.retain((_, pupil) => pupil == "-" or @pupils.has(pupil))
      write_file("sheet.csv", @pupils.map(name => "{name},{1 + Sim.below(2)}\n").join(""))
    }
    :answer => @answers[picture] = sim.one_of(@pupils + ["-"])
    :forget => @answers.clear()
    :copy_by_hand => write_file(path, pictures[picture])
    :crop => write_file(path, concat([pictures[picture], "cropped"]))
    :clash => write_file(path, @next_photo())
    :clash_named => for pupil in copy @pupils {
      write_file("out/{pupil}/{pupil} - {picture}", @next_photo())
    }
    :jot => write_file("out/{sim.one_of(["ANN", "ben", "Unsorted"])}", "the teacher's notes")
    :switch_naming => @is_named = not @is_named
  }
}

fn Teacher.is_portfolio(self, folder: Str) -> Bool {
  @filled.has(folder) or (@pupils + ["unsorted"]).any(name => name.equals_no_case_ascii(folder))
}

fn Teacher.options(self) -> Text {
  answers = @answers.map((picture, pupil) => "-i '{picture}={pupil}'").join(" ")
  if @is_named { "{answers} --named" } else { answers }
}

// Returns the pictures on each side of the model's suspect pauses, going by the report's times.
fn Teacher.suspects_in(self, report: Str) -> List<(Text, Text)> {
  var pictures = List<Picture>()
  for row in ledger.table_rows(report) {
    (_, some(clock)) = row.taken.cut(' ') else continue
    seconds = clock.split(':').map(part => part.to_int() else panic("a time has numbers"))
    taken = Moment.from_seconds(3600 * seconds[0] + 60 * seconds[1] + seconds[2])
    var picture = Picture { name: row.picture, taken }
    if @answers.get(picture.name) is some(answer) {
      pupil = @pupils.find_where(name => name.equals_no_case_ascii(answer))
      picture.identity = if pupil is some(at) { :pupil(at) } else { :nobody }
    }

    pictures.push(picture)
  }

  pictures.sort_by(picture => picture.name)
  limit = model.short_limit(@pupils.map(_ => Turn { pupil: 0, pieces: 1 }), pictures, 3s)
  model.suspects_in(pictures, 3s, limit)
    .map(((earlier, later)) => (pictures[earlier].name, pictures[later].name))
}

// Leaves out the lines on numbered copies, which are all that --named may change in a report.
fn without_numbering(report: Str) -> Text {
  report.lines().filter(line => not line.contains(" has another ")).join("\n")
}

// Previews and copies, and then copies again, with and without --named.
fn Teacher.file_pictures(edit self) {
  options = @options()
  before = all_files()
  preview = run_tool(options)
  switched = Teacher { ..self, is_named: not @is_named }.options()
  expect without_numbering(run_tool(switched).stdout) == without_numbering(preview.stdout)
  expect all_files() == before

  run = run_tool("{options} --copy")
  after = all_files()
  if run.exit_code != 0 {
    expect run.exit_code == 1 and run.stderr.contains("goes against the sheet's order")
    expect preview == run and after == before
    @answers.clear()
    return
  }

  folders = ledger.reported_folders(run.stdout)
  expect ledger.reported_folders(preview.stdout) == folders
  for picture, pupil in @answers {
    expect folders[picture] == if pupil == "-" { "nobody" } else { pupil.lower_ascii() }
  }

  for path, bytes in before { expect (after.get(path) else bytes) == bytes }
  ledger.expect_nothing_lost(before, after, folder => @is_portfolio(folder))
  ledger.expect_filed_as_reported(run.stdout, after, folder => @is_portfolio(folder))
  ledger.expect_changes_reported(preview.stdout, run.stdout, before, after)
  for told in [preview, run] {
    ledger.expect_new_names(told.stdout, before, after, @is_named)
  }

  ledger.expect_right_question(run.stdout, @suspects_in(run.stdout))

  pictures = ledger.pictures_in_roll(after)
  warned = ledger.edited_paths(run.stdout)
  for file in ledger.filed_in(after).filter(file => @is_portfolio(file.folder)) {
    if pictures.values().has(file.bytes) { @filled.add(file.folder) }
    for picture, original in pictures {
      if file.bytes == concat([original, "cropped"])
          and folders[picture] != file.folder.lower_ascii() {
        expect warned.has("{file.folder}/{file.name}")
      }
    }
  }

  for again in [options, switched] {
    expect run_tool("{again} --copy").stdout.contains("The portfolios are up to date.")
  }

  expect all_files() == after
}

test "through a term of changes, the folders match the report and nothing is lost" (term: Term)
    with scenarios {
  with_lesson("", [0], () => {
    var teacher = Teacher { is_named: Sim.below(2) == 0 }
    for deed in [Deed.rewrite_sheet, :shoot, :shoot, :clash] { teacher.carry_out(deed) }
    for deeds in term {
      for deed in deeds { teacher.carry_out(deed) }
      teacher.file_pictures()
    }
  })
}

test "a drawn correction that's cut short loses nothing, and shares no picture" (deeds: Deeds)
    with scenarios {
  with_lesson("", [0], () => {
    var teacher = Teacher { is_named: Sim.below(2) == 0 }
    for deed in [Deed.rewrite_sheet, :shoot, :clash] { teacher.carry_out(deed) }
    teacher.file_pictures()
    for deed in [Deed.rewrite_sheet, :answer] + deeds { teacher.carry_out(deed) }

    if run_tool(teacher.options()).stderr.contains("goes against") { teacher.answers.clear() }

    before = all_files()
    simulate(() => { _ = run_tool("{teacher.options()} --copy") })
    midway = ledger.without_drafts(all_files())
    ledger.expect_nothing_lost(before, midway, folder => teacher.is_portfolio(folder))
    ledger.expect_no_new_sharing(before, midway, folder => teacher.is_portfolio(folder))

    // A late power cut may still undo some of that, so this run is compared with the start.
    rerun = run_tool("{teacher.options()} --copy")
    after = all_files()
    expect rerun.exit_code == 0 and after == ledger.without_drafts(after)
    ledger.expect_nothing_lost(before, after, folder => teacher.is_portfolio(folder))
    ledger.expect_filed_as_reported(rerun.stdout, after, folder => teacher.is_portfolio(folder))
  })
}
