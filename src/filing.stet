// Copies pictures into the portfolios, which are folders directly in the output folder.
//
// No record of earlier runs is kept. A file counts as a copy of a picture if it has that picture's
// bytes and a name that its copy could have, so a run that was cut short is finished by the next.
import file_changes
import file_details
import io
import unicode
import ./copy_names { Naming }
import ./roll { Times, is_picture }
import ./sheet { unsorted }

// An empty file that marks a folder as a portfolio. It's how copies are found again after a
// misspelled name has been corrected on the sheet.
const marker = ".portfolio"

// The folder that a picture of the roll belongs in, if any. It's a pupil's name or `unsorted`.
pub data Destination { picture: Text, folder: Text? }

// A file in one of the output folder's folders.
pub data PortfolioFile { folder: Text, name: Text }

// A file that was found to have a picture's bytes.
pub data OldCopy { picture: Text, file: PortfolioFile }

// A copy that's to be made. It's numbered if another file has the name that's wanted for it.
pub data NewCopy { picture: Text, file: PortfolioFile, wanted_name: Text }

pub data Changes {
  removals: List<OldCopy> = [],
  additions: List<NewCopy> = [],
  // The rest are files whose pictures belong elsewhere. They're only reported.
  edited: List<PortfolioFile> = [],  // those that may be edited copies
  // exact copies, with a prefix that the teacher may have chosen
  renamed: List<PortfolioFile> = [],
}

pub data Filing {
  roll: Path,
  out: Path,
  pupils: List<Text>,
  destinations: List<Destination>,
  is_named: Bool,  // whether new copies get their portfolio's name
}

// Whether the copy can leave its folder and still say whose it is, if it's anyone's.
spec fn says_whose(file: PortfolioFile) -> Bool {
  unicode.name_key(file.folder) == "unsorted" or file.name.starts_with(file.folder + " - ")
}

// Whether the copy is in its picture's folder, in whatever case that's spelled.
spec fn is_where_bound(added: NewCopy, destinations: [Destination]) -> Bool {
  any bound in destinations {
    bound.picture == added.picture
      and bound.folder is some(folder)
      and unicode.name_key(folder) == unicode.name_key(added.file.folder)
  }
}

// Works out the changes without making them.
pub fn Filing.preview(self) -> Changes {
  claim never uses files except [files.read]
  claim if succeeds and @is_named {
    every added in result.additions { says_whose(added.file) }
  }

  claim if succeeds {
    every added in result.additions { is_where_bound(added, @destinations) }
  }

  present = if io.exists(@out) { io.Folder.open_to_read(@out).list() } else { [] }
  folders =
    Map.of(@destinations, each => (each.picture, each.folder.map(name => spelled(name, present))))
  portfolios = @portfolios(present)
  naming = Naming(folders.keys(), portfolios.keys())
  var changes = Changes {}, roll_times = Times(@roll, folders.keys())
  for portfolio in portfolios {
    entries = if has_name(present, portfolio) {
      io.Folder.open_to_read(@out).list(portfolio)
    } else {
      []
    }

    var filed = Set<Text>()
    var times = Times("{@out}/{portfolio}", entries.filter(is_picture).map(entry => entry.name))
    for entry in entries {
      if entry.stat.kind is not :file { continue }

      // If a named copy was put back in the roll, one file is a copy of both those pictures.
      file = PortfolioFile { folder: portfolio, name: entry.name }
      guesses = naming.guesses(file.name)
      exact = guesses.filter_map(each => each.first_where(picture => @is_exact_copy(file, picture)))
      kept = exact.filter(picture => folders[picture] == portfolio)
      if not kept.is_empty() {
        filed.extend(kept)
      } else if exact.first() is some(picture) {
        changes.removals.push(OldCopy { picture, file })
      } else {
        misplaced = guesses.join([]).filter(picture => folders[picture] != portfolio)
        if misplaced.any(
          picture => may_be_edited_copy(file, picture, edit times, edit roll_times)
        ) {
          changes.edited.push(file)
        }

        if @is_misplaced_copy(file, naming.guesses_if_renamed(file.name), folders) {
          changes.renamed.push(file)
        }
      }
    }

    // Many disks ignore the case of a name.
    var taken = Set.of(entries.map(entry => unicode.name_key(entry.name)))
    for picture, folder in folders {
      invariant if @is_named {
        every added in changes.additions { says_whose(added.file) }
      }

      invariant every added in changes.additions { is_where_bound(added, @destinations) }

      if folder != portfolio or filed.has(picture) { continue }
      name = naming.new_name(picture, portfolio, @is_named, taken)
      taken.add(unicode.name_key(name.given))
      file = PortfolioFile { folder: portfolio, name: name.given }
      changes.additions.push(NewCopy { picture, file, wanted_name: name.wanted })
    }
  }

  changes
}

// Makes the changes that a preview shows, and returns them.
pub fn Filing.apply(self) -> Changes {
  // A file is only removed if the roll has just been seen to hold the same bytes.
  claim before Filing.remove_copy(_, removed) {
    last Filing.is_exact_copy(_, removed.file, removed.picture) returned true
  }

  // Removals come first, so that a picture is never in two portfolios, even for a moment.
  claim before Filing.remove_copy(_, _) { Filing.add_copy never called }
  claim before Filing.add_copy(_, _) {
    last Filing.preview(_) returned planned
      and every removed in planned.removals { Filing.remove_copy(_, removed) returned _ }
  }

  // Each change that it reports was made.
  claim if succeeds {
    (every removed in result.removals { Filing.remove_copy(_, removed) returned _ })
      and every added in result.additions { Filing.add_copy(_, added) returned _ }
  }

  // A new copy goes to its picture's folder, named or not. A named one starts with that name.
  claim before Filing.add_copy(_, added) {
    is_where_bound(added, @destinations) and if @is_named { says_whose(added.file) }
  }

  // Nothing else here can replace or remove a file, but for the hidden drafts of a killed run.
  claim never uses files except [
    files.read,
    io.Folder.open_or_create,
    io.Folder.lock,
    io.Folder.sync,
    file_changes.remove_temps,
    make_portfolio,
    Filing.remove_copy,
    Filing.add_copy,
  ]

  out = io.Folder.open_or_create(@out)
  _lock = out.lock()
  changes = @preview()

  // A run that was cut short may have left a hidden draft of a copy, and changes that a power cut
  // would still undo.
  present = out.list()
  for folder in @portfolios(present) {
    if not has_name(present, folder) { continue }
    _ = file_changes.remove_temps("{@out}/{folder}")
    out.sync(folder)
  }

  for removal in changes.removals {
    if not @is_exact_copy(removal.file, removal.picture) {
      fail io.error(@file_path(removal.file), :changed)
    }

    @remove_copy(removal)
  }

  // A folder that already has its pictures needs the marker too.
  for folder in Set.of(@destinations.filter_map(each => each.folder)) {
    make_portfolio(out, spelled(folder, present))
  }

  for addition in changes.additions { @add_copy(addition) }

  changes
}

fn Filing.remove_copy(self, removal: OldCopy) {
  claim never uses files except [io.remove]
  claim io.remove.calls.size == 1 and if succeeds { io.remove returned _ }

  io.remove(@file_path(removal.file))
}

fn Filing.add_copy(self, addition: NewCopy) {
  claim never uses files except [file_details.copy_new]
  claim if succeeds { file_details.copy_new returned _ }

  file_details.copy_new(@picture_path(addition.picture), @file_path(addition.file))
}

fn make_portfolio(out: io.Folder, name: Str) {
  claim never uses files except [files.read, io.Folder.make_folders, io.Folder.save_new]

  out.make_folders(name)
  if not out.exists("{name}/{marker}") { out.save_new("{name}/{marker}", "") }
}

// The folders to look after. Any others in `out` are the teacher's own business.
fn Filing.portfolios(self, present: [io.Entry]) -> Set<Text> {
  var names = Set.of((@pupils + [unsorted]).map(name => spelled(name, present)))

  // Some disks can hold both "Ann" and "ann", and an old copy may be in either.
  keys = Set.of(names.map(name => unicode.name_key(name)))
  for name in folders_among(present) {
    out = io.Folder.open_to_read(@out)
    if keys.has(unicode.name_key(name)) or is_marked(out, name) { names.add(name) }
  }

  names
}

fn is_marked(out: io.Folder, name: Str) -> Bool {
  // A disk may have folders that only its system can read, such as lost+found.
  out.exists("{name}/{marker}") catch io.Error { reason: :denied, .. } { false }
}

fn Filing.picture_path(self, picture: Str) -> Path { "{@roll}/{picture}" }

fn Filing.file_path(self, file: PortfolioFile) -> Path { "{@out}/{file.folder}/{file.name}" }

// A pupil who writes "ann" this week still gets last week's folder, "Ann".
fn spelled(name: Str, present: [io.Entry]) -> Text {
  claim unicode.name_key(result) == unicode.name_key(name)

  if has_name(present, name) { return name }
  key = unicode.name_key(name)
  folders_among(present).first_where(each => unicode.name_key(each) == key) else name
}

fn has_name(entries: [io.Entry], name: Str) -> Bool { entries.any(entry => entry.name == name) }

fn folders_among(entries: [io.Entry]) -> List<Text> {
  entries.filter(entry => entry.stat.kind is :folder).map(entry => entry.name)
}

fn Filing.is_exact_copy(self, file: PortfolioFile, picture: Str) -> Bool {
  original = io.open(@picture_path(picture))
  other = io.open(@file_path(file))
  original.size() == other.size() and original.read_all() == other.read_all()
}

// Whether the file is an exact copy of one of the `guesses`, and of none that belongs there.
fn Filing.is_misplaced_copy(
  self,
  file: PortfolioFile,
  guesses: [Text],
  folders: Map<Text, Text?>,
) -> Bool {
  // This is only for a warning, so a file that can't be read mustn't stop the filing.
  claim succeeds

  if guesses.all(picture => folders[picture] == file.folder) { return false }
  exact = guesses.filter(picture => @is_exact_copy(file, picture) catch _ { false })
  not exact.is_empty() and not exact.any(picture => folders[picture] == file.folder)
}

// An edit to either file may drop its capture time, or the fraction of a second. So it takes two
// times in different seconds to show that a file is another lesson's.
fn may_be_edited_copy(
  file: PortfolioFile,
  picture: Str,
  edit folder_times: Times,
  edit roll_times: Times,
) -> Bool {
  // This is only for a warning, so a namesake that can't be read mustn't stop the filing.
  claim succeeds

  taken = (folder_times.of(file.name) catch _ { none }) else return true
  original = (roll_times.of(picture) catch _ { none }) else return true
  taken.seconds() == original.seconds()
}
