// Copies pictures into the portfolios, which are folders directly in the output folder.
//
// No record of earlier runs is kept. A file counts as a copy of a picture if it has that picture's
// bytes and a name that its copy could have, so a run that was cut short is finished by the next.
part warnings

import file_changes
import file_details
import io
import unicode
import ./copy_names { Naming }
import ./roll
import ./sheets { unsorted }
import ./sorting { Picture }

// An empty file that marks a folder as a portfolio. It's how copies are found again after a
// misspelled name has been corrected on the sheet.
const marker = ".portfolio"

// The folder that a picture of the roll belongs in, if any. It's a pupil's name or `unsorted`.
pub data Destination { picture: Text, folder: Text? }

// A file in one of the output folder's folders.
pub data PortfolioFile { folder: Text, name: Text }

// A file that was found to have a picture's bytes.
pub data OldCopy { picture: Text, file: PortfolioFile }

// A copy that's to be made. It's numbered if another file has the name that's wanted for it.
pub data NewCopy { picture: Text, file: PortfolioFile, wanted_name: Text }

pub data Changes {
  removals: List<OldCopy> = [],
  additions: List<NewCopy> = [],
  // The rest are files that are left alone and reported (see warnings.stet).
  edited: List<PortfolioFile> = [],
  renamed: List<PortfolioFile> = [],
}

pub data Filing {
  roll: Path,
  out: Path,
  pupils: List<Text>,
  destinations: List<Destination>,
  is_named: Bool,  // whether new copies get their portfolio's name
}

// A folder to look after, as it is before any change. It may be `unsorted`, or not exist yet.
data Portfolio {
  name: Text,  // spelled as on the disk
  entries: List<io.Entry>,
  due: Set<Text>,  // the pictures that belong in it
}

// What a portfolio's files turn out to be.
data Contents {
  filed: Set<Text> = Set(),    // the pictures that have a copy that stays
  strays: List<OldCopy> = [],  // copies that belong elsewhere, or nowhere
  unrecognized: List<Unrecognized> = [],
}

// A file that's no known copy. Its name would fit a copy of the `guesses`, but its bytes don't.
data Unrecognized { file: PortfolioFile, guesses: List<Text> }

// Whether the copy can leave its folder and still say whose it is, if it's anyone's.
spec fn says_whose(file: PortfolioFile) -> Bool {
  unicode.name_key(file.folder) == "unsorted" or file.name.starts_with(file.folder + " - ")
}

// Whether the copy is in its picture's folder.
spec fn is_where_bound(added: NewCopy, destinations: [Destination]) -> Bool {
  is_home_of(added.picture, added.file.folder, destinations)
}

// Whether the picture belongs in the folder, in whatever case that's spelled.
spec fn is_home_of(picture: Str, folder: Str, destinations: [Destination]) -> Bool {
  opaque
  any bound in destinations {
    bound.picture == picture
      and bound.folder is some(name)
      and unicode.name_key(name) == unicode.name_key(folder)
  }
}

// Works out the changes without making them.
pub fn Filing.preview(self) -> Changes {
  claim never uses files except [files.read]
  claim if succeeds and @is_named {
    every added in result.additions { says_whose(added.file) }
  }

  claim if succeeds {
    every added in result.additions { is_where_bound(added, @destinations) }
  }

  present = if io.exists(@out) { io.Folder.open_to_read(@out).list() } else { [] }
  homes = @homes(present)
  folders = @folders_to_look_after(present)
  naming = Naming(homes.keys(), folders.keys())
  var changes = Changes {}, roll_times = Times(@roll, homes.keys())
  for folder in folders {
    portfolio = @read_portfolio(folder, present, homes)
    prove every picture in portfolio.due { is_home_of(picture, portfolio.name, @destinations) }
    contents = @recognize(portfolio, naming)
    changes.removals.extend(contents.strays)
    changes.additions.append(@new_copies(portfolio, contents.filed, naming))
    changes.edited.append(@edited_copies(portfolio, contents.unrecognized, edit roll_times))
    changes.renamed.append(@renamed_copies(portfolio, contents.unrecognized, naming))
  }

  changes
}

// Returns the folder that each picture belongs in, if any, spelled as on the disk.
fn Filing.homes(self, present: [io.Entry]) -> Map<Text, Text?> {
  claim every picture, home in result {
    if home is some(folder) { is_home_of(picture, folder, @destinations) }
  }

  Map.of(@destinations, each => (each.picture, each.folder.map(name => spelled(name, present))))
}

fn Filing.read_portfolio(
  self,
  name: Str,
  present: [io.Entry],
  homes: Map<Text, Text?>,
) -> Portfolio {
  claim if succeeds {
    result.name == name
      and every picture in result.due { homes.get(picture) is some(home) and home == name }
  }

  entries = if has_name(present, name) { io.Folder.open_to_read(@out).list(name) } else { [] }
  var due = Set<Text>()
  for picture, home in homes {
    if home == name { due.add(picture) }
  }

  Portfolio { name, entries, due }
}

fn Filing.recognize(self, portfolio: Portfolio, naming: Naming) -> Contents {
  var contents = Contents {}
  for entry in portfolio.entries {
    if entry.stat.kind is not :file { continue }
    file = PortfolioFile { folder: portfolio.name, name: entry.name }
    guesses = naming.guesses(file.name)
    originals = @originals_among(guesses, file)
    if originals.is_empty() {
      contents.unrecognized.push(Unrecognized { file, guesses: guesses.join([]) })
    } else if portfolio.keeps_copy_of(originals) {
      contents.filed.extend(originals)
    } else {
      contents.strays.push(OldCopy { picture: originals[0], file })
    }
  }

  contents
}

// Returns the first picture in each list of `guesses` that has the file's bytes. There are two if a
// named copy was also put in the roll.
fn Filing.originals_among(self, guesses: [List<Text>], file: PortfolioFile) -> List<Text> {
  guesses.filter_map(pictures => pictures.first_where(picture => @is_exact_copy(file, picture)))
}

// A file stays if any picture that it's a copy of belongs there.
fn Portfolio.keeps_copy_of(self, originals: [Text]) -> Bool {
  originals.any(picture => @due.has(picture))
}

// Plans a copy of each picture that's due and isn't `filed` yet.
fn Filing.new_copies(
  self,
  portfolio: Portfolio,
  filed: Set<Text>,
  naming: Naming,
) -> List<NewCopy> {
  claim every added in result {
    portfolio.due.has(added.picture)
      and added.file.folder == portfolio.name
      and if @is_named { says_whose(added.file) }
  }

  // Many disks ignore the case of a name.
  var taken = Set.of(portfolio.entries.map(entry => unicode.name_key(entry.name)))
  var copies = List<NewCopy>()
  for picture in portfolio.due {
    if filed.has(picture) { continue }
    name = naming.new_name(picture, portfolio.name, @is_named, taken)
    taken.add(unicode.name_key(name.given))
    file = PortfolioFile { folder: portfolio.name, name: name.given }
    copies.push(NewCopy { picture, file, wanted_name: name.wanted })
  }

  copies
}

// Makes the changes that a preview shows, and returns them.
pub fn Filing.apply(self) -> Changes {
  // A file is only removed if the roll has just been seen to hold the same bytes.
  claim before Filing.remove_copy(_, removed) {
    last Filing.is_exact_copy(_, removed.file, removed.picture) returned true
  }

  // Removals come first, so that a picture is never in two portfolios, even for a moment.
  claim before Filing.remove_copy(_, _) { Filing.add_copy never called }
  claim before Filing.add_copy(_, _) {
    last Filing.preview(_) returned planned
      and every removed in planned.removals { Filing.remove_copy(_, removed) returned _ }
  }

  // Each change that it reports was made.
  claim if succeeds {
    (every removed in result.removals { Filing.remove_copy(_, removed) returned _ })
      and every added in result.additions { Filing.add_copy(_, added) returned _ }
  }

  // A new copy goes to its picture's folder, named or not. A named one starts with that name.
  claim before Filing.add_copy(_, added) {
    is_where_bound(added, @destinations) and if @is_named { says_whose(added.file) }
  }

  // Nothing else here can replace or remove a file, but for the hidden drafts of a killed run.
  claim never uses files except [
    files.read,
    io.Folder.open_or_create,
    io.Folder.lock,
    io.Folder.sync,
    file_changes.remove_temps,
    make_portfolio,
    Filing.remove_copy,
    Filing.add_copy,
  ]

  out = io.Folder.open_or_create(@out)
  _lock = out.lock()
  changes = @preview()

  // A run that was cut short may have left a hidden draft of a copy, and changes that a power cut
  // would still undo.
  present = out.list()
  for folder in @folders_to_look_after(present) {
    if not has_name(present, folder) { continue }
    _ = file_changes.remove_temps("{@out}/{folder}")
    out.sync(folder)
  }

  for removal in changes.removals {
    if not @is_exact_copy(removal.file, removal.picture) {
      fail io.error(@file_path(removal.file), :changed)
    }

    @remove_copy(removal)
  }

  // A folder that already has its pictures needs the marker too.
  for folder in Set.of(@destinations.filter_map(each => each.folder)) {
    make_portfolio(out, spelled(folder, present))
  }

  for addition in changes.additions { @add_copy(addition) }

  changes
}

fn Filing.remove_copy(self, removal: OldCopy) {
  claim never uses files except [io.remove]
  claim io.remove.calls.size == 1 and if succeeds { io.remove returned _ }

  io.remove(@file_path(removal.file))
}

fn Filing.add_copy(self, addition: NewCopy) {
  claim never uses files except [file_details.copy_new]
  claim if succeeds { file_details.copy_new returned _ }

  file_details.copy_new(@picture_path(addition.picture), @file_path(addition.file))
}

fn make_portfolio(out: io.Folder, name: Str) {
  claim never uses files except [files.read, io.Folder.make_folders, io.Folder.save_new]

  out.make_folders(name)
  if not out.exists("{name}/{marker}") { out.save_new("{name}/{marker}", "") }
}

// Any other folders in `out` are the teacher's own business.
fn Filing.folders_to_look_after(self, present: [io.Entry]) -> Set<Text> {
  var names = Set.of((@pupils + [unsorted]).map(name => spelled(name, present)))

  // Some disks can hold both "Ann" and "ann", and an old copy may be in either.
  keys = Set.of(names.map(name => unicode.name_key(name)))
  for name in folders_among(present) {
    out = io.Folder.open_to_read(@out)
    if keys.has(unicode.name_key(name)) or is_marked(out, name) { names.add(name) }
  }

  names
}

fn is_marked(out: io.Folder, name: Str) -> Bool {
  // A disk may have folders that only its system can read, such as lost+found.
  out.exists("{name}/{marker}") catch io.Error { reason: :denied, .. } { false }
}

fn Filing.picture_path(self, picture: Str) -> Path { "{@roll}/{picture}" }

fn Filing.file_path(self, file: PortfolioFile) -> Path { "{@out}/{file.folder}/{file.name}" }

// A pupil who writes "ann" this week still gets last week's folder, "Ann".
fn spelled(name: Str, present: [io.Entry]) -> Text {
  claim unicode.name_key(result) == unicode.name_key(name)

  if has_name(present, name) { return name }
  key = unicode.name_key(name)
  folders_among(present).first_where(each => unicode.name_key(each) == key) else name
}

fn has_name(entries: [io.Entry], name: Str) -> Bool { entries.any(entry => entry.name == name) }

fn folders_among(entries: [io.Entry]) -> List<Text> {
  entries.filter(entry => entry.stat.kind is :folder).map(entry => entry.name)
}

fn Filing.is_exact_copy(self, file: PortfolioFile, picture: Str) -> Bool {
  original = io.open(@picture_path(picture))
  other = io.open(@file_path(file))
  original.size() == other.size() and original.read_all() == other.read_all()
}
