// Copies pictures into the portfolios, which are folders directly in the output folder.
//
// No record of earlier runs is kept. A file counts as a copy of a picture if it has that picture's
// name and bytes, so a run that was cut short is finished by the next. The name may be numbered,
// and may have a pupil's in front, as in "Ann - IMG_7~2.jpg".
import file_changes
import file_details
import io
import unicode
import ./roll { Times, is_picture }
import ./sheet { unsorted }

// An empty file that marks a folder as a portfolio. It's how copies are found again after a
// misspelled name has been corrected on the sheet.
const marker = ".portfolio"

// What stands between a pupil's name and a picture's, in the name of a copy.
const separator = " - "

// The folder that a picture of the roll belongs in, if any. It's a pupil's name or `unsorted`.
pub data Destination { picture: Text, folder: Text? }

// A file in a portfolio, and the picture that it's a copy of.
pub data PictureCopy { picture: Text, folder: Text, name: Text }

pub data Changes {
  removals: List<PictureCopy> = [],
  additions: List<PictureCopy> = [],
  // The rest are files whose pictures belong elsewhere. They're only reported.
  edited: List<PictureCopy> = [],   // those that may be edited copies
  renamed: List<PictureCopy> = [],  // exact copies, with a prefix that the teacher may have chosen
}

pub data Filing {
  roll: Path,
  out: Path,
  pupils: List<Text>,
  destinations: List<Destination>,
  is_named: Bool,  // whether new copies get their portfolio's name
}

// Whether the copy can leave its folder and still say whose it is, if it's anyone's.
spec fn says_whose(file: PictureCopy) -> Bool {
  unicode.name_key(file.folder) == "unsorted" or file.name.starts_with(file.folder + " - ")
}

// Whether the copy is in its picture's folder, in whatever case that's spelled.
spec fn is_where_bound(file: PictureCopy, destinations: [Destination]) -> Bool {
  any bound in destinations {
    bound.picture == file.picture
      and bound.folder is some(folder)
      and unicode.name_key(folder) == unicode.name_key(file.folder)
  }
}

// Works out the changes without making them.
pub fn Filing.preview(self) -> Changes {
  claim never uses files except [files.read]
  claim if succeeds and @is_named {
    every file in result.additions { says_whose(file) }
  }

  claim if succeeds {
    every file in result.additions { is_where_bound(file, @destinations) }
  }

  present = if io.exists(@out) { io.Folder.open_to_read(@out).list() } else { [] }
  folders =
    Map.of(@destinations, each => (each.picture, each.folder.map(name => spelled(name, present))))
  pictures = Set.of(folders.keys())
  portfolios = @portfolios(present)
  pupil_keys = Set.of(portfolios.map(name => unicode.name_key(name)).filter(key => key != unsorted))
  var changes = Changes {}, roll_times = Times(@roll, folders.keys())
  for portfolio in portfolios {
    entries = if has_name(present, portfolio) {
      io.Folder.open_to_read(@out).list(portfolio)
    } else {
      []
    }

    var filed = Set<Text>()
    var times = Times("{@out}/{portfolio}", entries.filter(is_picture).map(entry => entry.name))
    for entry in entries {
      // A pupil's name in front needn't be the folder's, since a copy can be moved by hand. If a
      // named copy was put back in the roll, one file is a copy of both those pictures.
      bare_names = [entry.name] + without_prefix(entry.name, key => pupil_keys.has(key))
      readings = bare_names.map(bare => namesakes(portfolio, entry, bare, pictures))
      exact = readings.filter_map(files => files.first_where(file => @is_exact_copy(file)))
      kept = exact.filter(file => folders[file.picture] == portfolio)
      if not kept.is_empty() {
        filed.extend(kept.map(file => file.picture))
      } else if exact.first() is some(stray) {
        changes.removals.push(stray)
      } else {
        misplaced = readings.join([]).filter(file => folders[file.picture] != portfolio)
        suspect =
          misplaced.first_where(file => may_be_edited_copy(file, edit times, edit roll_times))
        if suspect is some(edited) { changes.edited.push(edited) }

        others = without_prefix(entry.name, key => not pupil_keys.has(key))
          .flat_map(bare => namesakes(portfolio, entry, bare, pictures))
        if @misplaced_copy(others, folders) is some(renamed) { changes.renamed.push(renamed) }
      }
    }

    // Many disks ignore the case of a name.
    var taken = Set.of(entries.map(entry => unicode.name_key(entry.name)))
    for picture, folder in folders {
      invariant if @is_named {
        every file in changes.additions { says_whose(file) }
      }

      invariant every file in changes.additions { is_where_bound(file, @destinations) }

      if folder != portfolio or filed.has(picture) { continue }
      name = free_name(name_prefix(portfolio, @is_named), picture, taken, pictures)
      taken.add(unicode.name_key(name))
      changes.additions.push(PictureCopy { picture, folder: portfolio, name })
    }
  }

  changes
}

// Makes the changes that a preview shows, and returns them.
pub fn Filing.apply(self) -> Changes {
  // A file is only removed if the roll has just been seen to hold the same bytes.
  claim before Filing.remove_copy(_, removed) {
    last Filing.is_exact_copy(file: removed) returned true
  }

  // Removals come first, so that a picture is never in two portfolios, even for a moment.
  claim before Filing.remove_copy(_, _) { Filing.add_copy never called }
  claim before Filing.add_copy(_, _) {
    last Filing.preview(_) returned planned
      and every file in planned.removals { Filing.remove_copy(_, file) returned _ }
  }

  // Each change that it reports was made.
  claim if succeeds {
    (every file in result.removals { Filing.remove_copy(_, file) returned _ })
      and every file in result.additions { Filing.add_copy(_, file) returned _ }
  }

  // A new copy goes to its picture's folder, named or not. A named one starts with that name.
  claim before Filing.add_copy(_, file) {
    is_where_bound(file, @destinations) and if @is_named { says_whose(file) }
  }

  // Nothing else here can replace or remove a file, but for the hidden drafts of a killed run.
  claim never uses files except [
    files.read,
    io.Folder.open_or_create,
    io.Folder.lock,
    io.Folder.sync,
    file_changes.remove_temps,
    make_portfolio,
    Filing.remove_copy,
    Filing.add_copy,
  ]

  out = io.Folder.open_or_create(@out)
  _lock = out.lock()
  changes = @preview()

  // A run that was cut short may have left a hidden draft of a copy, and changes that a power cut
  // would still undo.
  present = out.list()
  for folder in @portfolios(present) {
    if not has_name(present, folder) { continue }
    _ = file_changes.remove_temps("{@out}/{folder}")
    out.sync(folder)
  }

  for file in changes.removals {
    if not @is_exact_copy(file) { fail io.error(@copy_path(file), :changed) }
    @remove_copy(file)
  }

  // A folder that already has its pictures needs the marker too.
  for folder in Set.of(@destinations.filter_map(each => each.folder)) {
    make_portfolio(out, spelled(folder, present))
  }

  for file in changes.additions { @add_copy(file) }

  changes
}

fn Filing.remove_copy(self, file: PictureCopy) {
  claim never uses files except [io.remove]
  claim io.remove.calls.size == 1 and if succeeds { io.remove returned _ }

  io.remove(@copy_path(file))
}

fn Filing.add_copy(self, file: PictureCopy) {
  claim never uses files except [file_details.copy_new]
  claim if succeeds { file_details.copy_new returned _ }

  file_details.copy_new(@original_path(file), @copy_path(file))
}

fn make_portfolio(out: io.Folder, name: Str) {
  claim never uses files except [files.read, io.Folder.make_folders, io.Folder.save_new]

  out.make_folders(name)
  if not out.exists("{name}/{marker}") { out.save_new("{name}/{marker}", "") }
}

// The folders to look after. Any others in `out` are the teacher's own business.
fn Filing.portfolios(self, present: [io.Entry]) -> Set<Text> {
  var names = Set.of((@pupils + [unsorted]).map(name => spelled(name, present)))

  // Some disks can hold both "Ann" and "ann", and an old copy may be in either.
  keys = Set.of(names.map(name => unicode.name_key(name)))
  for name in folders_among(present) {
    out = io.Folder.open_to_read(@out)
    if keys.has(unicode.name_key(name)) or is_marked(out, name) { names.add(name) }
  }

  names
}

fn is_marked(out: io.Folder, name: Str) -> Bool {
  // A disk may have folders that only its system can read, such as lost+found.
  out.exists("{name}/{marker}") catch io.Error { reason: :denied, .. } { false }
}

fn Filing.original_path(self, file: PictureCopy) -> Path { "{@roll}/{file.picture}" }

fn Filing.copy_path(self, file: PictureCopy) -> Path { "{@out}/{file.folder}/{file.name}" }

// A pupil who writes "ann" this week still gets last week's folder, "Ann".
fn spelled(name: Str, present: [io.Entry]) -> Text {
  claim unicode.name_key(result) == unicode.name_key(name)

  if has_name(present, name) { return name }
  key = unicode.name_key(name)
  folders_among(present).first_where(each => unicode.name_key(each) == key) else name
}

fn has_name(entries: [io.Entry], name: Str) -> Bool { entries.any(entry => entry.name == name) }

fn folders_among(entries: [io.Entry]) -> List<Text> {
  entries.filter(entry => entry.stat.kind is :folder).map(entry => entry.name)
}

// What follows the separator in a file's name, after each prefix whose `name_key` is wanted. Either
// part may have a separator of its own.
fn without_prefix(name: Str, is_wanted: fn(Str) -> Bool) -> List<Text> {
  var names = List<Text>()
  for at in 0..name.size {
    if name.bytes[at..].starts_with(separator) and is_wanted(unicode.name_key(name[..at])) {
      names.push(name[at + separator.size..])
    }
  }

  names
}

// What a file could be a copy of, going by one of its bare names. IMG_7~2.jpg may be a copy of
// IMG_7.jpg even if the roll has an IMG_7~2.jpg, which could have been added since.
fn namesakes(folder: Str, entry: io.Entry, bare: Str, pictures: Set<Text>) -> List<PictureCopy> {
  if entry.stat.kind is not :file { return [] }
  var names: List<Text> = [bare]
  names.push_unique(without_number(bare))
  names
    .filter(name => pictures.has(name))
    .map(picture => PictureCopy { picture, folder, name: entry.name })
}

fn Filing.is_exact_copy(self, file: PictureCopy) -> Bool {
  original = io.open(@original_path(file))
  other = io.open(@copy_path(file))
  original.size() == other.size() and original.read_all() == other.read_all()
}

// Of the `readings` of one file, returns one that's an exact copy, unless any such belongs there.
fn Filing.misplaced_copy(self, readings: [PictureCopy], folders: Map<Text, Text?>) -> PictureCopy? {
  // This is only for a warning, so a file that can't be read mustn't stop the filing.
  claim succeeds

  if readings.all(file => folders[file.picture] == file.folder) { return none }
  exact = readings.filter(file => @is_exact_copy(file) catch _ { false })
  if exact.any(file => folders[file.picture] == file.folder) { none } else { exact.first() }
}

// An edit to either file may drop its capture time, or the fraction of a second. So it takes two
// times in different seconds to show that a file is another lesson's.
fn may_be_edited_copy(file: PictureCopy, edit folder_times: Times, edit roll_times: Times) -> Bool {
  // This is only for a warning, so a namesake that can't be read mustn't stop the filing.
  claim succeeds

  taken = (folder_times.of(file.name) catch _ { none }) else return true
  original = (roll_times.of(file.picture) catch _ { none }) else return true
  taken.seconds() == original.seconds()
}

// What stands before the picture's name, in that of a new copy.
pub fn name_prefix(folder: Str, is_named: Bool) -> Text {
  if is_named and unicode.name_key(folder) != unsorted { folder + separator } else { "" }
}

// Cameras reuse names, so a second IMG_7.jpg becomes IMG_7~2.jpg. It never takes the name of
// another of the roll's `pictures`, or it would be mistaken for a copy of that one.
fn free_name(prefix: Str, picture: Str, taken: Set<Text>, pictures: Set<Text>) -> Text {
  claim result.starts_with(prefix)

  (stem, some(extension)) = picture.cut_last('.') else panic("a picture has an extension")
  var name: Text = picture, number = 1
  while taken.has(unicode.name_key(prefix + name)) or (number > 1 and pictures.has(name)) {
    number += 1
    name = "{stem}~{number}.{extension}"
  }

  prefix + name
}

fn without_number(name: Str) -> Text {
  (numbered, some(extension)) = name.cut_last('.') else return name
  (stem, some(number)) = numbered.cut_last('~') else return name
  if number.parse_digits(10) is none { name } else { "{stem}.{extension}" }
}
