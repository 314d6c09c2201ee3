// Copies pictures into the portfolios, which are folders directly in the output folder.
//
// No record of earlier runs is kept. A file counts as a copy of a picture if it has that picture's
// name and bytes, so a run that was cut short is finished by the next.
import file_details
import io
import unicode

// The folder that a picture of the roll belongs in, if any.
pub data Destination { picture: Text, folder: Text? }

// A file in a portfolio, and the picture that it's a copy of.
pub data PictureCopy { picture: Text, folder: Text, name: Text }

pub data Changes { additions: List<PictureCopy> }

pub data Filing { roll: Path, out: Path, destinations: List<Destination> }

// Works out the changes without making them.
pub fn Filing.preview(self) -> Changes {
  claim never uses files except [files.read]

  present = if io.exists(@out) { io.list_names(@out) } else { [] }
  folders =
    Map.of(@destinations, each => (each.picture, each.folder.map(name => spelled(name, present))))
  pictures = Set.of(folders.keys())
  var additions = List<PictureCopy>()
  for portfolio in Set.of(folders.values().filter_map(folder => folder)) {
    entries = if present.has(portfolio) { io.Folder.open_to_read(@out).list(portfolio) } else { [] }
    var filed = Set<Text>()
    for file in @copies_in(portfolio, entries, pictures) { filed.add(file.picture) }

    // Many disks ignore the case of a name.
    var taken = Set.of(entries.map(entry => unicode.name_key(entry.name)))
    for picture, folder in folders {
      if folder != portfolio or filed.has(picture) { continue }
      name = free_name(picture, taken, pictures)
      taken.add(unicode.name_key(name))
      additions.push(PictureCopy { picture, folder: portfolio, name })
    }
  }

  Changes { additions }
}

// Makes the changes that a preview shows, and returns them.
pub fn Filing.apply(self) -> Changes {
  out = io.Folder.open_or_create(@out)
  _lock = out.lock()
  changes = @preview()
  for folder in Set.of(changes.additions.map(addition => addition.folder)) {
    out.make_folders(folder)
  }

  for addition in changes.additions {
    file_details.copy_new(@original_path(addition), @copy_path(addition))
  }

  changes
}

fn Filing.original_path(self, file: PictureCopy) -> Path { "{@roll}/{file.picture}" }

fn Filing.copy_path(self, file: PictureCopy) -> Path { "{@out}/{file.folder}/{file.name}" }

// A pupil who writes "ann" this week still gets last week's folder, "Ann".
fn spelled(name: Str, present: [Text]) -> Text {
  if present.has(name) { return name }
  key = unicode.name_key(name)
  present.first_where(each => unicode.name_key(each) == key) else name
}

fn Filing.copies_in(
  self,
  folder: Str,
  entries: [io.Entry],
  pictures: Set<Text>,
) -> List<PictureCopy> {
  var copies = List<PictureCopy>()
  for entry in entries {
    picture: Text = if pictures.has(entry.name) { entry.name } else { without_number(entry.name) }
    if entry.stat.kind is not :file or not pictures.has(picture) { continue }
    file = PictureCopy { picture, folder, name: entry.name }
    if @is_exact_copy(file) { copies.push(file) }
  }

  copies
}

fn Filing.is_exact_copy(self, file: PictureCopy) -> Bool {
  original = io.open(@original_path(file))
  other = io.open(@copy_path(file))
  original.size() == other.size() and original.read_all() == other.read_all()
}

// Cameras reuse names, so a second IMG_7.jpg becomes IMG_7~2.jpg. It never takes the name of
// another of the roll's `pictures`, or it would be mistaken for a copy of that one.
fn free_name(picture: Str, taken: Set<Text>, pictures: Set<Text>) -> Text {
  (stem, some(extension)) = picture.cut_last('.') else panic("a picture has an extension")
  var name: Text = picture, number = 1
  while taken.has(unicode.name_key(name)) or (number > 1 and pictures.has(name)) {
    number += 1
    name = "{stem}~{number}.{extension}"
  }

  name
}

fn without_number(name: Str) -> Text {
  (numbered, some(extension)) = name.cut_last('.') else return name
  (stem, some(number)) = numbered.cut_last('~') else return name
  if number.parse_digits(10) is none { name } else { "{stem}.{extension}" }
}
