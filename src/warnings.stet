// Finds the files that a run leaves alone, though they may be copies in the wrong folder. They're
// only reported, so a file that can't be read here mustn't stop the filing.
part of filing

// Returns those of the `files` that may be edited copies of pictures that belong elsewhere.
fn Filing.edited_copies(
  self,
  portfolio: Portfolio,
  files: [Unrecognized],
  edit roll_times: Times,
) -> List<PortfolioFile> {
  claim succeeds

  pictures = portfolio.entries.filter(roll.is_picture).map(entry => entry.name)
  var folder_times = Times("{@out}/{portfolio.name}", pictures), edited = List<PortfolioFile>()
  for Unrecognized { file, guesses } in files {
    is_listed = guesses.any(picture => {
      not portfolio.due.has(picture)
        and may_be_edited_copy(file, picture, edit folder_times, edit roll_times)
    })

    if is_listed { edited.push(file) }
  }

  edited
}

// An edit to either file may drop its capture time, or the fraction of a second. So it takes two
// times in different seconds to show that a file is another lesson's.
fn may_be_edited_copy(
  file: PortfolioFile,
  picture: Str,
  edit folder_times: Times,
  edit roll_times: Times,
) -> Bool {
  claim succeeds

  taken = (folder_times.of(file.name) catch _ { none }) else return true
  original = (roll_times.of(picture) catch _ { none }) else return true
  taken.seconds() == original.seconds()
}

// Returns those of the `files` that are exact copies in the wrong folder, renamed by the teacher.
fn Filing.renamed_copies(
  self,
  portfolio: Portfolio,
  files: [Unrecognized],
  naming: Naming,
) -> List<PortfolioFile> {
  files.filter(each => @is_stray_renamed_copy(portfolio, each.file, naming)).map(each => each.file)
}

fn Filing.is_stray_renamed_copy(
  self,
  portfolio: Portfolio,
  file: PortfolioFile,
  naming: Naming,
) -> Bool {
  claim succeeds

  // Nothing needs to be read if the file would stay, whichever picture it's a copy of.
  guesses = naming.guesses_if_renamed(file.name)
  if guesses.all(picture => portfolio.due.has(picture)) { return false }

  originals = guesses.filter(picture => @is_exact_copy(file, picture) catch _ { false })
  not originals.is_empty() and not portfolio.keeps_copy_of(originals)
}

// The capture times of the pictures in any folder. A file with none has to be read to its end, so
// each is only read when it's needed, and then just once.
type Times { folder: Path, pictures: List<Text>, own: Map<Text, Moment?> }

fn Times.new(take folder: Path, take pictures: List<Text>) -> Times {
  Times { folder, pictures, own: Map() }
}

// Returns a picture's own time, or else the one that it would borrow if this folder were the roll.
fn Times.of(edit self, name: Str) -> Moment? {
  if @own_time(name) is some(taken) { return taken }

  var namesakes: List<Picture> = [Picture { name, taken: none }]
  for other in @pictures.filter(each => roll.stem_of(each) == roll.stem_of(name)) {
    namesakes.push(Picture { name: other, taken: @own_time(other) })
  }

  roll.with_borrowed_times(namesakes)[0].taken
}

fn Times.own_time(edit self, name: Str) -> Moment? {
  @own.get_or_insert_by(name, () => roll.capture_time(io.open("{@folder}/{name}")))
}
