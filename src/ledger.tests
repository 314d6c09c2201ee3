// Judges a run by the disk before and after it, and by what it printed. It calls nothing of the
// real code, and knows a picture by its bytes alone.

import file_trees

// Every file's path and bytes.
pub type Files = Map<Text, List<u8>>

// A file directly in one of the output folder's folders.
pub data Filed { folder: Text, name: Text, bytes: List<u8> }

// A row of the report's table, without its burst's number.
pub data Row { taken: Text, picture: Text, place: Text }

pub fn pictures_in_roll(files: Files) -> Files {
  Map.of_pairs(files.filter_map((path, bytes) => ("{try path.strip_prefix("roll/")}", copy bytes)))
}

pub fn filed_in(files: Files) -> List<Filed> {
  files.filter_map((path, bytes) => {
    ["out", folder, name] = path.split('/').list() else return none
    if name == ".portfolio" { none } else { Filed { folder, name, bytes } }
  })
}

fn added_files(before: Files, after: Files) -> List<Filed> {
  filed_in(after).filter(file => not filed_in(before).has(file))
}

// Leaves out the hidden drafts that a killed run may leave, and that the next run clears.
pub fn without_drafts(files: Files) -> Files {
  var finished = copy files
  finished.retain((path, _) => not file_trees.is_unfinished(path.cut_last('/').1 else path))
  finished
}

// Cells are at least two spaces apart, so a picture's name may have single ones.
pub fn table_rows(report: Str) -> List<Row> {
  report.cut_text("\n\n").0.lines()[1..].map(line => {
    cells = line.split_text("  ").filter(cell => not cell.is_blank())
    [.., taken, picture, place] = cells else panic("a row has a time, a picture and a place")
    Row { taken: taken.trim(), picture: picture.trim(), place: place.trim() }
  })
}

// Reads the report's table, as each picture's folder in lower case, or "nobody".
pub fn reported_folders(report: Str) -> Map<Text, Text> {
  var folders = Map<Text, Text>()
  for row in table_rows(report) {
    expect not folders.has(row.picture)
    folders[row.picture] = row.place.cut(' ').0.lower_ascii()
  }

  folders
}

// Reads the lines that are `prefix`, a folder, `suffix` and a list of names, as sorted paths.
pub fn reported_paths(report: Str, prefix: Str, suffix: Str) -> List<Text> {
  var paths = List<Text>()
  for line in report.lines() {
    (folder, some(names)) = (line.strip_prefix(prefix) else continue).cut_text(suffix) else continue
    for name in names.split_text(", ") { paths.push("{folder}/{name}") }
  }

  paths.sorted()
}

pub fn edited_paths(report: Str) -> List<Text> {
  reported_paths(report, "Left in ", ", but may be edited copies that don't belong there: ")
}

pub fn renamed_paths(report: Str) -> List<Text> {
  reported_paths(report, "Left in ", ", but these renamed copies don't belong there: ")
}

pub fn paths_of(files: [Filed]) -> List<Text> {
  files.map(file => "{file.folder}/{file.name}").sorted()
}

// Rule 6. A file stays as it is, unless it's in a portfolio and the roll has its bytes.
pub fn expect_nothing_lost(before: Files, after: Files, is_portfolio: fn(Str) -> Bool) {
  originals = pictures_in_roll(before).values()
  for path, bytes in before {
    if after.has(path) and after[path] == bytes { continue }
    expect path.split('/').list() is ["out", folder, _] and is_portfolio(folder)
    expect originals.has(bytes)
  }

  for path, _ in after { expect before.has(path) or path.starts_with("out/") }
}

// Rule 3. Each picture is in the folder that the report gave, and in no other portfolio.
pub fn expect_filed_as_reported(report: Str, after: Files, is_portfolio: fn(Str) -> Bool) {
  folders = reported_folders(report)
  pictures = pictures_in_roll(after)
  expect folders.keys().sorted() == pictures.keys().sorted()
  for picture, bytes in pictures {
    copies = filed_in(after).filter(file => file.bytes == bytes and is_portfolio(file.folder))
    holders = Set.of(copies.map(file => file.folder)).map(folder => folder.lower_ascii())
    expect holders == if folders[picture] == "nobody" { [] } else { [folders[picture]] }
  }
}

// Rule 3, for a run that may not have finished. A new copy is its picture's only one.
pub fn expect_no_new_sharing(before: Files, after: Files, is_portfolio: fn(Str) -> Bool) {
  for added in added_files(before, after) {
    expect filed_in(after).count(file => file.bytes == added.bytes and is_portfolio(file.folder))
      == 1
  }
}

// The preview and the report both told of just the changes that were made.
pub fn expect_changes_reported(preview: Str, report: Str, before: Files, after: Files) {
  removed = paths_of(filed_in(before).filter(file => not filed_in(after).has(file)))
  expect reported_paths(preview, "Old copies to remove from ", ": ") == removed
  expect reported_paths(report, "Old copies removed from ", ": ") == removed

  added = added_files(before, after)
  if added.is_empty() and removed.is_empty() {
    expect preview.contains("up to date.") and report.contains("up to date.")
  } else {
    expect preview.contains("copy {added.size} picture")
    expect report.contains("Copied {added.size} picture")
  }
}

// Rule 14. A new copy has the name that's wanted for it, or else a number that the report tells of.
pub fn expect_new_names(report: Str, before: Files, after: Files, is_named: Bool) {
  pictures = pictures_in_roll(before)
  var numbered = 0
  for file in added_files(before, after) {
    sources = pictures.keys().filter(picture => pictures[picture] == file.bytes)
    expect sources.size == 1
    has_prefix = is_named and file.folder.lower_ascii() != "unsorted"
    wanted = if has_prefix { "{file.folder} - {sources[0]}" } else { sources[0] }
    if file.name == wanted { continue }

    numbered += 1
    expect file.name.starts_with("{wanted.cut_last('.').0}~")
    expect report.contains("{file.folder} has another {wanted}, so this one is named {file.name}.")
    expect (filed_in(before) + filed_in(after)).any(
      other => other.folder == file.folder and other.name.equals_no_case_ascii(wanted)
    )
  }

  expect report.count(" has another ") == numbered
}

// Rules 7 and 12. `suspects` has the pictures on each side of each suspect pause, in rank.
pub fn expect_right_question(report: Str, suspects: [(Text, Text)]) {
  folders = reported_folders(report)
  waiting =
    folders.filter_map((picture, folder) => if folder == "unsorted" { copy picture } else { none })
  parting = suspects.first_where(((earlier, later)) => folders[earlier] != folders[later])
  expect report.contains("Nothing is in doubt.") == (waiting.is_empty() and parting is none)
  expect report.contains("\nCheck ") == (waiting.is_empty() and parting is not none)
  if waiting.is_empty() and parting is some((earlier, later)) {
    expect report.contains("\nCheck {later} (") and report.contains("s after {earlier} (")
  }

  expect waiting.is_empty()
    or waiting.any(
      picture => report.contains("--identify {picture}=")
        or report.contains("--identify '{picture}'=")
    )
}
