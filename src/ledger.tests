// Judges a run by the disk before and after it, and by what it printed. It calls nothing of the
// real code, and knows a picture by its bytes alone.

import file_trees

// Every file's path and bytes.
pub type Files = Map<Text, List<u8>>

// A file directly in one of the output folder's folders.
pub data Filed { folder: Text, name: Text, bytes: List<u8> }

pub fn pictures_in_roll(files: Files) -> Files {
  Map.of_pairs(files.filter_map((path, bytes) => ("{try path.strip_prefix("roll/")}", copy bytes)))
}

pub fn filed_in(files: Files) -> List<Filed> {
  files.filter_map((path, bytes) => {
    ["out", folder, name] = path.split('/').list() else return none
    if name == ".portfolio" { none } else { Filed { folder, name, bytes } }
  })
}

// Leaves out the hidden drafts that a killed run may leave, and that the next run clears.
pub fn without_drafts(files: Files) -> Files {
  var finished = copy files
  finished.retain((path, _) => not file_trees.is_unfinished(path.cut_last('/').1 else path))
  finished
}

// Reads the report's table, as each picture's folder in lower case, or "nobody".
pub fn reported_folders(report: Str) -> Map<Text, Text> {
  var folders = Map<Text, Text>()
  for line in report.lines()[1..] {
    if line.is_empty() { break }
    words = line.words().list()
    at = words.find_where(word => word.contains(".")) else panic("a row names its picture")
    expect not folders.has(words[at])
    folders[words[at]] = words[at + 1].lower_ascii()
  }

  folders
}

// Reads the lines that are `prefix`, a folder, `suffix` and a list of names, as sorted paths.
pub fn reported_paths(report: Str, prefix: Str, suffix: Str) -> List<Text> {
  var paths = List<Text>()
  for line in report.lines() {
    (folder, some(names)) = (line.strip_prefix(prefix) else continue).cut_text(suffix) else continue
    for name in names.split_text(", ") { paths.push("{folder}/{name}") }
  }

  paths.sorted()
}

pub fn paths_of(files: [Filed]) -> List<Text> {
  files.map(file => "{file.folder}/{file.name}").sorted()
}

// Rule 6. A file stays as it is, unless it's in a portfolio and the roll has its bytes.
pub fn expect_nothing_lost(before: Files, after: Files, is_portfolio: fn(Str) -> Bool) {
  originals = pictures_in_roll(before).values()
  for path, bytes in before {
    if after.has(path) and after[path] == bytes { continue }
    expect path.split('/').list() is ["out", folder, _] and is_portfolio(folder)
    expect originals.has(bytes)
  }

  for path, _ in after { expect before.has(path) or path.starts_with("out/") }
}

// Rule 3. Each picture is in the folder that the report gave, and in no other portfolio.
pub fn expect_filed_as_reported(report: Str, after: Files, is_portfolio: fn(Str) -> Bool) {
  folders = reported_folders(report)
  pictures = pictures_in_roll(after)
  expect folders.keys().sorted() == pictures.keys().sorted()
  for picture, bytes in pictures {
    copies = filed_in(after).filter(file => file.bytes == bytes and is_portfolio(file.folder))
    holders = Set.of(copies.map(file => file.folder)).map(folder => folder.lower_ascii())
    expect holders == if folders[picture] == "nobody" { [] } else { [folders[picture]] }
  }
}

// Rule 3, for a run that may not have finished. A new copy is its picture's only one.
pub fn expect_no_new_sharing(before: Files, after: Files, is_portfolio: fn(Str) -> Bool) {
  for added in filed_in(after).filter(file => not filed_in(before).has(file)) {
    expect filed_in(after).count(file => file.bytes == added.bytes and is_portfolio(file.folder))
      == 1
  }
}

// The preview and the report both told of just the changes that were made.
pub fn expect_changes_reported(preview: Str, report: Str, before: Files, after: Files) {
  removed = paths_of(filed_in(before).filter(file => not filed_in(after).has(file)))
  expect reported_paths(preview, "Old copies to remove from ", ": ") == removed
  expect reported_paths(report, "Old copies removed from ", ": ") == removed

  added = filed_in(after).filter(file => not filed_in(before).has(file))
  if added.is_empty() and removed.is_empty() {
    expect preview.contains("up to date.") and report.contains("up to date.")
  } else {
    expect preview.contains("copy {added.size} picture")
    expect report.contains("Copied {added.size} picture")
  }

  pictures = pictures_in_roll(before)
  for file in added {
    sources = pictures.keys().filter(picture => pictures[picture] == file.bytes)
    expect sources.size == 1
    renaming = "{file.folder} has another {sources[0]}, so this one is named {file.name}."
    expect file.name == sources[0] or (preview.contains(renaming) and report.contains(renaming))
  }
}

// Rules 7 and 12. `suspects` has the pictures on each side of each suspect pause, in rank.
pub fn expect_right_question(report: Str, suspects: [(Text, Text)]) {
  folders = reported_folders(report)
  waiting =
    folders.filter_map((picture, folder) => if folder == "unsorted" { copy picture } else { none })
  parting = suspects.first_where(((earlier, later)) => folders[earlier] != folders[later])
  expect report.contains("Nothing is in doubt.") == (waiting.is_empty() and parting is none)
  expect report.contains("\nCheck ") == (waiting.is_empty() and parting is not none)
  if waiting.is_empty() and parting is some((earlier, later)) {
    expect report.contains("\nCheck {later} (") and report.contains("s after {earlier} (")
  }

  expect waiting.is_empty()
    or waiting.any(
      picture => report.contains("--identify {picture}=")
        or report.contains("--identify '{picture}'=")
    )
}
