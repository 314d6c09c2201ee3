// Reads the sheet, which has a row such as `Ann Lee,2` for each turn.
import csv
import unicode
import ./align { Pupil, Turn }

// The folder for pictures that wait, which is why no pupil can have this name.
pub const unsorted = "unsorted"

// What the teacher writes in place of a name, for a picture that's no pupil's work.
pub const nobody = "-"

// If two fit equally well, the earlier is used.
const separators: List<csv.Separator> = [',', ';', '\t', '|']

// The other words that a heading's first cell may have, as in "Name of pupil" or "File name".
const heading_fillers: List<Text> = ["name", "names", "of", "the", "first", "last", "full", "and"]

// Rows with the same name are turns of one pupil, whose name is spelled as in the first.
pub type Sheet { pub readonly names: List<Text>, pub readonly turns: List<Turn> }
  where every turn in turns { turn.pupil < names.size }
  // No two pupils' names differ just by case, and none is the folder for pictures that wait.
  claim @names.all_distinct(name => unicode.name_key(name))
  claim every name in @names { unicode.name_key(name) != unsorted }

// A mistake in a file that the teacher typed.
pub data BadLine { line: Int, message: Text }

// A line that isn't blank, with its first two cells trimmed. Any further cells are for notes.
pub data Row { line: Int, first: Text, second: Text }

pub fn parse(text: Str) -> Sheet {
  var pupils = Map<Text, Pupil>(), names = List<Text>(), turns = List<Turn>()
  found = rows(text, ["name", "pupil", "student"], row => is_like_turn(row))
  for Row { line, first: name, second: count } in found {
    invariant every name_so_far in names { unicode.name_key(name_so_far) != unsorted }
    invariant every at in 0..names.size { pupils.get(unicode.name_key(names[at])) == at }
    invariant every _, known in pupils { known < names.size }

    if name_problem(name) is some(message) { fail BadLine { line, message } }
    pieces = parse_count(count)
      else fail BadLine { line, message: "expected a name and a number of pieces, as in Ann,2" }

    pupil = pupils.get_or_insert(unicode.name_key(name), names.size)
    if pupil == names.size { names.push(name) }
    turns.push(Turn { pupil, pieces })
  }

  Sheet { names, turns }
}

pub fn Sheet.find(self, name: Str) -> Pupil? {
  key = unicode.name_key(name)
  @names.find_where(each => unicode.name_key(each) == key)
}

// Leaves out the first row if it's a heading, which starts with one of the `headings`.
//
// Names and notes can have punctuation, so the separator is the one that gives the most rows that
// look right. If none does, the file has a mistake, and a guess serves to say where.
pub fn rows(text: Str, headings: [Text], looks_right: fn(Row) -> Bool) -> List<Row> {
  var separator = csv.guess_separator(text), most = 0
  for each in separators {
    count = (split_rows(text, each) catch _ { continue }).count(looks_right)
    if count > most {
      separator = each
      most = count
    }
  }

  var found = split_rows(text, separator)
  if found.first() is some(top) and is_heading(top, headings) { _ = found.remove(0) }

  found
}

fn split_rows(text: Str, separator: csv.Separator) -> List<Row> {
  var reader = csv.reader(text, separator), found = List<Row>()
  while reader.next() catch e { fail BadLine { line: e.line, message: "{e.kind.message()}" } } {
    if reader.row.all(cell => unicode.trim(cell).is_empty()) { continue }
    first = unicode.trim(reader.row[0])
    found.push(Row { line: reader.line, first, second: unicode.trim(reader.row.get(1) else "") })
  }

  found
}

// A name may have a comma, but another separator in it means that the row was split wrongly.
fn is_like_turn(row: Row) -> Bool {
  parse_count(row.second) is not none
    and not separators.any(each => each != ',' and row.first.has(each))
}

// Dropping a real row would misfile pictures, so one that only starts like a heading is kept, as
// `Student A,two` and `photo.jpg,Ann` are. It's then read or refused like any other.
fn is_heading(row: Row, headings: [Text]) -> Bool {
  if row.second.get(0) is some('0'..='9') { return false }

  title = row.first.lower_ascii()
  words = title.split_in(ascii_set(" _-/()")).filter(word => not word.is_empty())
  words.first() is some(first)
    and is_form_of(first, headings)
    and words.all(word => is_form_of(word, headings) or heading_fillers.has(word))
}

// As "pupil", "pupils", "pupil's" and "pupilname" are of "pupil".
fn is_form_of(word: Str, stems: [Text]) -> Bool {
  stems.any(stem => word.strip_prefix(stem) is some("" | "s" | "'s" | "’s" | "s'" | "name"))
}

fn parse_count(text: Str) -> u32? { u32.of(try text.parse_digits(10)) }

// A name becomes the name of a folder.
fn name_problem(name: Str) -> Text? {
  if name.is_empty() { return "the name is missing" }
  if name.starts_with(".") { return "a name can't start with a dot" }
  if name.chars.any(c => c is '/' | '\\' or c.is_unsafe_to_print()) {
    return "a name can't have a slash or a control character in it"
  }

  if name == nobody or unicode.name_key(name) == unsorted {
    return "\"{name}\" has a meaning of its own, so it can't be a pupil's name"
  }

  none
}
