fn shown(text: Str) -> Text {
  sheet = parse(text)
  sheet.turns.map(turn => "{sheet.names[turn.pupil]}:{turn.pieces}").join(" ")
}

test "reads names and counts in order" {
  expect shown("Zoë,2\n Ann Lee , 1 \n\n,\nBen,0,forgot it") == "Zoë:2 Ann Lee:1 Ben:0"
  expect shown("") == ""
}

test "reads what a spreadsheet saves" {
  expect shown("\u{feff}Name,Pieces\r\n\"Lee, Ann\",2\r\n") == "Lee, Ann:2"
  expect shown("Pupil;Pieces\nLee, Ann;2\nBen;1\n") == "Lee, Ann:2 Ben:1"
  expect shown("Ann\t2\nBen\t1\n") == "Ann:2 Ben:1"
}

test "punctuation in a name or a note isn't taken for the separator" {
  expect shown("Ann,1,clay; ink; wool") == "Ann:1"
  expect shown(each("Ann,1,clay;2", "Ann;1;pages 3,4", "Ann|1|pages 3,4")) == "Ann:1"
  expect shown("Lee, Ann;1\nKim, Ben;2;cat, dog\n") == "Lee, Ann:1 Kim, Ben:2"
  expect shown("Lee, Ann\t2\nBen\t3\tpages 1,2\nCara\t1\tpages 3,4\n") == "Lee, Ann:2 Ben:3 Cara:1"
}

type Note = no_note | word | commas | semicolons | numbers | bar | like_a_row
type Entry { is_surname_first: Bool, pieces: u8, note: Note }
type Entries = List<Entry> where 1 <= it.size <= 5

table cells_of(note: Note) -> List<Text> {
  :no_note    => []
  :word       => ["late"]
  :commas     => ["sun, moon, star"]
  :semicolons => ["clay; ink; wool"]
  :numbers    => ["pages 1,2"]
  :bar        => ["big | small"]
  :like_a_row => ["Ben;2;Cara,3"]
}

test "reads back any sheet that a spreadsheet saves" (entries: Entries, has_heading: Bool) {
  separator = each(",", ";", "\t")
  var table_rows: List<List<Text>> = if has_heading { [["Name", "Pieces"]] } else { [] }
  var written = List<Text>()
  for at, entry in entries {
    name = if entry.is_surname_first { "Lee, Ann {at}" } else { "Ann {at}" }
    table_rows.push([name, "{entry.pieces}"] + cells_of(entry.note))
    written.push("{name}:{entry.pieces}")
  }

  lines = table_rows.map(cells => {
    cells
      .map(cell => if cell.contains(separator) { "\"{cell}\"" } else { copy cell })
      .join(separator)
  })

  expect shown(lines.join("\r\n")) == written.join(" ")
}

test "a first row with a count is never taken for a heading" {
  expect shown("Student,2\nBen,1") == "Student:2 Ben:1"
}

test "a heading can go on after its first word" {
  title = each(
    "Pupil name",
    "Pupil's name",
    "NAMES",
    "Name of pupil",
    "student_name",
    "Pupil’s name",
    "Name (first and last)",
  )
  expect shown("{title},Number of pieces\nAnn,2") == "Ann:2"
  expect shown("{title},1\nAnn,2") == "{title}:1 Ann:2"
}

test "a pupil's row with a bad count isn't dropped as a heading" {
  row = each("Nameer,two", "Student 1,two", "Student A,", "Student A,1.5")
  expect parse("{row}\nBen,1") fails BadLine { line: 1, .. }
}

test "a pupil's row with words for a count isn't dropped as a heading" {
  row = each("Student A,two", "Student A,2 pieces", "Pupil Ann,x2")
  expect parse("{row}\nBen,1") fails BadLine { line: 1, .. }
}

type CountText = Text where it.size <= 8

test "a pupil in the first row is read or refused, whatever is in place of the count" (
  count: CountText,
) {
  word = each("Student", "pupil", "Name", "Pupil's")
  name = word + each(" A", " S", " 1", " Ann", " of Ann", "-Ö", "_b", " (B)", " 李", "er")
  sheet = parse("{name},\"{count.replace("\"", "\"\"")}\"\nBen,1") catch e {
    expect e.line == 1
    return
  }

  expect sheet.names == [name, "Ben"]
}

test "only the first row can be a heading" {
  expect parse("Ann,1\nPupil name,Pieces") fails BadLine { line: 2, .. }
}

test "a name that comes back is the same pupil" {
  sheet = parse("Zoë,1\nBen,1\nZOE\u{308},2")
  expect sheet.names == ["Zoë", "Ben"]
  expect sheet.turns.map(turn => turn.pupil) == [0, 1, 0]
  expect sheet.find(" ben") == 1
  expect sheet.find("Zoe") is none
}

test "a bad count is refused, even in the first row" {
  count = each("", "two", "-1", "1.5", "99999999999")
  expect parse("Ann,{count}\nBen,1") fails BadLine { line: 1, .. }
  expect parse("Ann,1\n\nBen") fails BadLine { line: 3, .. }
}

test "a mistake is found on its own line, whatever the separator" {
  rows = each("Name,Pieces\nAnn,two", "Ann,1\nBen,two")
  expect parse(rows.replace(",", each(",", ";", "\t"))) fails BadLine { line: 2, .. }
}

test "a name that can't be a portfolio's is refused" {
  name = each("", "..", ".hidden", "a/b", `a\b`, "a\u{1b}b", "Unsorted", "-")
  expect parse("Ann,1\n{name},1") fails BadLine { line: 2, .. }
}

test "an unclosed quote is refused" { expect parse("Ann,1\n\"Ben,1") fails BadLine { .. } }
