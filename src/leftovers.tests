// A plain model of the warnings about files that are left in the wrong folder. It calls nothing of
// the real code.
import sim
import ./samples

// A file in the roll or in a folder of the output. Its capture time is `ms` after 09:00.
pub data Sample { folder: Text, name: Text, ms: Int?, scan: Text }

// The sheet has Ann and Ben.
const searched: List<Text> = ["Ann", "Ben", "unsorted"]
const known_prefixes: List<Text> = ["", "Ann - ", "Ben - "]

// Few names and times are used, so that files often match, or nearly do.
const picture_names: List<Text> = ["1.jpg", "1.cr3", "1.png", "2.jpg", "Sky - 1.jpg"]

const prefixes: List<Text> = [
  "", "", "", "Ann - ", "Anne - ", "Sky - ", "Ann - x - - ", " - ", "Ann-",
]

const times: List<Int?> = [none, none, 0, 250, 750, 1000, 30_000]

pub fn Sample.path(self) -> Text {
  if @folder == "roll" { "roll/{@name}" } else { "out/{@folder}/{@name}" }
}

pub fn Sample.bytes(self) -> List<u8> {
  ms = @ms else return concat(["no capture time", @scan])
  taken = samples.taken("2027:01:06 09:00:{(ms / 1000).zero_pad(2)}")
  fraction = samples.fraction((ms % 1000).zero_pad(3))
  samples.jpeg(samples.tiff(if ms % 1000 == 0 { [taken] } else { [taken, fraction] }), @scan)
}

pub fn drawn_roll() -> List<Sample> {
  names = picture_names.filter(name => name == "1.jpg" or Sim.below(3) > 0)
  names.map(name => Sample { folder: "roll", name, ms: sim.one_of(times), scan: "" })
}

// Returns files in order of path. Each of the `count` lots is made from some of the roll's
// pictures, and is named in one way, so that many have namesakes.
pub fn drawn_leftovers(roll: [Sample], count: Int) -> List<Sample> {
  var files = Map<Text, Sample>()
  for _ in 0..count {
    folder = sim.one_of(searched + ["Ann", "Exhibition"])
    prefix = sim.one_of(prefixes)
    is_numbered = Sim.below(3) == 0
    for picture in roll + [Sample { ..roll[0], name: "1.txt" }] {
      if Sim.below(3) == 0 { continue }
      name = prefix + if is_numbered { numbered(picture.name) } else { picture.name }
      var file = Sample { ..picture, folder, name }
      if Sim.below(2) == 0 {
        file = Sample { ..file, ms: sim.one_of(times), scan: "edited" }
      }

      files[file.path()] = file
    }
  }

  files.values().sorted_by(file => file.path())
}

fn numbered(name: Str) -> Text { name.replace(".", "~2.") }

fn has_known_name(file: Sample, picture: Sample) -> Bool {
  known_prefixes.any(
    prefix => [picture.name, numbered(picture.name)].any(name => file.name == prefix + name)
  )
}

fn is_renamed_copy(file: Sample, picture: Sample) -> Bool {
  file.bytes() == picture.bytes()
    and [picture.name, numbered(picture.name)].any(name => file.name.ends_with(" - {name}"))
}

// Its own time, or else the one that all the dated pictures of its name in its folder have.
fn time_among(files: [Sample], file: Sample) -> Int? {
  namesakes = files.filter(other => {
    other.path().cut_last('.').0 == file.path().cut_last('.').0 and not other.name.ends_with(".txt")
  })

  lent = Set.of(namesakes.filter_map(other => other.ms)).keys()
  file.ms else if lent is [only] { only } else { none }
}

fn are_other_times(file: Int?, picture: Int?) -> Bool {
  file is some(one) and picture is some(other) and one / 1000 != other / 1000
}

// `folders` has each picture's folder, in lower case.
pub fn warnings(roll: [Sample], files: [Sample], folders: Map<Text, Text>) -> List<Text> {
  unknown = files.filter(
    file => not roll.any(
      picture => has_known_name(file, picture) and file.bytes() == picture.bytes()
    )
  )

  edited = unknown.filter(file => roll.any(picture => {
    has_known_name(file, picture)
      and folders[picture.name] != file.folder.lower_ascii()
      and not are_other_times(time_among(files, file), time_among(roll, picture))
  }))

  renamed = unknown.filter(file => {
    homes =
      roll.filter(picture => is_renamed_copy(file, picture)).map(picture => folders[picture.name])
    not homes.is_empty() and not homes.has(file.folder.lower_ascii())
  })

  lines_for(edited, "may be edited copies that don't belong there")
    + lines_for(renamed, "these renamed copies don't belong there")
}

fn lines_for(files: [Sample], words: Str) -> List<Text> {
  searched.filter_map(folder => {
    names = files.filter(file => file.folder == folder).map(file => file.name)
    if names.is_empty() { none } else { "Left in {folder}, but {words}: {names.join(", ")}" }
  })
}
