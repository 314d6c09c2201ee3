// Says what a new copy is called, and which pictures a file could be a copy of, going by its name.
//
// A copy has its picture's name. That may be numbered, and may have a pupil's in front, as in
// "Ann - IMG_7~2.jpg".
import unicode
import ./sheets { unsorted }

// What stands between a pupil's name and a picture's.
const separator = " - "

// The names that a copy's can be made of.
pub type Naming { pictures: Set<Text>, pupil_keys: Set<Text> }

// Each of the `portfolios` is a pupil's, apart from `unsorted`.
pub fn Naming.new(pictures: [Text], portfolios: [Text]) -> Naming {
  keys = portfolios.map(name => unicode.name_key(name)).filter(key => key != unsorted)
  Naming { pictures: Set.of(pictures), pupil_keys: Set.of(keys) }
}

// The two differ if another file has the wanted name.
pub data NewName { wanted: Text, given: Text }

// Names a picture's new copy. `taken` has the `name_key` of each name that's in use in its folder.
//
// Cameras reuse names, so a second IMG_7.jpg becomes IMG_7~2.jpg. It never takes the name of
// another of the roll's pictures, or it would be mistaken for a copy of that one.
pub fn Naming.new_name(
  self,
  picture: Str,
  folder: Str,
  is_named: Bool,
  taken: Set<Text>,
) -> NewName {
  claim if is_named and unicode.name_key(folder) != unsorted {
    result.given.starts_with(folder + separator)
  }

  prefix = if is_named and unicode.name_key(folder) != unsorted { folder + separator } else { "" }
  (stem, some(extension)) = picture.cut_last('.') else panic("a picture has an extension")
  var name: Text = picture, number = 1
  while taken.has(unicode.name_key(prefix + name)) or (number > 1 and @pictures.has(name)) {
    number += 1
    name = "{stem}~{number}.{extension}"
  }

  NewName { wanted: prefix + picture, given: prefix + name }
}

// Returns the pictures whose copy could have this name. There's a list for the whole name, and one
// for what follows each pupil's. The pupil needn't be the folder's, since a copy can be moved.
pub fn Naming.guesses(self, name: Str) -> List<List<Text>> {
  bare_names = [name] + without_prefix(name, key => @pupil_keys.has(key))
  bare_names.map(bare => @pictures_called(bare))
}

// Returns the pictures whose copy could have been given this name by the teacher, who put something
// other than a pupil's name in front.
pub fn Naming.guesses_if_renamed(self, name: Str) -> List<Text> {
  without_prefix(name, key => not @pupil_keys.has(key)).flat_map(bare => @pictures_called(bare))
}

// IMG_7~2.jpg may be a copy of IMG_7.jpg even if the roll has an IMG_7~2.jpg, which could have been
// added since. The picture with the very name comes first.
fn Naming.pictures_called(self, bare_name: Str) -> List<Text> {
  var names = List<Text>()
  if @pictures.has(bare_name) { names.push(bare_name) }
  if without_number(bare_name) is some(name) and @pictures.has(name) { names.push(name) }
  names
}

// What follows the separator in a file's name, after each prefix whose `name_key` is wanted. Either
// part may have a separator of its own.
fn without_prefix(name: Str, is_wanted: fn(Str) -> Bool) -> List<Str> {
  var names = List<Str>()
  for at in 0..name.size {
    if name.bytes[at..].starts_with(separator) and is_wanted(unicode.name_key(name[..at])) {
      names.push(name[at + separator.size..])
    }
  }

  names
}

// Returns none if the name isn't numbered.
fn without_number(name: Str) -> Text? {
  (numbered, some(extension)) = name.cut_last('.') else return none
  (stem, some(number)) = numbered.cut_last('~') else return none
  if number.parse_digits(10) is none { none } else { "{stem}.{extension}" }
}
