fn naming() -> Naming {
  Naming(["1.jpg", "1~2.jpg", "2.jpg", "Ann - 2.jpg"], ["Ann", "Ben", "Unsorted"])
}

test "a new copy gets the first number that no file or picture has" {
  taken = Set.of(["ann - 1.jpg", "ann - 1~3.jpg"].map(name => unicode.name_key(name)))
  expect naming().new_name("1.jpg", "Ann", true, taken)
    == NewName { wanted: "Ann - 1.jpg", given: "Ann - 1~4.jpg" }
  expect naming().new_name("1.jpg", "Ann", false, taken)
    == NewName { wanted: "1.jpg", given: "1.jpg" }
  expect naming().new_name("1.jpg", "Unsorted", true, taken).given == "1.jpg"
}

test "a name is read with and without its number, and with and without a pupil's" {
  expect naming().guesses("1~2.jpg") == [["1~2.jpg", "1.jpg"]]
  expect naming().guesses("ben - 2~7.jpg") == [[], ["2.jpg"]]
  expect naming().guesses("Ann - 2.jpg") == [["Ann - 2.jpg"], ["2.jpg"]]
}

test "any other prefix makes it a renamed copy at most" {
  name = each("Sunset - 1.jpg", "unsorted - 1.jpg", "Ann - best - 1.jpg")
  expect naming().guesses(name).join([]).is_empty()
  expect naming().guesses_if_renamed(name) == ["1.jpg"]
  expect naming().guesses_if_renamed("Ben - 1.jpg").is_empty()
}
