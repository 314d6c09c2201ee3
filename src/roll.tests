// Each picture is a name and its own time in milliseconds. Returns the times after borrowing.
fn borrowed(files: [(Str, Int?)]) -> List<Int?> {
  pictures = files.map(((name, ms)) => Picture { name, taken: ms.map(n => Moment.from_ms(n)) })
  with_borrowed_times(pictures).map(picture => picture.taken.map(taken => Int(taken.ms())))
}

test "a time is borrowed only from exactly the same name, up to the last dot" {
  expect borrowed([("a.1.CR3", none), ("a.1.jpg", 5), ("a.1.webp", none)]) == [5, 5, 5]
  name = each("A.1.cr3", "a.cr3", "a.2.cr3", "a.10.cr3", "a.1~2.cr3", "a.1.jpg.cr3")
  expect borrowed([(name, none), ("a.1.jpg", 5)]) == [none, 5]
}

test "a time is borrowed only if the dated pictures all have it, and they keep their own" {
  expect borrowed([("a.cr3", none), ("a.jpg", 5), ("a.png", 5)]) == [5, 5, 5]
  expect borrowed([("a.cr3", none), ("a.jpg", 5), ("a.png", 6), ("a.tif", 5)]) == [none, 5, 6, 5]
  expect borrowed([("a.cr3", none), ("a.jpg", none)]) == [none, none]
}
