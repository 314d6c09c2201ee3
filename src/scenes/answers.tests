// Identifying pictures, with an option or in a file of answers.
import sim
import server/scenarios { CommandResult, write_file }
import ../main { files_in, refusal, run_tool, with_lesson, with_retake }
import ../samples { photo }

fn with_two_files_of_answers(scene: fn()) {
  with_lesson("Ann,1\nBen,1\nCara,1\n", [0, 30, 60], format: :tiff, () => {
    write_file("a.csv", "2.tif,Ann\n")
    write_file("b.csv", "Picture,Pupil\n3.tif,Cara\n")
    scene()
  })
}

test "an identified picture settles its burst and those that depend on it" with scenarios {
  with_retake(() => {
    preview = run_tool("--identify roll/4.jpg=ben --identify 5.jpg=Cara").stdout
    expect preview.contains("3.jpg    Ben\n") and preview.contains("4.jpg    Ben (identified)\n")
    expect preview.contains("Nothing is in doubt.")
    expect run_tool("-i 4.jpg=Ann").stdout.contains("5.jpg    Ben\n")
    expect run_tool("-i 1.jpg=-").stdout.contains("1.jpg    nobody (identified)\n")
  })
}

test "leaving out a blurred retake doesn't make the next shot another piece" with scenarios {
  with_lesson("Ann,1\nBen,1\nCara,1\n", [0, 2, 4, 30], () => {
    expect run_tool("-i 2.jpg=-").stdout.contains("3.jpg    unsorted (Ann or Ben)\n")
    expect run_tool("-i 2.jpg=- -i 1.jpg=Ann -i 4.jpg=Cara") == CommandResult {
      stdout: """
        Burst  Taken                Picture  Goes to
            1  2027-01-06 09:00:00  1.jpg    Ann (identified)
               2027-01-06 09:00:04  3.jpg    Ann
            2  2027-01-06 09:00:30  4.jpg    Cara (identified)
            -  2027-01-06 09:00:02  2.jpg    nobody (identified)

        The sheet has 3 pieces and the roll has 2 bursts, which fit best with 0 retakes and 1 missed piece.
        Pictures for portfolios: 3. Unsorted: 0.
        No pictures for: Ben

        This is a preview. Add --copy to copy 3 pictures.

        Nothing is in doubt. Still, a retake can hide a missed piece, so glance over the list.

        """,
    }
  })
}

test "the suggested option quotes a name that has a space" with scenarios {
  with_lesson("Ann,1\n", [0], format: :tiff, () => {
    write_file("roll/my scan.png", "no capture time\n")
    expect run_tool() == CommandResult {
      stdout: """
        Burst  Taken                Picture      Goes to
            1  2027-01-06 09:00:00  1.tif        Ann
            -  unknown              my scan.png  unsorted (no capture time)

        The sheet has 1 piece and the roll has 1 burst, which fit best with 0 retakes and 0 missed pieces.
        Pictures for portfolios: 1. Unsorted: 1.

        This is a preview. Add --copy to copy 2 pictures.

        Identify my scan.png next (no capture time). Look at it, and add this to the command:
          --identify 'my scan.png'=NAME

        """,
    }
  })
}

test "the suggested option works whatever the picture and the pupil are called" with scenarios {
  pupil = each("Ann", "A=B")
  with_lesson("{pupil},1\n", [], () => {
    write_file(
      "roll/{each("size=large.jpg", "-1.jpg", "-a.jpg", "Ann's cat.jpg")}",
      "no capture time",
    )
    advice = run_tool().stdout.lines().last() else ""
    expect run_tool(advice.replace("NAME", pupil)).stdout.contains("{pupil} (identified)\n")
  })
}

test "a file of identified pictures works as the option does" with scenarios {
  with_retake(() => {
    write_file("known.csv", "Picture,Pupil\n1.jpg,-\n4.jpg, Ann\n")
    expect run_tool("--identified known.csv -i 4.jpg=Ann") == run_tool("-i 1.jpg=- -i 4.jpg=Ann")
    write_file("known.csv", "1.jpg,Ann\n4.jpg,Dev\n")
    expect run_tool("--identified known.csv")
      == refusal(1, `known.csv, line 2: the sheet has no pupil named "Dev"`)
  })
}

test "both of two files of answers count" with scenarios {
  with_two_files_of_answers(() => {
    expect run_tool("--identified a.csv --identified b.csv") == CommandResult {
      stdout: """
        Burst  Taken                Picture  Goes to
            1  2027-01-06 09:00:00  1.tif    Ann
            2  2027-01-06 09:00:30  2.tif    Ann (identified)
            3  2027-01-06 09:01:00  3.tif    Cara (identified)

        The sheet has 3 pieces and the roll has 3 bursts, which fit best with 1 retake and 1 missed piece.
        Pictures for portfolios: 3. Unsorted: 0.
        No pictures for: Ben

        This is a preview. Add --copy to copy 3 pictures.

        Nothing is in doubt. Still, a retake can hide a missed piece, so glance over the list.

        """,
    }
  })
}

test "files of answers are refused if they disagree, or one can't be read" with scenarios {
  with_two_files_of_answers(() => {
    expect run_tool("--identified gone.csv --identified b.csv --copy")
      == refusal(2, `"gone.csv": no such file or folder`)
    write_file("b.csv", "2.tif,Ben\n")
    expect run_tool("--identified a.csv --identified b.csv --copy")
      == refusal(1, "b.csv, line 1: 2.tif is identified twice, with different names")
    expect files_in("out") == ""
  })
}

test "a note beside an answer can have any punctuation" with scenarios {
  with_retake(() => {
    write_file("known.csv", "4.jpg,Ann,clay; ink; wool\n")
    expect run_tool("--identified known.csv") == run_tool("-i 4.jpg=Ann")
  })
}

test "a first answer isn't dropped because its picture is named like a heading" with scenarios {
  with_lesson("Ann,1\nBen,1\n", [], () => {
    name = each("photo.jpg", "Picture 1.jpg", "files.jpg")
    write_file("roll/{name}", photo(0))
    write_file("known.csv", "{each("", "File name,Whose\n", "Filename,Pupil\n")}{name},Ben\n")
    expect run_tool("--identified known.csv").stdout.contains("Ben (identified)\n")
  })
}

test "refuses identified pictures that it can't honor" with scenarios {
  with_retake(() => {
    expect run_tool("-i 9.jpg=Ann") == refusal(1, `the roll has no picture named "9.jpg"`)
    expect run_tool("-i 1.jpg=Ann -i 1.jpg=-")
      == refusal(1, "1.jpg is identified twice, with different names")
    expect run_tool("-i 5.jpg=Cara -i 6.jpg=Ann") == refusal(
      1,
      "6.jpg (Ann) was taken after 5.jpg (Cara), which goes against the sheet's order. "
        + "Check those two, or if Ann came up again, add a row for that turn",
    )

    write_file("sheet.csv", "Ann,2\nBen,1\nCara,1\nAnn,1\n")
    expect run_tool("-i 5.jpg=Cara -i 6.jpg=Ann").stdout.contains("Unsorted: 0.")
  })
}

test "answers that go against the sheet's order copy nothing" with scenarios {
  with_lesson("Ann,1\nBen,1\n", [0, 30], format: :tiff, () => {
    expect run_tool("--copy -i 1.tif=Ben -i 2.tif=Ann") == refusal(
      1,
      "2.tif (Ann) was taken after 1.tif (Ben), which goes against the sheet's order. "
        + "Check those two, or if Ann came up again, add a row for that turn",
    )

    expect files_in("out") == ""
  })
}

test "a refusal doesn't say that one of two pictures with the same time is later" with scenarios {
  with_lesson("Ann,1\nBen,1\n", [], () => {
    for name in ["9.jpg", "10.jpg"] { write_file("roll/{name}", photo(0)) }
    expect run_tool("-i 9.jpg=Ann -i 10.jpg=Ben") == refusal(
      1,
      "9.jpg (Ann) has the same time as 10.jpg (Ben) and is after it by name, which goes against "
        + "the sheet's order. Check those two, or rename one so that their names are in order",
    )
  })
}

type Said = ann | ben | nobody | retake
type PictureNumber = Int where 1 <= it <= 4
type Answers = List<(PictureNumber, Said)> where it.size <= 5

test "answers count alike, however they're spread over files and options" (answers: Answers)
    with scenarios {
  with_lesson("Ann,1\nBen,2\n", [0, 20, 40, 60], () => {
    var files: List<Text> = List.filled_by(3, _ => "Picture,Pupil\n".repeat(Sim.below(2)))
    var spread = List.filled_by(3, at => "--identified {at}.csv"), plain = List<Text>()
    for (number, said) in answers {
      picture = "{number}.jpg"
      (option, cell) = match said {
        :ann | :ben => ("-i {picture}={said.name}", "{said.name}")
        :nobody => ("-i {picture}=-", "-")
        :retake => ("--retake {picture}", ".retake")
      }

      plain.push(option)
      if edit files.get(Sim.below(4)) is some(rows) {
        rows.add("{picture},{cell}\n")
      } else {
        spread.insert(Sim.below(spread.size + 1), option)
      }
    }

    for at, rows in files { write_file("{at}.csv", rows) }
    (run, wanted) = (run_tool(spread.join(" ")), run_tool(plain.join(" ")))
    expect (run.exit_code, run.stdout) == (wanted.exit_code, wanted.stdout)
  })
}
