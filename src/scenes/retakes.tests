// Tying a retake to the shot before it, with --retake.
import sim
import server/scenarios { CommandResult, write_file }
import ../main { TwoSecondSteps, files_in, refusal, run_tool, with_lesson, with_slow_retake }
import ../model
import ../samples { photo }
import ../sorting { Picture }

test "--retake takes the pictures back from the neighbors" with scenarios {
  with_slow_retake(() => {
    expect run_tool("--copy").exit_code == 0
    expect run_tool("--copy --retake 2.tif -i 3.tif=Ben") == CommandResult {
      stdout: """
        Burst  Taken                Picture  Goes to
            1  2027-01-06 09:00:00  1.tif    Ann
               2027-01-06 09:00:06  2.tif    Ann
            2  2027-01-06 09:00:36  3.tif    Ben (identified)
            3  2027-01-06 09:01:06  4.tif    unsorted (Cara or Dev)

        The sheet has 4 pieces and the roll has 3 bursts, which fit best with 0 retakes and 1 missed piece.
        Pictures for portfolios: 3. Unsorted: 1.

        Old copies removed from Ben: 2.tif
        Old copies removed from Cara: 3.tif
        Old copies removed from Dev: 4.tif
        Copied 3 pictures.

        Identify 4.tif next (Cara or Dev). Look at it, and add this to the command:
          --identify 4.tif=NAME

        """,
    }

    expect run_tool("--retake 2.tif -i 1.tif=Ann -i 2.tif=Ben --copy") == refusal(
      1,
      "1.tif (Ann) and 2.tif (Ben) are tied as one piece, but identified as different pupils'. "
        + "Check those two, and the retakes that tie them",
    )

    expect files_in("out") == "Ann/1.tif Ann/2.tif Ben/3.tif unsorted/4.tif"
  })
}

test "a raw file ties its whole shot, even to one that's left out" with scenarios {
  with_lesson("Ann,1\nBen,1\n", [0, 30, 50, 70], format: :tiff, () => {
    write_file("roll/3.cr3", "raw 3.cr3")
    write_file("answers.csv", "2.tif,-\n3.cr3,.retake\n")
    expect run_tool("--identified answers.csv --retake roll/4.tif") == CommandResult {
      stdout: """
        Burst  Taken                Picture  Goes to
            1  2027-01-06 09:00:00  1.tif    Ann
            2  2027-01-06 09:00:50  3.cr3    Ben
               2027-01-06 09:00:50  3.tif    Ben
               2027-01-06 09:01:10  4.tif    Ben
            -  2027-01-06 09:00:30  2.tif    nobody (identified)

        The sheet has 2 pieces and the roll has 2 bursts, which fit best with 0 retakes and 0 missed pieces.
        Pictures for portfolios: 4. Unsorted: 0.
        3.cr3 is a retake only of pictures that are left out. If it shows the piece in 1.tif, add --retake 2.tif too.

        This is a preview. Add --copy to copy 4 pictures.

        Nothing is in doubt. Still, a retake can hide a missed piece, so glance over the list.

        """,
    }
  })
}

test "with --burst turn, a retake is no further piece" with scenarios {
  with_lesson("Ann,2\nBen,1\n", [0, 5, 25, 85], format: :tiff, () => {
    expect run_tool("--burst turn --retake 3.tif") == CommandResult {
      stdout: """
        Burst  Taken                Picture  Goes to
            1  2027-01-06 09:00:00  1.tif    Ann
               2027-01-06 09:00:05  2.tif    Ann
               2027-01-06 09:00:25  3.tif    Ann
            2  2027-01-06 09:01:25  4.tif    Ben

        The sheet has 3 pieces and the roll has 2 bursts, which fit best with 0 retakes and 0 missed pieces.
        Pictures for portfolios: 4. Unsorted: 0.

        This is a preview. Add --copy to copy 4 pictures.

        Nothing is in doubt. Still, a retake can hide a missed piece, so glance over the list.

        """,
    }
  })
}

test "a retake can be said twice, and be identified or left out too" with scenarios {
  with_slow_retake(() => {
    whose = each("Ben", "-")
    once = run_tool("--retake 2.tif -i 2.tif={whose}")
    expect once.stdout.contains(if whose == "-" { "2.tif    nobody" } else { "1.tif    Ben\n" })
    write_file("known.csv", "2.tif,.retake\n2.tif,{whose}\n2.tif, .retake\n")
    expect run_tool("--identified known.csv {each("", "--retake 2.tif --retake 2.tif")}") == once
  })
}

test "refuses a retake that has no shot before it" with scenarios {
  with_slow_retake(() => {
    for name in ["1.xyz.cr3", "1.cr3"] { write_file("roll/{name}", "raw") }
    (picture, message) = each(
      ("9.tif", `the roll has no picture named "9.tif"`),
      ("1.xyz.cr3", "1.xyz.cr3 can't be a retake, since it has no capture time"),
      ("1.tif", "1.tif can't be a retake, since no picture was taken before it"),
      ("1.cr3", "1.cr3 can't be a retake, since no picture was taken before it"),
    )

    expect run_tool("--retake {picture} --copy") == refusal(1, message)
    write_file("known.csv", "2.tif,.retake\n{picture},.retake\n")
    expect run_tool("--identified known.csv --copy") == refusal(1, "known.csv, line 2: {message}")
    expect files_in("out") == ""
    expect run_tool("-i 1.tif=- -i 1.cr3=- --retake 2.tif").exit_code == 0
  })
}

test "says when a retake is tied only to a blur that's left out" with scenarios {
  with_lesson("Ann,1\nBen,1\nCara,1\n", [0, 10, 40], format: :tiff, () => {
    write_file("roll/x.tif", photo(5, format: :tiff))
    expect run_tool("-i x.tif=- --retake 2.tif") == CommandResult {
      stdout: """
        Burst  Taken                Picture  Goes to
            1  2027-01-06 09:00:00  1.tif    Ann
            2  2027-01-06 09:00:10  2.tif    Ben
            3  2027-01-06 09:00:40  3.tif    Cara
            -  2027-01-06 09:00:05  x.tif    nobody (identified)

        The sheet has 3 pieces and the roll has 3 bursts, which fit best with 0 retakes and 0 missed pieces.
        Pictures for portfolios: 3. Unsorted: 0.
        2.tif is a retake only of pictures that are left out. If it shows the piece in 1.tif, add --retake x.tif too.

        This is a preview. Add --copy to copy 3 pictures.

        Nothing is in doubt. Still, a retake can hide a missed piece, so glance over the list.

        """,
    }

    joined = run_tool("-i x.tif=- --retake 2.tif --retake x.tif").stdout
    expect joined.contains("\n       2027-01-06 09:00:10  2.tif") and not joined.contains("only of")
  })
}

test "a retake that joins nothing names its chain's start, unless it's in the first burst"
    with scenarios {
  with_lesson("Ann,1\nBen,1\n", [5, 7, 45], format: :tiff, () => {
    for (name, seconds) in [("w.tif", 0), ("x.tif", 35), ("y.tif", 40)] {
      write_file("roll/{name}", photo(seconds, format: :tiff))
    }

    write_file("roll/notes.txt", "clay\n")
    write_file(
      "answers.csv",
      "w.tif,-\nx.tif,-\ny.tif,-\n1.tif,.retake\ny.tif,.retake\n3.tif,.retake\n",
    )

    expect run_tool("--identified answers.csv") == CommandResult {
      stdout: """
        Burst  Taken                Picture  Goes to
            1  2027-01-06 09:00:05  1.tif    Ann
               2027-01-06 09:00:07  2.tif    Ann
            2  2027-01-06 09:00:45  3.tif    Ben
            -  2027-01-06 09:00:00  w.tif    nobody (identified)
            -  2027-01-06 09:00:35  x.tif    nobody (identified)
            -  2027-01-06 09:00:40  y.tif    nobody (identified)

        The sheet has 2 pieces and the roll has 2 bursts, which fit best with 0 retakes and 0 missed pieces.
        Pictures for portfolios: 3. Unsorted: 0.
        Skipped, as not picture files: notes.txt
        3.tif is a retake only of pictures that are left out. If it shows the piece in 2.tif, add --retake x.tif too.

        This is a preview. Add --copy to copy 3 pictures.

        Nothing is in doubt. Still, a retake can hide a missed piece, so glance over the list.

        """,
    }
  })
}

type Mark = plain | retake | left_out | left_out_retake | retake_of_bens
type MarkedRoll = List<(TwoSecondSteps, Mark)> where 2 <= it.size <= 7

// The names are in the opposite order to the times.
fn shoot_marked(marks: MarkedRoll) -> List<Picture> {
  var pictures = List<Picture>(), seconds = 0
  for at, (steps, mark) in marks {
    if at > 0 { seconds += 2 * steps }
    name = "{9 - at}.tif"
    write_file("roll/{name}", photo(seconds, format: :tiff))
    pictures.insert(0, Picture {
      name,
      taken: Moment.from_seconds(seconds),
      identity: match mark {
        :plain | :retake => :unknown
        :left_out | :left_out_retake => :nobody
        :retake_of_bens => :pupil(1)
      },
      is_retake: seconds > 0 and mark is :retake | :left_out_retake | :retake_of_bens,
    })
  }

  pictures
}

fn answers_for(picture: Picture) -> Text {
  whose: Text = match picture.identity {
    :unknown => ""
    :nobody => " -i {picture.name}=-"
    :pupil(_) => " -i {picture.name}=Ben"
  }

  if picture.is_retake { "{whose} --retake {picture.name}" } else { whose }
}

test "a retake joins the picture before it, or I'm told how to join them" (marks: MarkedRoll)
    with scenarios {
  with_lesson("Ann,1\nBen,2\n", [], () => {
    var pictures = shoot_marked(marks)
    subject = sim.one_of(["piece", "turn"])

    // The teacher follows the first line each time, and that has to come to an end.
    for _ in marks {
      run = run_tool("--burst {subject} --gap 3s" + pictures.map(answers_for).join(""))
      loose = model.loose_retakes(pictures, 3s)
      lines = loose.map(((first, last, start)) => {
        "{pictures[first].name} is a retake only of pictures that are left out. If it shows the "
          + "piece in {pictures[last].name}, add --retake {pictures[start].name} too.\n"
      })

      expect run.exit_code == 0 and run.stdout.count(" is a retake ") == lines.size
      expect run.stdout.contains("\n{lines.join("")}\nTh")
      (_, _, start) = loose.first() else return
      pictures[start].is_retake = true
    }

    expect false
  })
}
