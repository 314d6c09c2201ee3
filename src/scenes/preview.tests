// The table and the summary, and how --gap and --burst change them.
import server/scenarios { CommandResult, write_file }
import ../main { run_tool, with_lesson, with_retake }

test "previews where each picture goes" with scenarios {
  with_retake(() => {
    expect run_tool() == CommandResult {
      stdout: """
        Burst  Taken                Picture  Goes to
            1  2027-01-06 09:00:00  1.jpg    Ann
            2  2027-01-06 09:00:20  2.jpg    Ann
            3  2027-01-06 09:00:40  3.jpg    unsorted (Ann or Ben)
               2027-01-06 09:00:42  4.jpg    unsorted (Ann or Ben)
            4  2027-01-06 09:01:00  5.jpg    unsorted (Ben or Cara)
            5  2027-01-06 09:01:20  6.jpg    Cara

        The sheet has 4 pieces and the roll has 5 bursts, which fit best with 1 retake and 0 missed pieces.
        Pictures for portfolios: 3. Unsorted: 3.

        This is a preview. Add --copy to copy 6 pictures.

        Identify 3.jpg next (Ann or Ben). Look at it, and add this to the command:
          --identify 3.jpg=NAME

        """,
    }
  })
}

test "--gap sets how long a pause ends a burst" with scenarios {
  with_lesson("Ann,1\nBen,1\n", [0, 8, 40], () => {
    expect run_tool().stdout.contains("Unsorted: 1.")
    expect run_tool("--gap 10s").stdout.contains("Unsorted: 0.")
  })
}

test "a pause of just the gap doesn't end a burst, and a second more does" with scenarios {
  with_lesson("Ann,1\nBen,1\n", [0, 10, 21], format: :tiff, () => {
    expect run_tool("--gap 10s") == CommandResult {
      stdout: """
        Burst  Taken                Picture  Goes to
            1  2027-01-06 09:00:00  1.tif    Ann
               2027-01-06 09:00:10  2.tif    Ann
            2  2027-01-06 09:00:21  3.tif    Ben

        The sheet has 2 pieces and the roll has 2 bursts, which fit best with 0 retakes and 0 missed pieces.
        Pictures for portfolios: 3. Unsorted: 0.

        This is a preview. Add --copy to copy 3 pictures.

        Nothing is in doubt. Still, a retake can hide a missed piece, so glance over the list.

        """,
    }
  })
}

test "with --burst turn, the sizes of the bursts show who missed a turn" with scenarios {
  with_lesson("Ann,2\nBen,1\nCara,3\n", [0, 10, 60, 70, 70, 80], () => {
    preview = run_tool("--burst turn").stdout
    expect preview.contains("2 bursts, which fit best with 0 retakes and 1 missed piece.")
    expect preview.contains("Unsorted: 0.\nNo pictures for: Ben\n")
  })
}

test "with --burst turn, the gap is 15s" with scenarios {
  with_lesson("Ann,2\nBen,1\nCara,3\n", [0, 15, 31, 40, 50], format: :tiff, () => {
    expect run_tool("--burst turn") == CommandResult {
      stdout: """
        Burst  Taken                Picture  Goes to
            1  2027-01-06 09:00:00  1.tif    Ann
               2027-01-06 09:00:15  2.tif    Ann
            2  2027-01-06 09:00:31  3.tif    Cara
               2027-01-06 09:00:40  4.tif    Cara
               2027-01-06 09:00:50  5.tif    Cara

        The sheet has 6 pieces and the roll has 2 bursts, which fit best with 0 retakes and 1 missed piece.
        Pictures for portfolios: 5. Unsorted: 0.
        No pictures for: Ben

        This is a preview. Add --copy to copy 5 pictures.

        Nothing is in doubt. Still, a retake can hide a missed piece, so glance over the list.

        """,
    }
  })
}

test "points out what the teacher may not expect" with scenarios {
  with_lesson("Ann,1\nBen,0\nann,1\n", [0, 20], () => {
    for name in ["scan.PNG", "clip.mov", "._1.jpg", "old.jpg/7.jpg"] {
      write_file("roll/{name}", "?")
    }

    preview = run_tool().stdout
    expect preview.contains("-  unknown              scan.PNG  unsorted (no capture time)\n")
    expect preview.contains("Identify scan.PNG next (no capture time).")
    expect preview.contains("No pictures for: Ben\n")
    expect preview.contains("In several rows, taken as one pupil: Ann\n")
    expect preview.contains("Skipped, as not picture files: clip.mov, old.jpg\n")
  })
}

test "shortens a long list of candidates" with scenarios {
  with_lesson("A,1\nB,1\nC,1\nD,1\nE,1\n", [0], () => {
    expect run_tool().stdout.contains("unsorted (one of 5, from A to E)")
  })
}

test "the question shortens a long list of candidates too" with scenarios {
  with_lesson("Ann,1\nBen,1\nCara,1\nDev,1\nEve,1\n", [0], format: :tiff, () => {
    expect run_tool() == CommandResult {
      stdout: """
        Burst  Taken                Picture  Goes to
            1  2027-01-06 09:00:00  1.tif    unsorted (one of 5, from Ann to Eve)

        The sheet has 5 pieces and the roll has 1 burst, which fit best with 0 retakes and 4 missed pieces.
        Pictures for portfolios: 0. Unsorted: 1.

        This is a preview. Add --copy to copy 1 picture.

        Identify 1.tif next (one of 5, from Ann to Eve). Look at it, and add this to the command:
          --identify 1.tif=NAME

        """,
    }
  })
}
