// Asking about suspect pauses, and --short.
import sim
import server/scenarios { CommandResult, write_file }
import ../main { all_files, files_in, run_tool, with_lesson, with_slow_retake }
import ../samples { photo }

test "asks about a short pause between two pupils, and files as usual" with scenarios {
  with_slow_retake(() => {
    expect run_tool("--copy") == CommandResult {
      stdout: """
        Burst  Taken                Picture  Goes to
            1  2027-01-06 09:00:00  1.tif    Ann
            2  2027-01-06 09:00:06  2.tif    Ben
            3  2027-01-06 09:00:36  3.tif    Cara
            4  2027-01-06 09:01:06  4.tif    Dev

        The sheet has 4 pieces and the roll has 4 bursts, which fit best with 0 retakes and 0 missed pieces.
        Pictures for portfolios: 4. Unsorted: 0.

        Copied 4 pictures.

        Check 2.tif (Ben), taken only 6s after 1.tif (Ann). If they show one piece, add this to the command:
          --retake 2.tif
        Otherwise, add these:
          --identify 1.tif=NAME --identify 2.tif=NAME

        """,
    }

    expect files_in("out") == "Ann/1.tif Ben/2.tif Cara/3.tif Dev/4.tif"
  })
}

test "identifying both pictures, or a lower limit, settles a short pause" with scenarios {
  with_slow_retake(() => {
    (options, mark) = each(("-i 1.tif=Ann -i 2.tif=Ben", " (identified)"), ("--short 6s", ""))
    expect run_tool(options) == CommandResult {
      stdout: """
        Burst  Taken                Picture  Goes to
            1  2027-01-06 09:00:00  1.tif    Ann{mark}
            2  2027-01-06 09:00:06  2.tif    Ben{mark}
            3  2027-01-06 09:00:36  3.tif    Cara
            4  2027-01-06 09:01:06  4.tif    Dev

        The sheet has 4 pieces and the roll has 4 bursts, which fit best with 0 retakes and 0 missed pieces.
        Pictures for portfolios: 4. Unsorted: 0.

        This is a preview. Add --copy to copy 4 pictures.

        Nothing is in doubt. Still, a retake can hide a missed piece, so glance over the list.

        """,
    }
  })
}

test "a shorter pause within one pupil's work doesn't hide one between two" with scenarios {
  with_lesson("Ann,7\nBen,1\nCara,1\n", [0, 4, 8, 12, 16, 20, 24, 114, 184], format: :tiff, () => {
    expect run_tool().stdout.contains("Nothing is in doubt.")
    expect run_tool("--short 2m").stdout.contains("Check 9.tif (Cara), taken only 70s after 8.tif")
    expect run_tool("--short 2m -i 8.tif=Ben -i 9.tif=Cara").stdout
      .contains("Check 8.tif (Ben), taken only 90s after 7.tif (Ann).")
    expect run_tool("--short 2m --burst turn").stdout.contains("Nothing is in doubt.")
  })
}

test "a slow retake within one pupil's work isn't asked about, but can be said" with scenarios {
  with_lesson("Ann,2\nBen,1\nCara,1\n", [0, 6, 36, 66], format: :tiff, () => {
    preview = run_tool().stdout
    expect preview.contains("3.tif    Ben\n") and preview.contains("Nothing is in doubt.")
    expect run_tool("--retake 2.tif").stdout.contains("3.tif    unsorted (Ann or Ben)\n")
  })
}

test "a pause is printed in whole seconds, rounded down" with scenarios {
  with_lesson("Ann,1\nBen,1\n", [0], format: :tiff, () => {
    tags = [samples.taken("2027:01:06 09:00:05"), samples.fraction("999")]
    write_file("roll/2.tif", samples.tiff(tags))
    expect run_tool("--short 6s").stdout.contains("taken only 5s after")
    expect run_tool("--short 5999ms").stdout.contains("Nothing is in doubt.")
  })
}

test "lists possible retakes while pictures wait" with scenarios {
  with_lesson("Ann,2\nBen,1\nCara,1\n", [0, 8, 28, 33, 63], format: :tiff, () => {
    expect run_tool() == CommandResult {
      stdout: """
        Burst  Taken                Picture  Goes to
            1  2027-01-06 09:00:00  1.tif    Ann
            2  2027-01-06 09:00:08  2.tif    Ann
            3  2027-01-06 09:00:28  3.tif    unsorted (Ann or Ben)
            4  2027-01-06 09:00:33  4.tif    unsorted (Ben or Cara)
            5  2027-01-06 09:01:03  5.tif    Cara

        The sheet has 4 pieces and the roll has 5 bursts, which fit best with 1 retake and 0 missed pieces.
        Pictures for portfolios: 3. Unsorted: 2.

        This is a preview. Add --copy to copy 5 pictures.

        Possible retakes: 4.tif (5s after 3.tif), 2.tif (8s after 1.tif)
        For each that is one, add --retake and its name.
        Identify 3.tif next (Ann or Ben). Look at it, and add this to the command:
          --identify 3.tif=NAME

        """,
    }

    expect run_tool("--retake 4.tif").stdout.contains("Nothing is in doubt.")
  })
}

test "five possible retakes are listed at most, and only if a retake is counted" with scenarios {
  with_lesson("Ann,2\n", [0, 9, 13, 21, 25, 32, 38, 68], format: :tiff, () => {
    write_file("roll/scan.png", "no capture time")
    expect run_tool("--short 10s").stdout.contains(
      "\n\nPossible retakes: 3.tif (4s after 2.tif), 5.tif (4s after 4.tif), 7.tif (6s after 6.tif), "
        + "6.tif (7s after 5.tif), 4.tif (8s after 3.tif)\nFor each"
    )

    write_file("sheet.csv", "Ann,{each(8, 9)}\n")
    expect run_tool("--short 10s").stdout.contains("\n\nIdentify scan.png next")
  })
}

// A pause is 1s and some steps of 4s, so that it may be under the gap or either side of the limit.
type FourSecondSteps = Int where 0 <= it <= 3
type Pauses = List<FourSecondSteps> where 1 <= it.size <= 5

test "--short changes nothing but the advice" (pauses: Pauses) with scenarios {
  with_lesson("Ann,{1 + Sim.below(2)}\nBen,1\nCara,1\n", [0], () => {
    var seconds = 0, options = ""
    for at, steps in pauses {
      seconds += 1 + 4 * steps
      write_file("roll/{at + 2}.jpg", photo(seconds))
      options.add(sim.one_of(["", "", " --retake {at + 2}.jpg", " -i {at + 2}.jpg=Ben"]))
    }

    (usual, _) = run_tool("{options} --copy").stdout.cut_text("\n\nCopied")
    filed = all_files()
    run = run_tool("{options} --copy --short {sim.one_of(["0s", "6s", "1h"])}")
    expect run.stdout.starts_with("{usual}\n\nThe portfolios are up to date.\n\n")
    expect all_files() == filed
  })
}
