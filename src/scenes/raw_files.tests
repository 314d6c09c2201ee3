// A raw file goes with its JPEG.
import sim
import server/scenarios { CommandResult, write_file }
import ../main { TwoSecondSteps, files_in, run_tool, with_lesson }
import ../samples { photo }

test "a raw file stays with its JPEG when their burst is broken up" with scenarios {
  with_lesson("Ann,2\nBen,1\n", [0, 2], () => {
    write_file("roll/2.dng", photo(2, "raw"))
    preview = run_tool("-i 1.jpg=Ann -i 2.jpg=Ben --burst {each("piece", "turn")}").stdout
    expect preview.contains("2.dng    Ben\n")
    expect preview.contains("0 retakes and 1 missed piece.")
  })
}

test "a raw file with no capture time is filed with its JPEG" with scenarios {
  with_lesson("Ann,1\nBen,1\n", [0, 20], () => {
    for number in 1..=3 { write_file("roll/{number}.cr3", "raw {number}") }
    expect run_tool() == CommandResult {
      stdout: """
        Burst  Taken                Picture  Goes to
            1  2027-01-06 09:00:00  1.cr3    Ann
               2027-01-06 09:00:00  1.jpg    Ann
            2  2027-01-06 09:00:20  2.cr3    Ben
               2027-01-06 09:00:20  2.jpg    Ben
            -  unknown              3.cr3    unsorted (no capture time)

        The sheet has 2 pieces and the roll has 2 bursts, which fit best with 0 retakes and 0 missed pieces.
        Pictures for portfolios: 4. Unsorted: 1.

        This is a preview. Add --copy to copy 5 pictures.

        Identify 3.cr3 next (no capture time). Look at it, and add this to the command:
          --identify 3.cr3=NAME

        """,
    }
  })
}

test "a raw file is copied with its JPEG, and stays if just the JPEG is left out" with scenarios {
  with_lesson("Ann,1\nBen,1\n", [0, 20], () => {
    write_file("roll/2.cr3", "raw")
    _ = run_tool("-i 2.jpg=Ann --copy")
    expect files_in("out") == "Ann/1.jpg Ann/2.cr3 Ann/2.jpg"
    _ = run_tool("-i 2.jpg=- --copy")
    expect files_in("out") == "Ann/1.jpg Ben/2.cr3"
  })
}

type PausesBetweenPairs = List<TwoSecondSteps> where 1 <= it.size <= 5

test "an undated raw file is sorted just as if it had its JPEG's time" (pauses: PausesBetweenPairs)
    with scenarios {
  with_lesson("Ann,2\nBen,{Sim.below(2)}\nCara,1\n", [], () => {
    var times = List<Int>(), options = "--burst {sim.one_of(["piece", "turn"])}"
    for at, steps in pauses {
      times.push((times.last() else 0) + 2 * steps)
      write_file("roll/{at}.jpg", photo(times[at]))
      write_file("roll/{at}.cr3", "raw {at}")
      if Sim.below(3) == 0 {
        options.add(" -i {at}.{sim.one_of(["jpg", "cr3"])}={sim.one_of(["Ann", "Ben", "-"])}")
      }
    }

    undated = run_tool(options)
    for at, seconds in times { write_file("roll/{at}.cr3", photo(seconds, "raw")) }
    expect undated == run_tool(options)
  })
}
