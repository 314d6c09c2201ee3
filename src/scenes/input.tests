// Reading the roll and the sheet, and refusing a roll that has two lessons.
import server/scenarios { CommandResult, remove_file, run_command, write_file }
import ../main { files_in, refusal, run_tool, with_lesson, with_retake, write_tiff }
import ../samples { photo }

test "previews a spreadsheet's sheet, and passes over a hidden picture" with scenarios {
  rows = "Name;Pieces\nLee, Ann;1;clay\nBen;0\nCara;1\nlee, ann;1\n"
  with_lesson(rows, [0, 30, 60], format: :tiff, () => {
    write_file("roll/clip.mov", "a film\n")
    write_file("roll/.hidden.tif", photo(90, format: :tiff))
    expect run_tool() == CommandResult {
      stdout: """
        Burst  Taken                Picture  Goes to
            1  2027-01-06 09:00:00  1.tif    Lee, Ann
            2  2027-01-06 09:00:30  2.tif    Cara
            3  2027-01-06 09:01:00  3.tif    Lee, Ann

        The sheet has 3 pieces and the roll has 3 bursts, which fit best with 0 retakes and 0 missed pieces.
        Pictures for portfolios: 3. Unsorted: 0.
        No pictures for: Ben
        In several rows, taken as one pupil: Lee, Ann
        Skipped, as not picture files: clip.mov

        This is a preview. Add --copy to copy 3 pictures.

        Nothing is in doubt. Still, a retake can hide a missed piece, so glance over the list.

        """,
    }
  })
}

test "finds a capture time far into a file" with scenarios {
  with_lesson("Ann,1\n", [], () => {
    padding = samples.segment(0xe2, List.filled(60_000, u8(0)))
    block = samples.tiff([samples.taken("2027:01:06 10:00:00")])
    write_file("roll/big.jpg", samples.jpeg(block, before: List.filled(5, padding).join([])))
    expect run_tool().stdout.contains("2027-01-06 10:00:00  big.jpg  Ann")
  })
}

test "reads all of a capture time that's split by the end of the first read" with scenarios {
  with_lesson("Ann,1\nBen,1\n", [], () => {
    tags = [samples.taken("2027:01:06 10:00:00"), samples.fraction("900000")]
    padding = 256 * 1024 + 3 - samples.tiff(tags).size
    write_file("roll/1.dng", samples.tiff(tags, padding: padding))
    write_file("roll/2.dng", samples.tiff([tags[0], samples.fraction("1")]))
    expect run_tool("--gap 0s").stdout.contains("1.dng    Ben\n")
  })
}

test "refuses input that it can't use" with scenarios {
  with_retake(() => {
    expect run_command("gone sheet.csv out") == refusal(2, `"gone": no such file or folder`)
    expect run_command("roll gone.csv out") == refusal(2, `"gone.csv": no such file or folder`)
    write_file("notes/a.txt", "")
    expect run_command("notes sheet.csv out")
      == refusal(1, "there are no pictures directly in notes")
    write_file("sheet.csv", "Ann,2\nBen\n")
    expect run_tool()
      == refusal(1, "sheet.csv, line 2: expected a name and a number of pieces, as in Ann,2")
    write_file("sheet.csv", "Name,Pieces\n")
    expect run_tool() == refusal(1, "the sheet doesn't list any pieces")
  })
}

test "a first row with a bad count is refused, even if it starts like a heading" with scenarios {
  with_lesson("Student A,two\nBen,1\n", [0, 30], format: :tiff, () => {
    expect run_tool("--copy")
      == refusal(1, "sheet.csv, line 1: expected a name and a number of pieces, as in Ann,2")
    expect files_in("out") == ""
  })
}

test "last week's pictures stay with their pupils if they're still in the roll" with scenarios {
  with_lesson("Ann,1\nBen,1\n", [], () => {
    write_tiff("roll/1.tif", "2027:01:06 09:00:00")
    write_tiff("roll/2.tif", "2027:01:06 09:00:20")
    expect run_tool("--copy").exit_code == 0 and files_in("out") == "Ann/1.tif Ben/2.tif"

    write_file("sheet.csv", "Cara,1\nDev,1\n")
    write_tiff("roll/3.tif", "2027:01:13 09:00:00")
    write_tiff("roll/4.tif", "2027:01:13 09:00:20")
    run = run_tool(each("--copy", "--copy -i 1.tif=- -i 2.tif=-", ""))
    expect files_in("out") == "Ann/1.tif Ben/2.tif"
    expect run == refusal(
      1,
      "the roll has a pause of more than 30 minutes, between 2.tif (2027-01-06 09:00:20) and "
        + "3.tif (2027-01-13 09:00:00). Move the other lesson's pictures out of the roll, or add "
        + "--one-lesson if this sheet covers them all",
    )

    for name in ["1.tif", "2.tif"] { remove_file("roll/{name}") }
    expect run_tool("--copy").exit_code == 0
    expect files_in("out") == "Ann/1.tif Ben/2.tif Cara/3.tif Dev/4.tif"
  })
}

test "a pause of just 30 minutes is accepted, even over midnight" with scenarios {
  with_lesson("Ann,1\nBen,1\n", [], () => {
    write_tiff("roll/1.tif", "2027:01:06 23:45:00")
    write_tiff("roll/2.tif", "2027:01:07 00:15:00")
    expect run_tool().stdout.contains("    2  2027-01-07 00:15:00  2.tif    Ben\n")
    expect run_tool("--one-lesson") == run_tool()
  })
}

test "only --one-lesson lets a longer pause through" with scenarios {
  with_lesson("Ann,1\nBen,1\n", [0, 1801], () => {
    run = run_tool(each("", "--copy", "--gap 2h", "--burst turn", "-i 1.jpg=Ben -i 2.jpg=Ann"))
    expect run.exit_code == 1 and run.stdout == "" and run.stderr.contains("--one-lesson")
    expect run_tool("--one-lesson").stdout.contains("    2  2027-01-06 09:30:01  2.jpg    Ben\n")
    expect files_in("out") == ""
    expect run_tool("--one-lesson --copy").exit_code == 0
    expect files_in("out") == "Ann/1.jpg Ben/2.jpg"
  })
}
