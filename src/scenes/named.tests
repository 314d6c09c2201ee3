// Copies that have a pupil's name in front, as --named makes them.
import server/scenarios { CommandResult, read_file_bytes, write_file }
import ../main { files_in, run_tool, settled_report, with_lesson, write_tiff }
import ../samples { photo }

fn with_ann_and_mary_jo(scene: fn()) {
  with_lesson("Ann,2\nMary Jo,1\n", [0, 30, 60], format: :tiff, scene)
}

const ann_and_mary_jo = """
  Burst  Taken                Picture  Goes to
      1  2027-01-06 09:00:00  1.tif    Ann
      2  2027-01-06 09:00:30  2.tif    Ann
      3  2027-01-06 09:01:00  3.tif    Mary Jo

  The sheet has 3 pieces and the roll has 3 bursts, which fit best with 0 retakes and 0 missed pieces.
  Pictures for portfolios: 3. Unsorted: 0.
  """

test "--named puts the pupil's name on each copy, and copies only once" with scenarios {
  with_ann_and_mary_jo(() => {
    expect run_tool("--named")
      == settled_report(ann_and_mary_jo, "This is a preview. Add --copy to copy 3 pictures.")
    expect run_tool("--named --copy") == settled_report(ann_and_mary_jo, "Copied 3 pictures.")
    expect run_tool("{each("--named", "")} --copy")
      == settled_report(ann_and_mary_jo, "The portfolios are up to date.")
    expect files_in("out") == "Ann/Ann - 1.tif Ann/Ann - 2.tif Mary Jo/Mary Jo - 3.tif"
  })
}

test "a named copy is numbered just if another file has its new name" with scenarios {
  with_ann_and_mary_jo(() => {
    write_tiff("out/Ann/Ann - 1.tif", "2026:12:30 09:00:00")
    write_tiff("out/Mary Jo/3.tif", "2026:12:30 09:00:00")
    expect run_tool("--named --copy") == settled_report(
      ann_and_mary_jo,
      "Ann has another Ann - 1.tif, so this one is named Ann - 1~2.tif.\nCopied 3 pictures.",
    )

    expect read_file_bytes("out/Ann/Ann - 1~2.tif") == read_file_bytes("roll/1.tif")
  })
}

test "a named copy is spelled as its folder is" with scenarios {
  with_ann_and_mary_jo(() => {
    write_file("sheet.csv", "ann,2\nMary Jo,1\n")
    write_tiff("out/Ann/Ann - 2.tif", "2026:12:30 09:00:00")
    write_tiff("out/Ann/Ann - 2~2.tif", "2026:12:23 09:00:00")
    expect run_tool("--named") == settled_report(
      ann_and_mary_jo.replace("Ann", "ann"),
      "Ann has another Ann - 2.tif, so this one is named Ann - 2~3.tif.\n"
        + "This is a preview. Add --copy to copy 3 pictures.",
    )
  })
}

test "--named leaves a picture that's already in its portfolio as it is" with scenarios {
  with_ann_and_mary_jo(() => {
    write_tiff("out/Ann/1.tif", "2027:01:06 09:00:00")
    expect run_tool("--named --copy") == settled_report(ann_and_mary_jo, "Copied 2 pictures.")
    expect files_in("out") == "Ann/1.tif Ann/Ann - 2.tif Mary Jo/Mary Jo - 3.tif"
  })
}

test "a picture only gets a pupil's name once it leaves unsorted" with scenarios {
  with_lesson("Ann,1\nBen,1\n", [0, 30, 60], format: :tiff, () => {
    folder = each("unsorted", "Unsorted")
    write_tiff("out/{folder}/2.tif", "2026:12:30 09:00:00")
    expect run_tool("--named --copy") == CommandResult {
      stdout: """
        Burst  Taken                Picture  Goes to
            1  2027-01-06 09:00:00  1.tif    Ann
            2  2027-01-06 09:00:30  2.tif    unsorted (Ann or Ben)
            3  2027-01-06 09:01:00  3.tif    Ben

        The sheet has 2 pieces and the roll has 3 bursts, which fit best with 1 retake and 0 missed pieces.
        Pictures for portfolios: 2. Unsorted: 1.

        {folder} has another 2.tif, so this one is named 2~2.tif.
        Copied 3 pictures.

        Identify 2.tif next (Ann or Ben). Look at it, and add this to the command:
          --identify 2.tif=NAME

        """,
    }

    expect run_tool("--named --copy -i 2.tif=Ann") == CommandResult {
      stdout: """
        Burst  Taken                Picture  Goes to
            1  2027-01-06 09:00:00  1.tif    Ann
            2  2027-01-06 09:00:30  2.tif    Ann (identified)
            3  2027-01-06 09:01:00  3.tif    Ben

        The sheet has 2 pieces and the roll has 3 bursts, which fit best with 1 retake and 0 missed pieces.
        Pictures for portfolios: 3. Unsorted: 0.

        Old copies removed from {folder}: 2~2.tif
        Copied 1 picture.

        Nothing is in doubt. Still, a retake can hide a missed piece, so glance over the list.

        """,
    }

    expect files_in("out") == "Ann/Ann - 1.tif Ann/Ann - 2.tif Ben/Ben - 3.tif {folder}/2.tif"
  })
}

test "a corrected name doesn't leave a named copy behind" with scenarios {
  with_lesson("Anne,1\n", [0], () => {
    _ = run_tool("--named --copy")
    write_file("sheet.csv", "Ann,1\n")
    _ = run_tool("--named --copy")
    expect files_in("out") == "Ann/Ann - 1.jpg"
  })
}

test "a named copy's number isn't one that another picture has" with scenarios {
  with_lesson("Ann,1\n", [0], () => {
    write_file("out/Ann/ANN - 1.JPG", photo(1))
    write_file("roll/1~2.jpg", photo(2))
    _ = run_tool("--named --copy")
    expect read_file_bytes("out/Ann/Ann - 1~2.jpg") == photo(2)
    expect read_file_bytes("out/Ann/Ann - 1~3.jpg") == photo(0)
  })
}

test "a named copy stays when the roll gains a picture of its name" with scenarios {
  with_lesson("Ann,1\n", [0], () => {
    _ = run_tool("--named --copy")
    write_file("roll/Ann - 1.jpg", photo(each(0, 1)))
    expect run_tool("--named --copy -i 'Ann - 1.jpg=-'").stdout.contains("up to date.")
    expect not run_tool("--named --copy").stdout.contains("has another")
    expect run_tool("--named --copy").stdout.contains("up to date.")
    expect read_file_bytes("out/Ann/Ann - 1.jpg") == photo(0)
  })
}

test "a copy with a pupil's name in front is kept or taken out like any other" with scenarios {
  pupil = each("Ann", "Ann - Marie", "Ann -", "Zoë B.~2")
  with_lesson("{pupil},1\nBen,1\n", [0], () => {
    name = "{each(pupil, pupil.lower_ascii())} - {each("1.jpg", "1~2.jpg")}"
    write_file("out/{pupil}/{name}", photo(0))
    expect run_tool("-i '1.jpg={pupil}' --copy").stdout.contains("The portfolios are up to date.")
    expect run_tool("-i 1.jpg=Ben --copy").stdout.contains("removed from {pupil}: {name}\n")
    expect files_in("out") == "Ben/1.jpg"
  })
}

test "a named copy is still found after it's moved by hand" with scenarios {
  with_lesson("Ann,1\nBen,1\n", [0], () => {
    write_file("out/{each("Ben", "unsorted")}/Ann - 1.jpg", photo(0))
    _ = run_tool("-i 1.jpg=Ann --copy")
    expect files_in("out") == "Ann/1.jpg"
  })
}

test "a copy with anything but a pupil's name in front is left alone" with scenarios {
  with_lesson("Ann,1\nBen,1\n", [0], () => {
    name = each("Sunset - 1.jpg", "unsorted - 1.jpg", "Ann - best - 1.jpg", "Ann-1.jpg")
    write_file("out/Ann/{name}", photo(0))
    _ = run_tool("-i 1.jpg=Ben --copy")
    expect files_in("out") == "Ann/{name} Ben/1.jpg"
  })
}
