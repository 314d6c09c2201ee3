// Making new copies, and taking old ones out of the folders where they no longer belong.
import server/scenarios { CommandResult, read_file_bytes, run_command, write_file }
import ../main { files_in, refusal, run_tool, with_lesson, with_retake, write_tiff }
import ../samples { photo }

test "copies only when asked, and only once" with scenarios {
  with_retake(() => {
    expect run_tool().exit_code == 0 and files_in("out") == ""
    expect run_tool("--copy").stdout.contains("\n\nCopied 6 pictures.\n\n")
    expect run_tool("--copy").stdout.contains("\n\nThe portfolios are up to date.\n\n")
    expect files_in("out")
      == "Ann/1.jpg Ann/2.jpg Cara/6.jpg unsorted/3.jpg unsorted/4.jpg unsorted/5.jpg"
    expect read_file_bytes("out/Cara/6.jpg") == photo(80)
    expect files_in("roll") == "1.jpg 2.jpg 3.jpg 4.jpg 5.jpg 6.jpg"
  })
}

test "an earlier lesson's picture with the same name is kept" with scenarios {
  with_lesson("ann,1\n", [0], () => {
    write_file("out/Ann/1.jpg", photo(1))
    write_file("out/Ann/1~2.JPG", photo(2))
    write_file("roll/1~3.jpg", photo(3))
    expect run_tool("--copy").stdout
      .contains("Ann has another 1.jpg, so this one is named 1~4.jpg.")
    expect run_tool("--copy").stdout.contains("\n\nThe portfolios are up to date.\n\n")
    expect files_in("out") == "Ann/1.jpg Ann/1~2.JPG Ann/1~3.jpg Ann/1~4.jpg"
    expect read_file_bytes("out/Ann/1.jpg") == photo(1)
    expect read_file_bytes("out/Ann/1~4.jpg") == photo(0)
  })
}

test "the roll and the portfolios can't overlap" with scenarios {
  with_retake(() => {
    expect run_command("roll sheet.csv {each("roll", "./roll/out", ".")} --copy")
      == refusal(1, "ROLL and OUT have to be separate folders, with neither inside the other")
  })
}

test "a file in the way of a portfolio stops it before any change" with scenarios {
  with_retake(() => {
    write_file("out/Cara", "")
    expect run_tool().exit_code == 2 and run_tool("--copy").exit_code == 3
    expect files_in("out") == "Cara"
  })
}

test "a file whose name differs by case doesn't hide a portfolio" with scenarios {
  with_lesson("ann,1\n", [0], () => {
    write_file("out/ANN", "a file, and not a folder")
    write_file("out/Ann/9.jpg", photo(9))
    expect run_tool("--copy").exit_code == 0
    expect files_in("out") == "ANN Ann/1.jpg Ann/9.jpg"
  })
}

test "a later answer takes a picture out of where it was" with scenarios {
  with_retake(() => {
    _ = run_tool("--copy")
    earlier = files_in("out")
    expect run_tool("-i 3.jpg=Ann").stdout
      .contains("Old copies to remove from unsorted: 3.jpg, 4.jpg, 5.jpg\n")
    expect files_in("out") == earlier
    expect run_tool("-i 3.jpg=Ann --copy").stdout
      .contains("Old copies removed from unsorted: 3.jpg, 4.jpg, 5.jpg\n")
    expect files_in("out") == "Ann/1.jpg Ann/2.jpg Ann/3.jpg Ann/4.jpg Ben/5.jpg Cara/6.jpg"
    _ = run_tool("-i 1.jpg=- -i 3.jpg=Ben -i 5.jpg=Cara --copy")
    expect files_in("out") == "Ann/2.jpg Ben/3.jpg Ben/4.jpg Cara/5.jpg Cara/6.jpg"
  })
}

test "a corrected name doesn't leave a picture in two portfolios" with scenarios {
  with_lesson("Anne,1\n", [0], () => {
    write_file("out/Anne/1.jpg", photo(1))
    _ = run_tool("--copy")
    write_file("sheet.csv", "Ann,1\n")
    _ = run_tool("--copy")
    expect files_in("out") == "Ann/1.jpg Anne/1.jpg"
    expect read_file_bytes("out/Anne/1.jpg") == photo(1)
  })
}

test "an old copy is found in a pupil's folder of either case" with scenarios {
  with_lesson("Ann,1\nCara,1\n", [0], () => {
    write_file("out/Ann/9.jpg", photo(9))
    write_file("out/ann/1.jpg", photo(0))
    write_file("out/ANN", "a file, and not a folder")
    expect run_tool("-i 1.jpg=Cara --copy").stdout.contains("Old copies removed from ann: 1.jpg\n")
    expect files_in("out") == "ANN Ann/9.jpg Cara/1.jpg"
  })
}

test "a numbered copy is still found after the roll gains a picture of that name" with scenarios {
  with_lesson("Ann,1\nBen,1\n", [0], () => {
    write_file("out/Ann/1.jpg", photo(1))
    _ = run_tool("-i 1.jpg=Ann --copy")
    write_file("roll/1~2.jpg", photo(20))
    _ = run_tool("-i 1.jpg=Ben --copy")
    expect files_in("out") == "Ann/1.jpg Ben/1.jpg Ben/1~2.jpg"
  })
}

test "a portfolio that needed no copies is still found after its name is corrected" with scenarios {
  with_lesson("Anne,1\n", [0], () => {
    write_file("out/Anne/1.jpg", photo(0))
    _ = run_tool("--copy")
    write_file("sheet.csv", "Ann,1\n")
    _ = run_tool("--copy")
    expect files_in("out") == "Ann/1.jpg"
  })
}

test "an old copy is taken out of a marked folder, but not out of an unmarked one" with scenarios {
  with_lesson("Ann,1\n", [0], format: :tiff, () => {
    write_file("out/Anne/.portfolio", "")
    for folder in ["Anne", "Exhibition"] { write_tiff("out/{folder}/1.tif", "2027:01:06 09:00:00") }
    expect run_tool("--copy") == CommandResult {
      stdout: """
        Burst  Taken                Picture  Goes to
            1  2027-01-06 09:00:00  1.tif    Ann

        The sheet has 1 piece and the roll has 1 burst, which fit best with 0 retakes and 0 missed pieces.
        Pictures for portfolios: 1. Unsorted: 0.

        Old copies removed from Anne: 1.tif
        Copied 1 picture.

        Nothing is in doubt. Still, a retake can hide a missed piece, so glance over the list.

        """,
    }

    expect files_in("out") == "Ann/1.tif Exhibition/1.tif"
    expect read_file_bytes("out/Exhibition/1.tif") == read_file_bytes("roll/1.tif")
  })
}

test "an edited copy and the teacher's own folders are left alone" with scenarios {
  with_lesson("Ann,1\nBen,1\n", [0], () => {
    write_file("out/Exhibition/1.jpg", photo(0))
    _ = run_tool("-i 1.jpg=Ann --copy")
    write_file("out/Ann/1.jpg", photo(0, "cropped"))
    _ = run_tool("-i 1.jpg=Ben --copy")
    expect files_in("out") == "Ann/1.jpg Ben/1.jpg Exhibition/1.jpg"
    expect read_file_bytes("out/Ann/1.jpg") == photo(0, "cropped")
  })
}
