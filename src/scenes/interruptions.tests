// Runs that overlap, or are cut short.
import sim
import server/scenarios { check_concurrent, read_file_bytes, run_command, write_file }
import ../ledger
import ../main { all_files, files_in, run_tool, with_lesson }
import ../samples { photo }

// Ann has 1.jpg and 2.jpg from an earlier run, and this gives 2.jpg and 3.jpg to Ben.
const correction = "roll sheet.csv out -i 2.jpg=Ben --copy"

fn with_earlier_run(scene: fn()) {
  with_lesson("Ann,1\nBen,1\n", [0, 20], () => {
    expect run_tool("-i 2.jpg=Ann --copy").exit_code == 0
    write_file("roll/3.jpg", photo(40))
    scene()
  })
}

test "two runs at once act as if one ran after the other" with scenarios {
  other = "roll sheet.csv out --copy {each("", "--named")}"
  with_earlier_run(() => check_concurrent(correction, other))
}

test "whatever cuts a run short, no picture is shared, and the next run finishes" with scenarios {
  with_earlier_run(() => {
    simulate(() => { _ = run_command(correction) })
    expect read_file_bytes("out/Ann/2.jpg") is none or read_file_bytes("out/Ben/2.jpg") is none
    expect run_command(correction).exit_code == 0
    expect files_in("out") == "Ann/1.jpg Ben/2.jpg Ben/3.jpg"
    for at, path in ["out/Ann/1.jpg", "out/Ben/2.jpg", "out/Ben/3.jpg"] {
      expect read_file_bytes(path) == photo(20 * at)
      expect read_file_bytes("roll/{at + 1}.jpg") == photo(20 * at)
    }
  })
}

test "a killed run leaves no hidden copy behind once the picture goes elsewhere" with scenarios {
  with_lesson("Ann,1\nBen,1\n", [0], () => {
    simulate(() => { _ = run_tool("-i 1.jpg=Ann --copy") })
    expect run_tool("-i 1.jpg=Ben --copy").exit_code == 0
    expect ledger.paths_of(ledger.filed_in(all_files())) == ["Ben/1.jpg"]
  })
}
