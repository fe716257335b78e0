// Saving harms neither the chart nor what a link in the folder leads to.
import server/scenarios { CommandResult, read_file, run_command }
import ../chart
import ../handout
import ../main { dashes, folder_contents, make_link, on_a4, summary, with_tool }
import ../samples

// To an earlier sheet, its folder, each new file, nothing, and a file outside the folder.
fn each_link_target() -> Path {
  each("may/old.svg", "may", "puzzle.svg", "key.svg", "nudges.txt", "lost.svg", "../dashes.txt")
}

test "wherever the old sheets lead, a run saves its three and changes nothing else" with scenarios {
  sheets = handout.make(chart.parse("o-o o-o"), 1, "T")
  with_tool(() => {
    scenarios.write_file("sheets/may/old.svg", "old")
    if each(true, false) { make_link(each_link_target(), at: "sheets/puzzle.svg") }
    if each(true, false) { make_link(each_link_target(), at: "sheets/key.svg") }
    if each(true, false) { make_link(each_link_target(), at: "sheets/nudges.txt") }
    expect run_command("- sheets --title T", input: "o-o o-o").exit_code == 0
    expect read_file("sheets/puzzle.svg") == sheets.puzzle_svg
    expect read_file("sheets/key.svg") == sheets.key_svg
    expect read_file("sheets/nudges.txt") == ""
    expect read_file("sheets/may/old.svg") == "old" and read_file("dashes.txt") == dashes
    expect read_file("sheets/lost.svg") is none
  })
}

test "a chart isn't overwritten by its own key or nudges" with scenarios {
  name = each("key.svg", "nudges.txt")
  with_tool(() => {
    scenarios.write_file("sheets/{name}", samples.house)
    expect run_command("sheets/{name} sheets") == CommandResult {
      exit_code: 2,
      stderr: "one-thread: a sheet would replace the chart: choose another folder\n",
    }

    expect read_file("sheets/{name}") == samples.house
  })
}

test "a chart that's one of the sheets is kept, however the paths are spelled" with scenarios {
  with_tool(() => {
    scenarios.write_file("sheets/puzzle.svg", dashes)
    scenarios.write_file("sheets/key.svg", dashes)
    scenarios.write_file("sheets/nudges.txt", dashes)
    make_link("sheets", at: "linked")
    make_link("sheets/puzzle.svg", at: "puzzle.svg")
    make_link("sheets/key.svg", at: "key.svg")
    make_link("sheets/nudges.txt", at: "nudges.txt")
    source = each("sheets/", "linked/", "") + each("puzzle.svg", "key.svg", "nudges.txt")
    folder = each("sheets", "./sheets/", "linked")
    expect run_command("{source} {folder}").exit_code == 2
    expect folder_contents().map(found => found.contents) == [dashes, dashes, dashes]
  })
}

test "a chart from a pipe replaces the old nudges" with scenarios {
  with_tool(() => {
    scenarios.write_file("sheets/nudges.txt", "1 front A1 to B1\n")
    expect run_command("- sheets", input: samples.house) == CommandResult {
      stdout: summary("21 stitches, 3 numbered", on_a4, "Level: medium. Seed: 1. Nudges: 2."),
    }

    expect read_file("sheets/nudges.txt") == "1 front C1 to A3\n6 back C4 to E3\n"
  })
}
