// These tests run the real main on a simulated machine.
import file_details
import system
import server/scenarios { CommandResult, check_concurrent, read_file, run_command }
import ./samples

const dashes = "o-o o-o o-o\n"
const sixty_dashes = ("o-o ".repeat(11) + "o-o\n\n").repeat(5)

fn with_tool(scene: fn()) {
  scenarios.run(main, autostart: false, files: [("dashes.txt", dashes)], scene)
}

fn make_link(target: Path, at: Path) {
  scenarios.main_host().edit_disk(disk => {
    with Fs, Disk, FileInfo, FileControl = edit disk { file_details.make_symlink(target, at) }
  })
}

// It's synced, so that a power cut can't undo it.
fn set_mode(name: Str, mode: Int) {
  scenarios.main_host().run_function(() => {
    file_details.chmod("sheets/{name}", mode)
    io.sync("sheets/{name}")
  })
}

const names = ["puzzle.svg", "key.svg", "nudges.txt"]

data Found { name: Text, kind: system.FileKind, mode: Int, contents: Text? }

// Everything in the folder, even if it's hidden.
fn folder_contents() -> List<Found> {
  scenarios.main_host().run_function(() => io.walk("sheets", _ => true).map(entry => {
    details = file_details.metadata(entry.path, follow: false) else panic("it was listed")
    contents: Text? = if details.kind is :file { io.read_text(entry.path) } else { none }
    Found { name: entry.name, kind: details.kind, mode: details.mode, contents }
  }))
}

fn has_folder() -> Bool {
  scenarios.main_host().run_function(() => io.exists("sheets"))
}

const on_a4 = "Print both on A4 paper."

fn summary(counts: Str, advice: Str, level_line: Str) -> Text {
  "Saved puzzle.svg, key.svg and nudges.txt: {counts}.\n{advice}\n{level_line}\n"
}

test "it saves a puzzle and its key" with scenarios {
  with_tool(() => {
    source = each("dashes.txt", "-")
    expect run_command("{source} sheets --title Dashes --seed 7", input: dashes) == CommandResult {
      stdout: summary("5 stitches, 1 numbered", on_a4, "Level: easy. Seed: 7. Nudges: 0."),
    }

    sheets = handout.make(chart.parse(dashes), 7, "Dashes")
    expect read_file("sheets/puzzle.svg") == sheets.puzzle_svg
    expect read_file("sheets/key.svg") == sheets.key_svg
    expect read_file("sheets/nudges.txt") == ""
  })
}

test "a chart with a byte-order mark and CR LF is saved in a new subfolder" with scenarios {
  with_tool(() => {
    scenarios.write_file("chart.txt", "\u{feff}.-. o\r\n|x| |\r\n.-o-o\r\n")
    expect run_command("chart.txt guild/june --title '<Pins & needles>' --seed -3")
      == CommandResult {
        stdout: summary("15 stitches, 4 numbered", on_a4, "Level: medium. Seed: -3. Nudges: 1."),
      }

    expect read_file("guild/june/key.svg") is some(key)
      and key.contains("<title>&lt;Pins &amp; needles&gt;: the key</title>")
  })
}

test "a bad or missing chart, or a wrong option, makes no folder" with scenarios {
  (arguments, input, exit_code, complaint) = each(
    (
      "- sheets",
      sixty_dashes + "o-o\n",
      1,
      "one-thread: a design needs 2 to 60 stitches, and this has 61",
    ),
    (
      "- sheets",
      "o\n|X\no-o o\n",
      1,
      "one-thread: line 2, character 2: this stroke doesn't run straight from one hole to another",
    ),
    ("lost.txt sheets", "", 2, "lost.txt"),
    ("- sheets --level Easy", "o-o-o\n", 2, "--level"),
  )
  with_tool(() => {
    ended = run_command(arguments, input)
    expect ended.exit_code == exit_code and ended.stdout == "" and ended.stderr.contains(complaint)
    expect not has_folder()
  })
}

test "nudges are saved, and an easy puzzle's empty file replaces them" with scenarios {
  with_tool(() => {
    expect run_command("- sheets", input: samples.house) == CommandResult {
      stdout: summary("21 stitches, 3 numbered", on_a4, "Level: medium. Seed: 1. Nudges: 2."),
    }

    expect read_file("sheets/nudges.txt") == "1 front C1 to A3\n6 back C4 to E3\n"
    expect run_command("dashes.txt sheets").exit_code == 0
    expect read_file("sheets/nudges.txt") == ""
  })
}

test "a mistake in the chart is reported, and the last sheets are kept" with scenarios {
  with_tool(() => {
    expect run_command("dashes.txt sheets").exit_code == 0
    before = folder_contents()
    expect run_command("- sheets", input: "o-o-") == CommandResult {
      exit_code: 1,
      stderr: "one-thread: line 1, character 4: this stroke doesn't run straight from one hole to another\n",
    }

    expect folder_contents() == before
  })
}

// No chart is known to be crowded at the real widest gap, so this allows less.
test "a design that's too crowded is reported, and the last sheets are kept" with scenarios {
  scenarios.run(() => run(widest_gap: spreading.min_hole_gap), autostart: false, scene: () => {
    expect run_command("- sheets", input: dashes).exit_code == 0
    before = folder_contents()
    options = each("", " --level easy")
    expect run_command("- sheets{options}", input: "o-o\n|X|\no-o") == CommandResult {
      exit_code: 1,
      stderr: "one-thread: the stitches are too crowded to read, with each of 8 backs: try another --seed or a simpler design\n",
    }

    expect folder_contents() == before
  })
}

test "a file that can't be read or saved has its own exit code" with scenarios {
  with_tool(() => {
    expect run_command("lost.txt sheets") == CommandResult {
      exit_code: 2,
      stderr: "one-thread: \"lost.txt\": no such file or folder\n",
    }

    expect run_command("dashes.txt dashes.txt").exit_code == 3
    expect read_file("dashes.txt") == dashes
  })
}

test "a run that has no room for the puzzle, or for the key, keeps the last files" with scenarios {
  (kilobytes, name) = each((8, "puzzle.svg"), (18, "key.svg"))
  with_tool(() => {
    expect run_command("- sheets", input: samples.house).exit_code == 0
    before = folder_contents()
    scenarios.main_host().edit_disk(disk => { disk.max_file_size = kilobytes * 1024 })
    ended = run_command("- sheets --seed 2", input: samples.house)
    expect folder_contents() == before
    expect ended
      == CommandResult { exit_code: 3, stderr: "one-thread: \"sheets/{name}\": it's too large\n" }
  })
}

test "a folder in the puzzle's place is named, and a chart kept as the nudges still works"
    with scenarios {
  with_tool(() => {
    scenarios.write_file("sheets/puzzle.svg/keep.txt", "A folder is in the puzzle's place.\n")
    scenarios.write_file("sheets/nudges.txt", "o-o-o\n")
    expect run_command("- sheets", input: samples.house) == CommandResult {
      exit_code: 3,
      stderr: "one-thread: \"sheets/puzzle.svg\": it's a folder\n",
    }

    expect run_command("sheets/nudges.txt again") == CommandResult {
      stdout: summary("3 stitches, 1 numbered", on_a4, "Level: easy. Seed: 1. Nudges: 0."),
    }
  })
}

test "a folder in the nudges' place is named, and no file is added" with scenarios {
  with_tool(() => {
    scenarios.write_file("sheets/nudges.txt/keep.txt", "A folder is in the nudges' place.\n")
    before = folder_contents()
    expect run_command("- sheets", input: "o-o-o\n") == CommandResult {
      exit_code: 3,
      stderr: "one-thread: \"sheets/nudges.txt\": it's a folder\n",
    }

    expect folder_contents() == before
  })
}

// What may be in the place of one of the three files.
type Occupant = nothing | file(Mode) | link | empty_folder | full_folder

table Mode      | bits: Int {
  private       | 0o600
  for_the_group | 0o660
  for_everyone  | 0o666
  runnable      | 0o750
  read_only     | 0o444
}

fn Occupant.blocks_saving(self) -> Bool { self is :file(:read_only) | :empty_folder | :full_folder }

fn fill_folder(occupants: [Occupant]) {
  scenarios.write_file("sheets/other.txt", "other")
  set_mode("other.txt", 0o400)
  for at, name in names {
    match occupants[at] {
      :nothing => {}
      :file(mode) => {
        scenarios.write_file("sheets/{name}", "old {name}")
        set_mode(name, mode.bits)
      }
      :link => make_link("other.txt", at: "sheets/{name}")
      :empty_folder => scenarios.main_host().run_function(() => io.make_folders("sheets/{name}"))
      :full_folder => scenarios.write_file("sheets/{name}/keep.txt", "keep")
    }
  }
}

// The three files that a run saves for a small chart, and that run.
fn small_files() -> List<Text> {
  sheets = handout.make(chart.parse(dashes), 1, "T")
  [sheets.puzzle_svg, sheets.key_svg, sheets.nudges_text()]
}

fn save_small_files() -> CommandResult { run_command("dashes.txt sheets --title T") }

test "whatever is in the folder, a run saves all three or changes nothing" (
  occupants: [Occupant; 3],
) with scenarios {
  with_tool(() => {
    fill_folder(occupants)
    before = folder_contents()
    ended = save_small_files()
    blocked = [0, 1, 2].filter(at => occupants[at].blocks_saving()).map(at => names[at])
    if blocked.is_empty() {
      expect ended.exit_code == 0
      expect names.map(name => read_file("sheets/{name}") else "lost") == small_files()
      expect folder_contents().size == 4
    } else {
      expect folder_contents() == before
      expect ended.exit_code == 3 and blocked.any(name => ended.stderr.contains(name))
    }
  })
}

test "wherever the room runs out, a run names that file and changes nothing" with scenarios {
  occupant: Occupant = each(:nothing, :file(:private), :link)
  sheets = handout.make(chart.parse(samples.house), 1, "T")
  sizes = [sheets.puzzle_svg.size, sheets.key_svg.size, sheets.nudges_text().size]
  at = each(0..3)
  room = sizes[..at].sum() + each(0, sizes[at] - 1)
  with_tool(() => {
    fill_folder([occupant; 3])
    before = folder_contents()
    scenarios.main_host().edit_disk(disk => { disk.free_bytes = room })
    ended = run_command("- sheets --title T", input: samples.house)
    expect folder_contents() == before
    expect ended.exit_code == 3 and ended.stderr.contains(names[at])
  })
}

test "a replaced file keeps its permissions, and any other gets the usual ones" (
  occupants: [Occupant; 3],
) with scenarios {
  replaceable = occupants.map(one => if one.blocks_saving() { Occupant.nothing } else { one })
  umask = each(0o022, 0o077)
  with_tool(() => {
    fill_folder(replaceable)
    scenarios.main_host().edit_disk(disk => { disk.default_umask = umask })
    expect save_small_files().exit_code == 0
    for at, name in names {
      expected = if replaceable[at] is :file(mode) { mode.bits } else { 0o666 & ~umask }
      expect folder_contents().first_where(found => found.name == name)?.mode == expected
    }
  })
}

test "wherever a run is cut short, nothing that it has written is more open" with scenarios {
  set_time_limit(120s)
  with_tool(() => {
    fill_folder([:file(:private); 3])
    _ = simulate(() => save_small_files())
    expect folder_contents().filter(found => (found.mode & 0o077) != 0).map(found => found.name)
      == []
  })
}

test "two runs at once can't leave one's puzzle beside the other's key or nudges" with scenarios {
  other = each("o-o o-o", samples.house)
  with_tool(() => check_concurrent("dashes.txt sheets", "- sheets", second_input: other))
}

test "a run that's cut short can't leave a key or nudges beside another puzzle" with scenarios {
  earlier = each("o-o o-o", samples.house)
  sets = [dashes, earlier].map(text => handout.make(chart.parse(text), 1, "T"))
  with_tool(() => {
    expect run_command("- sheets --title T", input: earlier).exit_code == 0
    finished = simulate(() => run_command("dashes.txt sheets --title T").exit_code == 0)
    [saved, key, nudges] = names.map(name => read_file("sheets/{name}")) else panic("three names")
    expect sets.any(set => {
      saved == set.puzzle_svg
        and (key is none or key == set.key_svg)
        and (nudges is none or nudges == set.nudges_text())
    })

    expect not finished or (key == sets[0].key_svg and nudges == "")
  })
}

// To an earlier sheet, its folder, each new file, nothing, and a file outside the folder.
fn each_link_target() -> Path {
  each("may/old.svg", "may", "puzzle.svg", "key.svg", "nudges.txt", "lost.svg", "../dashes.txt")
}

test "wherever the old sheets lead, a run saves its three and changes nothing else" with scenarios {
  sheets = handout.make(chart.parse("o-o o-o"), 1, "T")
  with_tool(() => {
    scenarios.write_file("sheets/may/old.svg", "old")
    if each(true, false) { make_link(each_link_target(), at: "sheets/puzzle.svg") }
    if each(true, false) { make_link(each_link_target(), at: "sheets/key.svg") }
    if each(true, false) { make_link(each_link_target(), at: "sheets/nudges.txt") }
    expect run_command("- sheets --title T", input: "o-o o-o").exit_code == 0
    expect read_file("sheets/puzzle.svg") == sheets.puzzle_svg
    expect read_file("sheets/key.svg") == sheets.key_svg
    expect read_file("sheets/nudges.txt") == ""
    expect read_file("sheets/may/old.svg") == "old" and read_file("dashes.txt") == dashes
    expect read_file("sheets/lost.svg") is none
  })
}

test "a chart isn't overwritten by its own key or nudges" with scenarios {
  name = each("key.svg", "nudges.txt")
  with_tool(() => {
    scenarios.write_file("sheets/{name}", samples.house)
    expect run_command("sheets/{name} sheets") == CommandResult {
      exit_code: 2,
      stderr: "one-thread: a sheet would replace the chart: choose another folder\n",
    }

    expect read_file("sheets/{name}") == samples.house
  })
}

test "a chart that's one of the sheets is kept, however the paths are spelled" with scenarios {
  with_tool(() => {
    scenarios.write_file("sheets/puzzle.svg", dashes)
    scenarios.write_file("sheets/key.svg", dashes)
    scenarios.write_file("sheets/nudges.txt", dashes)
    make_link("sheets", at: "linked")
    make_link("sheets/puzzle.svg", at: "puzzle.svg")
    make_link("sheets/key.svg", at: "key.svg")
    make_link("sheets/nudges.txt", at: "nudges.txt")
    source = each("sheets/", "linked/", "") + each("puzzle.svg", "key.svg", "nudges.txt")
    folder = each("sheets", "./sheets/", "linked")
    expect run_command("{source} {folder}").exit_code == 2
    expect folder_contents().map(found => found.contents) == [dashes, dashes, dashes]
  })
}

test "a chart from a pipe replaces the old nudges" with scenarios {
  with_tool(() => {
    scenarios.write_file("sheets/nudges.txt", "1 front A1 to B1\n")
    expect run_command("- sheets", input: samples.house) == CommandResult {
      stdout: summary("21 stitches, 3 numbered", on_a4, "Level: medium. Seed: 1. Nudges: 2."),
    }

    expect read_file("sheets/nudges.txt") == "1 front C1 to A3\n6 back C4 to E3\n"
  })
}

// Both sheets have to be pages of this many millimetres.
fn expect_sheets(text: Str, counts: Str, advice: Str, level_line: Str, width: Int, height: Int) {
  scenarios.write_file("chart.txt", text)
  expect run_command("chart.txt sheets")
    == CommandResult { stdout: summary(counts, advice, level_line) }
  for saved in [read_file("sheets/puzzle.svg"), read_file("sheets/key.svg")] {
    expect saved is some(svg)
      and svg.cut('>').0.contains("width=\"{width}mm\" height=\"{height}mm\"")
  }
}

test "a frame of 13 by 13 holes is too small to read on A4, and goes on A3" with scenarios {
  frame = samples.frame(13, 13, length: 4)
  level_line = "Level: hard. Seed: 1. Nudges: 1."
  with_tool(() => {
    expect_sheets(frame, "23 stitches, 1 numbered", "Print both on A3 paper.", level_line, 420, 297)
  })
}

test "the star goes on A4, on its side" with scenarios {
  level_line = "Level: fiendish. Seed: 1. Nudges: 11."
  with_tool(() => {
    expect_sheets(
      samples.star,
      "47 stitches, 9 numbered",
      "Print both on A4 paper.",
      level_line,
      297,
      210,
    )
  })
}

test "a tall frame goes on A4, upright" with scenarios {
  frame = samples.frame(16, 2, length: 5)
  level_line = "Level: easy. Seed: 1. Nudges: 0."
  with_tool(() => {
    expect_sheets(frame, "15 stitches, 2 numbered", "Print both on A4 paper.", level_line, 210, 297)
  })
}

test "a back that's spread out to show a crossing goes on A3" with scenarios {
  text = "o-o-o o-o-o\n\n              o-o---o   o-o-o\n"
  with_tool(() => {
    expect run_command("- sheets --seed 30", input: text) == CommandResult {
      stdout: summary(
        "15 stitches, 1 numbered",
        "Print both on A3 paper.",
        "Level: easy. Seed: 30. Nudges: 0.",
      ),
    }
  })
}

test "the most stitches that a design may have go on A2, as dashes" with scenarios {
  level_line = "Level: easy. Seed: 1. Nudges: 0."
  with_tool(() => {
    expect_sheets(
      sixty_dashes,
      "119 stitches, 1 numbered",
      "Print both on A2 paper.",
      level_line,
      594,
      420,
    )
  })
}

test "a frame of 14 by 14 holes, with numbers from 100 up, goes on A2" with scenarios {
  frame = samples.frame(14, 14, length: 1)
  level_line = "Level: fiendish. Seed: 1. Nudges: 44."
  with_tool(() => {
    expect_sheets(
      frame,
      "103 stitches, 1 numbered",
      "Print both on A2 paper.",
      level_line,
      594,
      420,
    )
  })
}

test "a frame around the largest grid goes on A1" with scenarios {
  frame = samples.frame(26, 26, length: 25)
  level_line = "Level: easy. Seed: 1. Nudges: 0."
  with_tool(() => {
    expect_sheets(frame, "7 stitches, 2 numbered", "Print both on A1 paper.", level_line, 841, 594)
  })
}

test "a tangle on the largest grid is saved on A0, with a warning" with scenarios {
  tangle = [
    `o-o---o-o`,
    `|X|\ /|X|`,
    `o-o-o-o-o`,
    `|\ X|X X|`,
    `| X o X o`,
    `|/ \|X X|`,
    `o---o-o-o`,
    `|\ /|X|X|`,
    `o-o-o-o-o`,
  ]
  text = tangle.join("\n") + "\n".repeat(42) + ".\n".pad_start(52)
  warning = "Too large to read even on A0 paper: try a smaller grid."
  level_line = "Level: fiendish. Seed: 1. Nudges: 31."
  with_tool(() => expect_sheets(text, "95 stitches, 24 numbered", warning, level_line, 1189, 841))
}

const too_long = "one-thread: a chart can be at most 20000 bytes\n"

test "20001 dashes are refused for their length, ahead of their mistake" with scenarios {
  with_tool(() => {
    scenarios.write_file("chart.txt", "-".repeat(20001))
    expect run_command("chart.txt sheets") == CommandResult { exit_code: 1, stderr: too_long }
  })
}

// A square, with blanks after it to make up this many bytes.
fn padded_square(start: Str, bytes: Int) -> Text {
  square = start + "o-o\n| |\no-o\n"
  square + " ".repeat(bytes - square.size - 1) + "\n"
}

test "a chart may have 20000 bytes, counting a byte-order mark, and no more" with scenarios {
  (source, start) = (each("chart.txt", "-"), each("", "\u{feff}"))
  (longest, longer) = (padded_square(start, 20000), padded_square(start, 20001))
  with_tool(() => {
    scenarios.write_file("chart.txt", longest)
    expect run_command("{source} sheets", input: longest) == CommandResult {
      stdout: summary("7 stitches, 1 numbered", on_a4, "Level: easy. Seed: 1. Nudges: 0."),
    }

    before = folder_contents()
    scenarios.write_file("chart.txt", longer)
    expect run_command("{source} sheets --title Other", input: longer)
      == CommandResult { exit_code: 1, stderr: too_long }
    expect folder_contents() == before
  })
}

test "a byte that isn't UTF-8 counts as one" with scenarios {
  with_tool(() => {
    scenarios.write_file("chart.txt", List.filled(20000, u8(255)))
    expect run_command("chart.txt sheets").stderr.starts_with("one-thread: line 1, character 1:")
  })
}

test "a level's first puzzle is saved, and its seed gives the same files" with scenarios {
  (text, wanted, first, found, counts, nudges) = each(
    (samples.house, "easy", 18, 20, "21 stitches, 4 numbered", 0),
    (samples.boat, "medium", 139, 141, "23 stitches, 4 numbered", 4),
    (samples.tulip, "hard", 20, 20, "47 stitches, 5 numbered", 13),
    (samples.star, "hard", 77, 83, "47 stitches, 7 numbered", 16),
    (samples.star, "fiendish", 1, 1, "47 stitches, 9 numbered", 11),
  )
  printed = CommandResult {
    stdout: summary(counts, on_a4, "Level: {wanted}. Seed: {found}. Nudges: {nudges}."),
  }

  with_tool(() => {
    expect run_command("- sheets --title T --level {wanted} --seed {first}", input: text) == printed
    before = folder_contents()
    expect run_command("- sheets --title T --seed {found}", input: text) == printed
    expect folder_contents() == before
  })
}

test "if no seed has the level, the nearest is named, and no folder is made" with scenarios {
  with_tool(() => {
    expect run_command("- sheets --level hard --seed 40", input: samples.crosses) == CommandResult {
      exit_code: 1,
      stderr: "one-thread: no hard puzzle with seeds 40 to 139: the nearest is medium, with seed 42\n",
    }

    expect not has_folder()
  })
}

test "the search stops at the largest seed, and the last sheets are kept" with scenarios {
  (first, last) = ("9223372036854775805", "9223372036854775807")
  with_tool(() => {
    expect run_command("- sheets", input: samples.house).exit_code == 0
    before = folder_contents()
    ended = run_command("- sheets --level medium --seed {first}", input: samples.heart)
    expect ended == CommandResult {
      exit_code: 1,
      stderr: "one-thread: no medium puzzle with seeds {first} to {last}: the nearest is easy, with seed {last}\n",
    }

    expect folder_contents() == before
  })
}

test "any other word for a level is a wrong option" with scenarios {
  word = each("tricky", "Easy", "eas", "easy,hard", "0", "")
  with_tool(() => {
    expect run_command("dashes.txt sheets --level={word}").exit_code == 2
    expect not has_folder()
  })
}
