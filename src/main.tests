// These tests run the real main on a simulated machine. They cover a plain run and a refused one.
// Those in runs/ share the helpers here, and each file there has one subject.
import file_details
import system
import server/scenarios { CommandResult, read_file, run_command }
import ./samples

pub const dashes = "o-o o-o o-o\n"
pub const sixty_dashes = ("o-o ".repeat(11) + "o-o\n\n").repeat(5)

pub fn with_tool(scene: fn()) {
  scenarios.run(main, autostart: false, files: [("dashes.txt", dashes)], scene)
}

pub fn make_link(target: Path, at: Path) {
  scenarios.main_host().edit_disk(disk => {
    with Fs, Disk, FileInfo, FileControl = edit disk { file_details.make_symlink(target, at) }
  })
}

pub data Found { name: Text, kind: system.FileKind, mode: Int, contents: Text? }

// Everything in the folder, even if it's hidden.
pub fn folder_contents() -> List<Found> {
  scenarios.main_host().run_function(() => io.walk("sheets", _ => true).map(entry => {
    details = file_details.metadata(entry.path, follow: false) else panic("it was listed")
    contents: Text? = if details.kind is :file { io.read_text(entry.path) } else { none }
    Found { name: entry.name, kind: details.kind, mode: details.mode, contents }
  }))
}

pub fn has_folder() -> Bool {
  scenarios.main_host().run_function(() => io.exists("sheets"))
}

pub const on_a4 = "Print both on A4 paper."

pub fn summary(counts: Str, advice: Str, level_line: Str) -> Text {
  "Saved puzzle.svg, key.svg and nudges.txt: {counts}.\n{advice}\n{level_line}\n"
}

test "it saves a puzzle and its key" with scenarios {
  with_tool(() => {
    source = each("dashes.txt", "-")
    expect run_command("{source} sheets --title Dashes --seed 7", input: dashes) == CommandResult {
      stdout: summary("5 stitches, 1 numbered", on_a4, "Level: easy. Seed: 7. Nudges: 0."),
    }

    sheets = handout.make(chart.parse(dashes), 7, "Dashes")
    expect read_file("sheets/puzzle.svg") == sheets.puzzle_svg
    expect read_file("sheets/key.svg") == sheets.key_svg
    expect read_file("sheets/nudges.txt") == ""
  })
}

test "a chart with a byte-order mark and CR LF is saved in a new subfolder" with scenarios {
  with_tool(() => {
    scenarios.write_file("chart.txt", "\u{feff}.-. o\r\n|x| |\r\n.-o-o\r\n")
    expect run_command("chart.txt guild/june --title '<Pins & needles>' --seed -3")
      == CommandResult {
        stdout: summary("15 stitches, 4 numbered", on_a4, "Level: medium. Seed: -3. Nudges: 1."),
      }

    expect read_file("guild/june/key.svg") is some(key)
      and key.contains("<title>&lt;Pins &amp; needles&gt;: the key</title>")
  })
}

test "a bad or missing chart, or a wrong option, makes no folder" with scenarios {
  (arguments, input, exit_code, complaint) = each(
    (
      "- sheets",
      sixty_dashes + "o-o\n",
      1,
      "one-thread: a design needs 2 to 60 stitches, and this has 61",
    ),
    (
      "- sheets",
      "o\n|X\no-o o\n",
      1,
      "one-thread: line 2, character 2: this stroke doesn't run straight from one hole to another",
    ),
    ("lost.txt sheets", "", 2, "lost.txt"),
    ("- sheets --level Easy", "o-o-o\n", 2, "--level"),
  )
  with_tool(() => {
    ended = run_command(arguments, input)
    expect ended.exit_code == exit_code and ended.stdout == "" and ended.stderr.contains(complaint)
    expect not has_folder()
  })
}

test "nudges are saved, and an easy puzzle's empty file replaces them" with scenarios {
  with_tool(() => {
    expect run_command("- sheets", input: samples.house) == CommandResult {
      stdout: summary("21 stitches, 3 numbered", on_a4, "Level: medium. Seed: 1. Nudges: 2."),
    }

    expect read_file("sheets/nudges.txt") == "1 front C1 to A3\n6 back C4 to E3\n"
    expect run_command("dashes.txt sheets").exit_code == 0
    expect read_file("sheets/nudges.txt") == ""
  })
}

test "a mistake in the chart is reported, and the last sheets are kept" with scenarios {
  with_tool(() => {
    expect run_command("dashes.txt sheets").exit_code == 0
    before = folder_contents()
    expect run_command("- sheets", input: "o-o-") == CommandResult {
      exit_code: 1,
      stderr: "one-thread: line 1, character 4: this stroke doesn't run straight from one hole to another\n",
    }

    expect folder_contents() == before
  })
}

// No chart is known to be crowded at the real widest gap, so this allows less.
test "a design that's too crowded is reported, and the last sheets are kept" with scenarios {
  scenarios.run(() => run(widest_gap: spreading.min_hole_gap), autostart: false, scene: () => {
    expect run_command("- sheets", input: dashes).exit_code == 0
    before = folder_contents()
    options = each("", " --level easy")
    expect run_command("- sheets{options}", input: "o-o\n|X|\no-o") == CommandResult {
      exit_code: 1,
      stderr: "one-thread: the stitches are too crowded to read, with each of 8 backs: try another --seed or a simpler design\n",
    }

    expect folder_contents() == before
  })
}

test "a file that can't be read or saved has its own exit code" with scenarios {
  with_tool(() => {
    expect run_command("lost.txt sheets") == CommandResult {
      exit_code: 2,
      stderr: "one-thread: \"lost.txt\": no such file or folder\n",
    }

    expect run_command("dashes.txt dashes.txt").exit_code == 3
    expect read_file("dashes.txt") == dashes
  })
}
