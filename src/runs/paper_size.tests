// A run names the right paper, and saves pages of that size.
import server/scenarios { CommandResult, read_file, run_command }
import ../main { sixty_dashes, summary, with_tool }
import ../samples

// Both sheets have to be pages of this many millimetres.
fn expect_sheets(text: Str, counts: Str, advice: Str, level_line: Str, width: Int, height: Int) {
  scenarios.write_file("chart.txt", text)
  expect run_command("chart.txt sheets")
    == CommandResult { stdout: summary(counts, advice, level_line) }
  for saved in [read_file("sheets/puzzle.svg"), read_file("sheets/key.svg")] {
    expect saved is some(svg)
      and svg.cut('>').0.contains("width=\"{width}mm\" height=\"{height}mm\"")
  }
}

test "a frame of 13 by 13 holes is too small to read on A4, and goes on A3" with scenarios {
  frame = samples.frame(13, 13, length: 4)
  level_line = "Level: hard. Seed: 1. Nudges: 1."
  with_tool(() => {
    expect_sheets(frame, "23 stitches, 1 numbered", "Print both on A3 paper.", level_line, 420, 297)
  })
}

test "the star goes on A4, on its side" with scenarios {
  level_line = "Level: fiendish. Seed: 1. Nudges: 11."
  with_tool(() => {
    expect_sheets(
      samples.star,
      "47 stitches, 9 numbered",
      "Print both on A4 paper.",
      level_line,
      297,
      210,
    )
  })
}

test "a tall frame goes on A4, upright" with scenarios {
  frame = samples.frame(16, 2, length: 5)
  level_line = "Level: easy. Seed: 1. Nudges: 0."
  with_tool(() => {
    expect_sheets(frame, "15 stitches, 2 numbered", "Print both on A4 paper.", level_line, 210, 297)
  })
}

test "a back that's spread out to show a crossing goes on A3" with scenarios {
  text = "o-o-o o-o-o\n\n              o-o---o   o-o-o\n"
  with_tool(() => {
    expect run_command("- sheets --seed 30", input: text) == CommandResult {
      stdout: summary(
        "15 stitches, 1 numbered",
        "Print both on A3 paper.",
        "Level: easy. Seed: 30. Nudges: 0.",
      ),
    }
  })
}

test "the most stitches that a design may have go on A2, as dashes" with scenarios {
  level_line = "Level: easy. Seed: 1. Nudges: 0."
  with_tool(() => {
    expect_sheets(
      sixty_dashes,
      "119 stitches, 1 numbered",
      "Print both on A2 paper.",
      level_line,
      594,
      420,
    )
  })
}

test "a frame of 14 by 14 holes, with numbers from 100 up, goes on A2" with scenarios {
  frame = samples.frame(14, 14, length: 1)
  level_line = "Level: fiendish. Seed: 1. Nudges: 44."
  with_tool(() => {
    expect_sheets(
      frame,
      "103 stitches, 1 numbered",
      "Print both on A2 paper.",
      level_line,
      594,
      420,
    )
  })
}

test "a frame around the largest grid goes on A1" with scenarios {
  frame = samples.frame(26, 26, length: 25)
  level_line = "Level: easy. Seed: 1. Nudges: 0."
  with_tool(() => {
    expect_sheets(frame, "7 stitches, 2 numbered", "Print both on A1 paper.", level_line, 841, 594)
  })
}

test "a tangle on the largest grid is saved on A0, with a warning" with scenarios {
  tangle = [
    `o-o---o-o`,
    `|X|\ /|X|`,
    `o-o-o-o-o`,
    `|\ X|X X|`,
    `| X o X o`,
    `|/ \|X X|`,
    `o---o-o-o`,
    `|\ /|X|X|`,
    `o-o-o-o-o`,
  ]
  text = tangle.join("\n") + "\n".repeat(42) + ".\n".pad_start(52)
  warning = "Too large to read even on A0 paper: try a smaller grid."
  level_line = "Level: fiendish. Seed: 1. Nudges: 31."
  with_tool(() => expect_sheets(text, "95 stitches, 24 numbered", warning, level_line, 1189, 841))
}
