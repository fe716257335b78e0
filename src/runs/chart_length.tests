// A chart may have 20000 bytes, and no more.
import server/scenarios { CommandResult, run_command }
import ../main { folder_contents, on_a4, summary, with_tool }

const too_long = "one-thread: a chart can be at most 20000 bytes\n"

test "20001 dashes are refused for their length, ahead of their mistake" with scenarios {
  with_tool(() => {
    scenarios.write_file("chart.txt", "-".repeat(20001))
    expect run_command("chart.txt sheets") == CommandResult { exit_code: 1, stderr: too_long }
  })
}

// A square, with blanks after it to make up this many bytes.
fn padded_square(start: Str, bytes: Int) -> Text {
  square = start + "o-o\n| |\no-o\n"
  square + " ".repeat(bytes - square.size - 1) + "\n"
}

test "a chart may have 20000 bytes, counting a byte-order mark, and no more" with scenarios {
  (source, start) = (each("chart.txt", "-"), each("", "\u{feff}"))
  (longest, longer) = (padded_square(start, 20000), padded_square(start, 20001))
  with_tool(() => {
    scenarios.write_file("chart.txt", longest)
    expect run_command("{source} sheets", input: longest) == CommandResult {
      stdout: summary("7 stitches, 1 numbered", on_a4, "Level: easy. Seed: 1. Nudges: 0."),
    }

    before = folder_contents()
    scenarios.write_file("chart.txt", longer)
    expect run_command("{source} sheets --title Other", input: longer)
      == CommandResult { exit_code: 1, stderr: too_long }
    expect folder_contents() == before
  })
}

test "a byte that isn't UTF-8 counts as one" with scenarios {
  with_tool(() => {
    scenarios.write_file("chart.txt", List.filled(20000, u8(255)))
    expect run_command("chart.txt sheets").stderr.starts_with("one-thread: line 1, character 1:")
  })
}
