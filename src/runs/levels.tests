// A run with --level saves the first puzzle of that level, or else nothing.
import server/scenarios { CommandResult, run_command }
import ../main { folder_contents, has_folder, on_a4, summary, with_tool }
import ../samples

test "a level's first puzzle is saved, and its seed gives the same files" with scenarios {
  (text, wanted, first, found, counts, nudges) = each(
    (samples.house, "easy", 18, 20, "21 stitches, 4 numbered", 0),
    (samples.boat, "medium", 139, 141, "23 stitches, 4 numbered", 4),
    (samples.tulip, "hard", 20, 20, "47 stitches, 5 numbered", 13),
    (samples.star, "hard", 77, 83, "47 stitches, 7 numbered", 16),
    (samples.star, "fiendish", 1, 1, "47 stitches, 9 numbered", 11),
  )
  printed = CommandResult {
    stdout: summary(counts, on_a4, "Level: {wanted}. Seed: {found}. Nudges: {nudges}."),
  }

  with_tool(() => {
    expect run_command("- sheets --title T --level {wanted} --seed {first}", input: text) == printed
    before = folder_contents()
    expect run_command("- sheets --title T --seed {found}", input: text) == printed
    expect folder_contents() == before
  })
}

test "if no seed has the level, the nearest is named, and no folder is made" with scenarios {
  with_tool(() => {
    expect run_command("- sheets --level hard --seed 40", input: samples.crosses) == CommandResult {
      exit_code: 1,
      stderr: "one-thread: no hard puzzle with seeds 40 to 139: the nearest is medium, with seed 42\n",
    }

    expect not has_folder()
  })
}

test "the search stops at the largest seed, and the last sheets are kept" with scenarios {
  (first, last) = ("9223372036854775805", "9223372036854775807")
  with_tool(() => {
    expect run_command("- sheets", input: samples.house).exit_code == 0
    before = folder_contents()
    ended = run_command("- sheets --level medium --seed {first}", input: samples.heart)
    expect ended == CommandResult {
      exit_code: 1,
      stderr: "one-thread: no medium puzzle with seeds {first} to {last}: the nearest is easy, with seed {last}\n",
    }

    expect folder_contents() == before
  })
}

test "any other word for a level is a wrong option" with scenarios {
  word = each("tricky", "Easy", "eas", "easy,hard", "0", "")
  with_tool(() => {
    expect run_command("dashes.txt sheets --level={word}").exit_code == 2
    expect not has_folder()
  })
}
