// A run saves all three files, with their permissions, or else leaves the folder as it was.
import file_details
import io
import server/scenarios { CommandResult, check_concurrent, read_file, run_command }
import ../chart
import ../handout
import ../main { dashes, folder_contents, make_link, on_a4, summary, with_tool }
import ../samples

// It's synced, so that a power cut can't undo it.
fn set_mode(name: Str, mode: Int) {
  scenarios.main_host().run_function(() => {
    file_details.chmod("sheets/{name}", mode)
    io.sync("sheets/{name}")
  })
}

const names = ["puzzle.svg", "key.svg", "nudges.txt"]

test "a run that has no room for the puzzle, or for the key, keeps the last files" with scenarios {
  (kilobytes, name) = each((8, "puzzle.svg"), (18, "key.svg"))
  with_tool(() => {
    expect run_command("- sheets", input: samples.house).exit_code == 0
    before = folder_contents()
    scenarios.main_host().edit_disk(disk => { disk.max_file_size = kilobytes * 1024 })
    ended = run_command("- sheets --seed 2", input: samples.house)
    expect folder_contents() == before
    expect ended
      == CommandResult { exit_code: 3, stderr: "one-thread: \"sheets/{name}\": it's too large\n" }
  })
}

test "a folder in the puzzle's place is named, and a chart kept as the nudges still works"
    with scenarios {
  with_tool(() => {
    scenarios.write_file("sheets/puzzle.svg/keep.txt", "A folder is in the puzzle's place.\n")
    scenarios.write_file("sheets/nudges.txt", "o-o-o\n")
    expect run_command("- sheets", input: samples.house) == CommandResult {
      exit_code: 3,
      stderr: "one-thread: \"sheets/puzzle.svg\": it's a folder\n",
    }

    expect run_command("sheets/nudges.txt again") == CommandResult {
      stdout: summary("3 stitches, 1 numbered", on_a4, "Level: easy. Seed: 1. Nudges: 0."),
    }
  })
}

test "a folder in the nudges' place is named, and no file is added" with scenarios {
  with_tool(() => {
    scenarios.write_file("sheets/nudges.txt/keep.txt", "A folder is in the nudges' place.\n")
    before = folder_contents()
    expect run_command("- sheets", input: "o-o-o\n") == CommandResult {
      exit_code: 3,
      stderr: "one-thread: \"sheets/nudges.txt\": it's a folder\n",
    }

    expect folder_contents() == before
  })
}

// What may be in the place of one of the three files.
type Occupant = nothing | file(Mode) | link | empty_folder | full_folder

table Mode      | bits: Int {
  private       | 0o600
  for_the_group | 0o660
  for_everyone  | 0o666
  runnable      | 0o750
  read_only     | 0o444
}

fn Occupant.blocks_saving(self) -> Bool { self is :file(:read_only) | :empty_folder | :full_folder }

fn fill_folder(occupants: [Occupant]) {
  scenarios.write_file("sheets/other.txt", "other")
  set_mode("other.txt", 0o400)
  for at, name in names {
    match occupants[at] {
      :nothing => {}
      :file(mode) => {
        scenarios.write_file("sheets/{name}", "old {name}")
        set_mode(name, mode.bits)
      }
      :link => make_link("other.txt", at: "sheets/{name}")
      :empty_folder => scenarios.main_host().run_function(() => io.make_folders("sheets/{name}"))
      :full_folder => scenarios.write_file("sheets/{name}/keep.txt", "keep")
    }
  }
}

// The three files that a run saves for a small chart, and that run.
fn small_files() -> List<Text> {
  sheets = handout.make(chart.parse(dashes), 1, "T")
  [sheets.puzzle_svg, sheets.key_svg, sheets.nudges_text()]
}

fn save_small_files() -> CommandResult { run_command("dashes.txt sheets --title T") }

test "whatever is in the folder, a run saves all three or changes nothing" (
  occupants: [Occupant; 3],
) with scenarios {
  with_tool(() => {
    fill_folder(occupants)
    before = folder_contents()
    ended = save_small_files()
    blocked = [0, 1, 2].filter(at => occupants[at].blocks_saving()).map(at => names[at])
    if blocked.is_empty() {
      expect ended.exit_code == 0
      expect names.map(name => read_file("sheets/{name}") else "lost") == small_files()
      expect folder_contents().size == 4
    } else {
      expect folder_contents() == before
      expect ended.exit_code == 3 and blocked.any(name => ended.stderr.contains(name))
    }
  })
}

test "wherever the room runs out, a run names that file and changes nothing" with scenarios {
  occupant: Occupant = each(:nothing, :file(:private), :link)
  sheets = handout.make(chart.parse(samples.house), 1, "T")
  sizes = [sheets.puzzle_svg.size, sheets.key_svg.size, sheets.nudges_text().size]
  at = each(0..3)
  room = sizes[..at].sum() + each(0, sizes[at] - 1)
  with_tool(() => {
    fill_folder([occupant; 3])
    before = folder_contents()
    scenarios.main_host().edit_disk(disk => { disk.free_bytes = room })
    ended = run_command("- sheets --title T", input: samples.house)
    expect folder_contents() == before
    expect ended.exit_code == 3 and ended.stderr.contains(names[at])
  })
}

test "a replaced file keeps its permissions, and any other gets the usual ones" (
  occupants: [Occupant; 3],
) with scenarios {
  replaceable = occupants.map(one => if one.blocks_saving() { Occupant.nothing } else { one })
  umask = each(0o022, 0o077)
  with_tool(() => {
    fill_folder(replaceable)
    scenarios.main_host().edit_disk(disk => { disk.default_umask = umask })
    expect save_small_files().exit_code == 0
    for at, name in names {
      expected = if replaceable[at] is :file(mode) { mode.bits } else { 0o666 & ~umask }
      expect folder_contents().first_where(found => found.name == name)?.mode == expected
    }
  })
}

test "wherever a run is cut short, nothing that it has written is more open" with scenarios {
  set_time_limit(120s)
  with_tool(() => {
    fill_folder([:file(:private); 3])
    _ = simulate(() => save_small_files())
    expect folder_contents().filter(found => (found.mode & 0o077) != 0).map(found => found.name)
      == []
  })
}

test "two runs at once can't leave one's puzzle beside the other's key or nudges" with scenarios {
  other = each("o-o o-o", samples.house)
  with_tool(() => check_concurrent("dashes.txt sheets", "- sheets", second_input: other))
}

test "a run that's cut short can't leave a key or nudges beside another puzzle" with scenarios {
  earlier = each("o-o o-o", samples.house)
  sets = [dashes, earlier].map(text => handout.make(chart.parse(text), 1, "T"))
  with_tool(() => {
    expect run_command("- sheets --title T", input: earlier).exit_code == 0
    finished = simulate(() => run_command("dashes.txt sheets --title T").exit_code == 0)
    [saved, key, nudges] = names.map(name => read_file("sheets/{name}")) else panic("three names")
    expect sets.any(set => {
      saved == set.puzzle_svg
        and (key is none or key == set.key_svg)
        and (nudges is none or nudges == set.nudges_text())
    })

    expect not finished or (key == sets[0].key_svg and nudges == "")
  })
}
