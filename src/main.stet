// one-thread CHART FOLDER [--title TEXT] [--seed N] [--level WORD]
import cli
import file_changes { PendingFile, SaveOptions }
import io
import system { Disk, Stdin }
import ./chart
import ./cloth { Design }
import ./handout { Handout }
import ./level { Level }
import ./paper { Paper }
import ./seeds
import ./spreading

// Makes a one-thread puzzle from a chart of front stitches.
data Options {
  chart: cli.FileOrDash,                       // the front design, or - for standard input
  folder: cli.File,                            // where to save puzzle.svg, key.svg and nudges.txt
  title: Text = "One Thread, Front and Back",  // the heading of both sheets
  seed: Int = 1,                               // try another number for another back
  level: Level?,                               // try up to 100 seeds for a puzzle of this level
}

Options is cli.Cli {
  chart as "CHART", folder as "FOLDER", level as "--level WORD"
}

// Input is read just once, by a call that stops one byte past its limit.
claim before io.Reader.read_all(_, max_bytes) {
  max_bytes == 20_000 and not io.Reader.read_all called
}

claim never uses Stdin except [io.reader_or_stdin, io.Reader.read_all, Stdin.stat_file]

claim never uses files except [
  io.reader_or_stdin,
  io.Reader.read_all,
  io.stat,
  io.Folder.open_or_create,
  io.Folder.lock,
  io.Folder.stat,
  io.Folder.remove,
  file_changes.with_uncommitted_file_in,
  Disk.write_at,
  Disk.sync,
  PendingFile.commit,
]

// No folder is made or changed until there's a puzzle to put in it.
claim before io.Folder.open_or_create(_) { make_handout returned _ }

const max_chart_bytes = 20_000

fn read_chart(file: cli.FileOrDash) -> Text {
  reader = io.reader_or_stdin(file.path())
  reader.read_all(max_chart_bytes).utf8_lossy()
}

fn make_handout(design: Design, options: Options, widest_gap: Int) -> Handout {
  // The seed that's printed makes the same files by itself.
  claim if succeeds {
    identical(result, handout.make(design, result.seed, options.title, widest_gap))
  }

  claim if succeeds {
    if options.level is some(asked) {
      result.level == asked and options.seed <= result.seed <= options.seed + 99
    } else {
      result.seed == options.seed
    }
  }

  claim every seed in options.seed..=min(options.seed + 99, Int.max_value()) {
    if handout.make(design, seed, options.title, widest_gap) returns other
        and options.level == other.level {
      succeeds and result.seed <= seed
    }
  }

  claim before seeds.first_with_level(first: lowest, last: highest) {
    lowest == options.seed and highest == min(options.seed + 99, Int.max_value())
  }

  wanted = options.level else return handout.make(design, options.seed, options.title, widest_gap)
  last = seeds.last_to_try(options.seed)
  seeds.first_with_level(design, wanted, options.seed, last, options.title, widest_gap)
}

type ChartInTheWay {}

// The file that standard input is redirected from. This has to be asked before any of it is read.
fn redirected_file() -> io.Stat? {
  if Stdin.stat_file() is :ok(stat) { stat } else { none }
}

fn stat_of_chart(file: cli.FileOrDash, redirected: io.Stat?) -> io.Stat? {
  if file.path() is some(path) { return io.stat(path) }

  // /dev/stdin also finds a file that was partly read already, or is open for writing too.
  redirected else io.stat("/dev/stdin")
}

fn is_a_sheet(stat: io.Stat, folder: io.Folder) -> Bool {
  ["puzzle.svg", "key.svg", "nudges.txt"].any(
    name => folder.stat(name) is some(saved) and saved.is_same_file(stat)
  )
}

// Writes a hidden file that can take this name, with the permissions of the file that has it now.
// It fails if that one may not be written. The draft is dropped unless `finish` commits it.
fn with_draft(
  folder: io.Folder,
  name: Str,
  contents: [u8],
  finish: fn(PendingFile) fails io.Error,
) {
  claim before file_changes.with_uncommitted_file_in(_, path) { path == name } except [finish]
  claim before Disk.write_at(_, at, data) { at == 0 and data == contents } except [finish]

  is_link = folder.stat(name)?.kind == :link
  options = SaveOptions { mode: 0o666, overwrite: if is_link { :link } else { :writable } }
  file_changes.with_uncommitted_file_in(folder, name, options, draft => {
    if Disk.write_at(draft.file, 0, contents) is :failed(reason) { fail folder.error(name, reason) }

    // Some disks only say that they're full at a sync, and the commit's would be too late.
    if Disk.sync(draft.file, whole: true) is :failed(reason) { fail folder.error(name, reason) }
    finish(draft)
  })
}

fn save_handout(options: Options, redirected: io.Stat?, handout: Handout) {
  claim before with_draft(_, name, contents) {
    (name == "puzzle.svg" and contents == handout.puzzle_svg.bytes)
      or (name == "key.svg" and contents == handout.key_svg.bytes)
      or (name == "nudges.txt" and contents == handout.nudges_text().bytes)
  }

  folder = io.Folder.open_or_create(options.folder.path())
  _lock = folder.lock()
  if stat_of_chart(options.chart, redirected) is some(stat) and is_a_sheet(stat, folder) {
    fail ChartInTheWay {}
  }

  // Nothing is replaced until all three are written.
  with_draft(folder, "puzzle.svg", handout.puzzle_svg, puzzle => {
    with_draft(folder, "key.svg", handout.key_svg, key => {
      with_draft(folder, "nudges.txt", handout.nudges_text(), nudges => {
        // These go first, so that a run that's cut short can't leave them beside a new puzzle.
        folder.remove("nudges.txt")
        folder.remove("key.svg")
        puzzle.commit()
        key.commit()
        nudges.commit()
      })
    })
  })
}

fn paper_advice(readable_on: Paper?) -> Text {
  match readable_on {
    some(size) => "Print both on {size.label} paper."
    none => "Too large to read even on A0 paper: try a smaller grid."
  }
}

fn main() -> u8 { run(spreading.max_hole_gap) }

fn run(widest_gap: Int) -> u8 {
  options = cli.read<Options>("one-thread") catch e { return cli.report(e) }
  redirected = redirected_file()
  text = read_chart(options.chart) catch e {
    if e.reason is :too_large {
      return io.report(1, "one-thread: a chart can be at most {max_chart_bytes} bytes")
    }

    return io.report(2, "one-thread: {e}")
  }

  design = chart.parse(text) catch e { return io.report(1, "one-thread: {e}") }
  handout = make_handout(design, options, widest_gap) catch e {
    return io.report(1, "one-thread: {e}")
  }

  save_handout(options, redirected, handout) catch e {
    return match e {
      ChartInTheWay(_) =>
        io.report(2, "one-thread: a sheet would replace the chart: choose another folder")
      io.Error(reason) => io.report(3, "one-thread: {reason}")
    }
  }

  counts = "{handout.made.stitches.size} stitches, {handout.made.hints.size} numbered"
  Console.print("Saved puzzle.svg, key.svg and nudges.txt: {counts}.")
  Console.print(paper_advice(handout.readable_on))
  Console.print(
    "Level: {handout.level.name}. Seed: {handout.seed}. Nudges: {handout.nudged_steps.size}."
  )
  0
}
