// one-thread CHART FOLDER [--title TEXT] [--seed N] [--level WORD]
import cli
import file_changes { PendingFile }
import io
import system { Disk, Stdin }
import ./chart
import ./chart_file { ChartFile }
import ./cloth { Design }
import ./handout { Handout }
import ./level { Level }
import ./paper { Paper }
import ./saving
import ./seeds
import ./spreading

// Makes a one-thread puzzle from a chart of front stitches.
data Options {
  chart: cli.FileOrDash,                       // the front design, or - for standard input
  folder: cli.File,                            // where to save puzzle.svg, key.svg and nudges.txt
  title: Text = "One Thread, Front and Back",  // the heading of both sheets
  seed: Int = 1,                               // try another number for another back
  level: Level?,                               // try up to 100 seeds for a puzzle of this level
}

Options is cli.Cli {
  chart as "CHART", folder as "FOLDER", level as "--level WORD"
}

// Input is read just once, by a call that stops one byte past its limit.
claim before io.Reader.read_all(_, max_bytes) {
  max_bytes == 20_000 and not io.Reader.read_all called
}

claim never uses Stdin except [io.reader_or_stdin, io.Reader.read_all, Stdin.stat_file]

claim never uses files except [
  io.reader_or_stdin,
  io.Reader.read_all,
  io.stat,
  io.Folder.open_or_create,
  io.Folder.lock,
  io.Folder.stat,
  io.Folder.remove,
  file_changes.with_uncommitted_file_in,
  Disk.write_at,
  Disk.sync,
  PendingFile.commit,
]

// No folder is made or changed until there's a puzzle to put in it.
claim before io.Folder.open_or_create(_) { make_handout returned _ }

// Only tests vary `widest_gap`, as `Sides.new` explains.
fn make_handout(design: Design, options: Options, widest_gap: Int) -> Handout {
  // The seed that's printed makes the same files by itself.
  claim if succeeds {
    identical(result, handout.make(design, result.seed, options.title, widest_gap))
  }

  claim if succeeds {
    if options.level is some(asked) {
      result.level == asked and options.seed <= result.seed <= options.seed + 99
    } else {
      result.seed == options.seed
    }
  }

  claim every seed in options.seed..=min(options.seed + 99, Int.max_value()) {
    if handout.make(design, seed, options.title, widest_gap) returns other
        and options.level == other.level {
      succeeds and result.seed <= seed
    }
  }

  claim before seeds.first_with_level(first: lowest, last: highest) {
    lowest == options.seed and highest == min(options.seed + 99, Int.max_value())
  }

  wanted = options.level else return handout.make(design, options.seed, options.title, widest_gap)
  last = seeds.last_to_try(options.seed)
  seeds.first_with_level(design, wanted, options.seed, last, options.title, widest_gap)
}

fn paper_advice(readable_on: Paper?) -> Text {
  match readable_on {
    some(size) => "Print both on {size.label} paper."
    none => "Too large to read even on A0 paper: try a smaller grid."
  }
}

fn main() -> u8 { run(spreading.max_hole_gap) }

// This is apart from `main` only so that a test can narrow `widest_gap`, and make a design too
// crowded.
fn run(widest_gap: Int) -> u8 {
  options = cli.read<Options>("one-thread") catch e { return cli.report(e) }
  source = ChartFile.of(options.chart)
  text = chart_file.read_text(options.chart) catch e {
    if e.reason is :too_large {
      return io.report(1, "one-thread: a chart can be at most {chart_file.max_bytes} bytes")
    }

    return io.report(2, "one-thread: {e}")
  }

  design = chart.parse(text) catch e { return io.report(1, "one-thread: {e}") }
  handout = make_handout(design, options, widest_gap) catch e {
    return io.report(1, "one-thread: {e}")
  }

  saving.save(handout, options.folder.path(), source) catch e {
    return match e {
      saving.ChartInTheWay(_) =>
        io.report(2, "one-thread: a sheet would replace the chart: choose another folder")
      io.Error(reason) => io.report(3, "one-thread: {reason}")
    }
  }

  counts = "{handout.made.stitches.size} stitches, {handout.made.hints.size} numbered"
  Console.print("Saved puzzle.svg, key.svg and nudges.txt: {counts}.")
  Console.print(paper_advice(handout.readable_on))
  Console.print(
    "Level: {handout.level.name}. Seed: {handout.seed}. Nudges: {handout.nudged_steps.size}."
  )
  0
}
