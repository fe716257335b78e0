// Reads the chart's text, and tells which file it came from.
import cli
import io
import system { Stdin }

pub const max_bytes = 20_000

pub fn read_text(chart: cli.FileOrDash) -> Text {
  reader = io.reader_or_stdin(chart.path())
  reader.read_all(max_bytes).utf8_lossy()
}

// A path is looked up only when it's needed, since another file may have taken its place by then.
pub type ChartFile = at(Path) | redirected(io.Stat)

// This has to be asked before any of standard input is read.
pub fn ChartFile.of(chart: cli.FileOrDash) -> ChartFile {
  if chart.path() is some(path) { return :at(path) }
  if Stdin.stat_file() is :ok(stat) { return :redirected(stat) }

  // /dev/stdin also finds a file that was partly read already, or is open for writing too.
  :at("/dev/stdin")
}

pub fn ChartFile.stat(self) -> io.Stat? {
  match self {
    :at(path) => io.stat(path)
    :redirected(stat) => stat
  }
}
