// Saves a handout's three files together, without harming the chart or mixing two puzzles' files.
import file_changes { PendingFile, SaveOptions }
import io
import system { Disk }
import ./chart_file { ChartFile }
import ./handout { Handout }

table Output | file_name: Str {
  puzzle     | "puzzle.svg"
  key        | "key.svg"
  nudges     | "nudges.txt"
}

pub type ChartInTheWay {}

pub fn save(handout: Handout, folder_path: Path, chart: ChartFile) {
  claim before with_draft(_, name, contents) {
    (name == "puzzle.svg" and contents == handout.puzzle_svg.bytes)
      or (name == "key.svg" and contents == handout.key_svg.bytes)
      or (name == "nudges.txt" and contents == handout.nudges_text().bytes)
  }

  folder = io.Folder.open_or_create(folder_path)
  _lock = folder.lock()
  if chart.stat() is some(stat) and would_be_replaced(stat, folder) { fail ChartInTheWay {} }

  // Nothing is replaced until all three are written.
  with_draft(folder, Output.puzzle.file_name, handout.puzzle_svg, puzzle => {
    with_draft(folder, Output.key.file_name, handout.key_svg, key => {
      with_draft(folder, Output.nudges.file_name, handout.nudges_text(), nudges => {
        // These go first, so that a run that's cut short can't leave them beside a new puzzle.
        folder.remove(Output.nudges.file_name)
        folder.remove(Output.key.file_name)
        puzzle.commit()
        key.commit()
        nudges.commit()
      })
    })
  })
}

fn would_be_replaced(file: io.Stat, folder: io.Folder) -> Bool {
  Output.all.any(
    output => folder.stat(output.file_name) is some(saved) and saved.is_same_file(file)
  )
}

// Writes a hidden file that can take this name, with the permissions of the file that has it now.
// It fails if that one may not be written. The draft is dropped unless `finish` commits it.
fn with_draft(
  folder: io.Folder,
  name: Str,
  contents: [u8],
  finish: fn(PendingFile) fails io.Error,
) {
  claim before file_changes.with_uncommitted_file_in(_, path) { path == name } except [finish]
  claim before Disk.write_at(_, at, data) { at == 0 and data == contents } except [finish]

  is_link = folder.stat(name)?.kind == :link
  options = SaveOptions { mode: 0o666, overwrite: if is_link { :link } else { :writable } }
  file_changes.with_uncommitted_file_in(folder, name, options, draft => {
    if Disk.write_at(draft.file, 0, contents) is :failed(reason) { fail folder.error(name, reason) }

    // Some disks only say that they're full at a sync, and the commit's would be too late.
    if Disk.sync(draft.file, whole: true) is :failed(reason) { fail folder.error(name, reason) }
    finish(draft)
  })
}
