// The command line. The comments on Options and its fields are the text of --help.
import cli
import ./meaning { Meaning }
import ./output { Format }
import ./source { Source }
import ./trimmer { Limits, MoveLimit }

// Cuts undone moves and round trips out of a playtest recording, and prints the shorter replay.
pub data Options {
  files: List<cli.FileOrDash>,  // the recording, or several with --best, or else standard input
  best: Text?,                  // summarize each puzzle, with its best play that leaves CELL true
  window: MoveLimit = 10_000,   // cut round trips of up to N moves
  undo_depth: MoveLimit?,       // let the latest N moves be undone (default: the window)
  trust_undos: Bool,            // follow an undo without cells even if it's unclear
  ignore_cell: List<Text>,      // cells with names like this are decoration
  ignore_piece: List<Text>,     // pieces like this are decoration
  distinct: List<Text>,         // pieces like this aren't interchangeable, and keep their numbers
  min_note: MoveLimit?,         // fold notes of fewer than N moves into the next of N or more
  text: Bool,                   // print moves and notes for a person to read, and not JSON
}
  where best is not none or files.size <= 1, "several files need --best",
    not is_ignored(best, ignore_cell), "--best names a cell that --ignore-cell matches"

fn is_ignored(cell: Text?, ignored_cells: List<Text>) -> Bool {
  cell is some(name) and not (Meaning { ignored_cells }).has_cell(name)
}

pub Options is cli.Cli {
  files as "FILE",
  best as "--best CELL",
  window as "-w --window N",
  undo_depth as "--undo-depth N",
  ignore_cell as "--ignore-cell PATTERN",
  ignore_piece as "--ignore-piece PATTERN",
  distinct as "--distinct PATTERN",
  min_note as "--min-note N"
}

pub fn Options.limits(self) -> Limits {
  Limits { window: @window, undo_depth: @undo_depth else @window, trusts_undos: @trust_undos }
}

pub fn Options.meaning(self) -> Meaning {
  Meaning { ignored_cells: @ignore_cell, ignored_pieces: @ignore_piece, distinct_pieces: @distinct }
}

pub fn Options.format(self) -> Format {
  if @text { :text } else { :json }
}

// The recordings to read, in order.
pub fn Options.sources(self) -> List<Source> {
  claim result.size == max(@files.size, 1)
  claim every i in 0..result.size { identical(result[i], @source_at(i)) }

  if @files.is_empty() { [:standard_input] } else { @files.map(operand => Source(operand)) }
}

// The recording that the operand at this index names. A missing operand means the same as a dash.
pub spec fn Options.source_at(self, index: Int) -> Source {
  if @files.get(index)?.file() is some(file) { :file(file) } else { :standard_input }
}
