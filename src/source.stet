// Where a recording is read from.
import cli
import io

pub type Source = standard_input | file(cli.File)

pub fn Source.new(operand: cli.FileOrDash) -> Source {
  if operand.file() is some(file) { :file(file) } else { :standard_input }
}

// What it's called on the command line, in messages and in the output.
pub fn Source.name(self) -> Text {
  match self {
    :standard_input => "-"
    :file(file) => file.text()
  }
}

pub fn Source.open(self) -> io.Reader {
  match self {
    :standard_input => io.stdin()
    :file(file) => io.reader(file.path())
  }
}
