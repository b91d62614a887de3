// The CSV that `register` and `record` read.
import csv
import io
import system

pub type BadInput = not_utf8 | bad_line(Int, Text)

pub BadInput is Shown {
  fn text(self) -> LogLine {
    match self {
      :not_utf8 => "the input isn't UTF-8"
      :bad_line(number, reason) => "line {number}: {system.unquoted_line(reason)}"
    }
  }
}

// One row of an input, and the number of its line, which a refusal gives.
pub data Line<T> { number: Int, row: T }

// Reads a CSV that has a header, from standard input if there's no file, and gives each row to
// `handle` with the number of its line. The header may lack the columns that are `optional`.
pub fn each_row<T: csv.Csv + Owned>(
  file: Path?,
  optional: [Str] = [],
  handle: fn(Int, take T) fails BadInput,
) {
  input = io.reader_or_stdin(file).read_all()

  // If a transfer broke off, 0.7 may have become 0, which would pass for a dry day.
  if not input.ends_with("\n") {
    number = input.count(byte => byte == '\n') + 1
    fail BadInput.bad_line(number, "no newline at the end, so it may have been cut short")
  }

  text = input.utf8() else fail BadInput.not_utf8
  readable = up_to_quoted_break(text)
  decode_rows<T>(readable, optional, handle) catch e {
    fail match e {
      BadInput(bad) => bad
      csv.ParseError(bad) => BadInput.bad_line(bad.line, reason_for(bad.kind))
      csv.RecordError(bad) => BadInput.bad_line(bad.line, "{bad.column}: {bad.message}")
    }
  }

  if readable.size < text.size { panic("the CSV reader refuses an odd number of quotes") }
}

// CSV lets a quoted cell span lines, so two ditto marks would make one row of two lines. Cut at the
// break, such a cell is an unclosed quote, which the reader refuses on the line where it starts.
fn up_to_quoted_break(text: Str) -> Str {
  var is_quoted = false
  for at, byte in text.bytes {
    if byte == '"' { is_quoted = not is_quoted }
    if is_quoted and byte is '\n' | '\r' { return text[..at] }
  }

  text
}

fn reason_for(kind: csv.ErrorKind) -> Text {
  if kind is not :unclosed_quote { return "{kind.message()}" }
  "a quote isn't closed on this line, and no cell may hold a line break"
}

fn decode_rows<T: csv.Csv + Owned>(
  text: Str,
  optional: [Str],
  handle: fn(Int, take T) fails BadInput,
) {
  var rows = csv.named_reader(text, ',')
  rows.rename_columns(name => name.trim().lower_ascii())
  for column in csv.column_names<T>() {
    if not rows.names.has(column) and not optional.has(column) {
      fail BadInput.bad_line(1, "the header has no {column} column")
    }
  }

  options = csv.RecordOptions { allow_missing: optional, trim_cells: true }
  while rows.next() { handle(rows.line, rows.decode<T>(options)) }
}
