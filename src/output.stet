// What a command prints.
import csv
import io

// Holds a report back until the archive is unlocked. Printing waits for whoever reads it, and they
// may be waiting to write to the archive.
pub type Output { held: Text = "" }

// A longer report is printed in pieces of this size, so that it needn't fit in memory.
const max_held_bytes = 64 << 20

pub fn Output.new() -> Output { Output {} }

// Adds a header, and then each row that `fill` gives to its argument.
pub fn Output.add_table<T: csv.Csv, E>(
  edit self,
  fill: fn(fn(T) fails io.Error) fails E | io.Error,
) {
  var writer = csv.Writer.for_programs(',', line_ending: :lf)
  writer.write_header<T>()
  @add(writer.take_text())
  fill(row => {
    writer.write_record(row) catch _ { panic("a row has the columns of its own type") }
    @add(writer.take_text())
  })
}

pub fn Output.add(edit self, text: Str) {
  @held.add(text)
  if @held.size > max_held_bytes { @print() }
}

pub fn Output.print(edit self) {
  io.with_stdout(add => add(@held))
  @held.clear()
}
