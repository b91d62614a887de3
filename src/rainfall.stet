// How much rain a gauge had in a day.
import csv
import format { Reader, Writer }

pub type Millimeters = Decimal(1)

// One day's rain at one gauge. The limit is what a cell has room for, over three times the record.
pub type Rainfall = Millimeters where 0 <= it <= 6553.5

// What the observer wrote down. A trace is rain that fell, but was too little to measure.
pub type Amount = trace | mm(Rainfall)

// What it counts as, in a sum or against a threshold.
pub fn Amount.rain(self) -> Rainfall {
  claim if self is :mm(rain) { result == rain } else { result == 0 }

  match self {
    :trace => 0
    :mm(rain) => rain
  }
}

fn is_trace_mark(text: Str) -> Bool {
  ["t", "tr", "trace"].any(mark => text.equals_no_case_ascii(mark))
}

pub Amount is csv.Csv {
  fn put_to(self, edit out: csv.Out, _: format.Levels) {
    match self {
      :trace => out.put_text("T")
      :mm(rain) => out.put_text(rain.text())
    }
  }

  // A number is left to the CSV reader, since `Millimeters.read` would also take one such as 1e1.
  fn get_from<I: Reader of csv.In>(edit input: I, _: format.Levels) -> Amount? {
    if is_trace_mark(try input.text_to_read()) { return :trace }
    number = Millimeters.units(try input.units(Millimeters.places))
    :mm(try input.read_or_unfit(Rainfall.of(number), "must be 0 to 6553.5"))
  }
}
