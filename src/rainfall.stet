// How much rain a gauge had in a day.

pub type Millimeters = Decimal(1)

// One day's rain at one gauge. The limit is what a cell has room for, over three times the record.
pub type Rainfall = Millimeters where 0 <= it <= 6553.5

// What the observer wrote down. A trace is rain that fell, but was too little to measure.
pub type Amount = trace | mm(Rainfall)

// What it counts as, in a sum or against a threshold.
pub fn Amount.rain(self) -> Rainfall {
  claim if self is :mm(rain) { result == rain } else { result == 0 }

  match self {
    :trace => 0
    :mm(rain) => rain
  }
}
