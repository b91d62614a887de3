// How much rain a gauge had in a day.

pub type Millimeters = Decimal(1)

// One day's rain at one gauge. The limit is what a cell has room for, over three times the record.
pub type Rainfall = Millimeters where 0 <= it <= 6553.5
