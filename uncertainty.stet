// Reads measurements such as 1.234(5), 12.3 ± 0.4, 5 +0.2/-0.1 and <0.05 as exact values, and
// rewrites them in another notation without ever narrowing their bounds.

pub module

import ./number
import ./reading

pub type Number = number.Number
pub type Reading = reading.Reading
pub type Measurement = reading.Measurement
pub type Margin = reading.Margin
pub type Label = reading.Label
pub type Limit = reading.Limit
pub type Relation = reading.Relation
pub type Bounds = reading.Bounds
pub type Bound = reading.Bound
