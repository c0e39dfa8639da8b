// Reads measurements such as 1.234(5), 12.3 ± 0.4, 5 +0.2/-0.1 and <0.05 as exact values, and
// rewrites them in another notation without ever narrowing their bounds.

pub module

import ./number

pub type Number = number.Number
