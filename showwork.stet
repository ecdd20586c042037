// Records exact arithmetic over named quantities, and writes it out as steps that a reader can
// check by hand.

pub module

import ./fraction

pub type Fraction = fraction.Fraction
