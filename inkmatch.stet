// Finds the cyan, magenta, yellow and black that print most like a fabric.

pub module

import ./src/color

pub type Lab = color.Lab

// How far a sample looks from its standard, by CIE94. About 1 is just visible.
pub fn difference(standard: Lab, sample: Lab) -> F64 { color.difference(standard, sample) }
