// Finds the cyan, magenta, yellow and black that print most like a fabric.

pub module

import ./src/color
import ./src/press as presses

pub type Lab = color.Lab
pub type Percent = presses.Percent
pub type InkLimit = presses.InkLimit
pub type Recipe = presses.Recipe
pub type Swatches = presses.Swatches
pub type Press = presses.Press
pub type BadSwatch = presses.BadSwatch

// How far a sample looks from its standard, by CIE94. About 1 is just visible.
pub fn difference(standard: Lab, sample: Lab) -> F64 { color.difference(standard, sample) }
