// Sends a message from two antennas, so that it survives when the signal from either one fades.

pub module

// Samples come from the air, so every index, sum and shift in the package has to be proved safe.
must not panic

import ./src/constellation
import ./src/pair

pub type TopLevel = constellation.TopLevel

pub type AxisBits = constellation.AxisBits

pub type SymbolBits = constellation.SymbolBits

pub type Sample = pair.Sample
pub type Paths = pair.Paths
pub type Modulation = constellation.Modulation
pub type PowerLimit = constellation.PowerLimit
