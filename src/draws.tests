// The ranges that tests in several files draw their inputs from.

pub type Percent = Int where 0 <= it <= 100
pub type WidthCm = Int where 60 <= it <= 600    // A vein's designed width.
pub type SpacingCm = Int where 30 <= it <= 140  // Up to the sparsest scan that README.md allows.
pub type LostCm = Int where 1 <= it <= 100      // How far a wall broke.

pub fn share(percent: Percent) -> F64 { F64(percent) / 100.0 }
pub fn metres(centimetres: Int) -> F64 { F64(centimetres) / 100.0 }
