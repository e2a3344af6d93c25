// Works out a wall's equivalent linear overbreak and slough (ELOS), and judges it against a limit.
//
// A wall is given as patches of equal area, each with a depth. The volume beyond the design is
// the patch area times the sum of the positive depths, and the wall's area is the patch area times
// their number. So the patch area cancels, and whole millimetres give an exact answer.

// Far more than any two points of a mine grid are apart, and small enough to add up for a wall.
pub const max_depth_mm = 1_000_000_000_000
pub const max_patches = 1_000_000

// How far the rock lies beyond the design, in millimetres. It's negative where it stands short.
pub type Depth = Int where -max_depth_mm <= it <= max_depth_mm
pub type Depths = List<Depth> where 1 <= it.size <= max_patches

pub type Metres = Decimal(3)
pub type Limit = Metres where it >= 0

// The volume beyond the design, in millimetres times the area of a patch.
pub spec fn volume_beyond(depths: [Depth]) -> Int { depths.sum(depth => max(depth, 0)) }

// Returns the volume beyond the design divided by the wall's area. It's rounded up, so that the
// figure a boss reads is above the limit exactly when the unrounded one is.
pub fn elos(depths: Depths) -> Metres {
  claim (result.units - 1) * depths.size < volume_beyond(depths) <= result.units * depths.size
  claim result >= 0

  // Lost rock always shows, however much is left standing elsewhere.
  claim (result > 0) == depths.any(depth => depth > 0)

  Metres.units(depths.sum(depth => max(depth, 0)).ceil_div(depths.size))
}

// Returns the volume short of the design divided by the wall's area, which is only for information.
pub fn underbreak(depths: Depths) -> Metres {
  Metres.units(depths.sum(depth => max(-depth, 0))).div(depths.size, :half_up)
}

pub fn exceeds(overbreak: Metres, limit: Limit) -> Bool { overbreak > limit }

// Rounding never flags a wall that's within its limit, or passes one that's over it.
pub proof fn rounding_never_decides(depths: Depths, limit: Limit) {
  claim exceeds(elos(depths), limit) == (volume_beyond(depths) > limit.units * depths.size)
}

// A wall has the same overbreak whether a patch broke cleanly to the design or stands short of it.
pub proof fn short_rock_cancels_nothing(clean: Depths, short: Depths) {
  require clean.size == short.size
  require every i in 0..clean.size { short[i] == clean[i] or (clean[i] == 0 and short[i] < 0) }
  claim elos(short) == elos(clean)
}
