// Veins and scans of them that Stet generates, for the tests of other modules.
import ./drafts { WallDraft }
import ./draws { Percent, SpacingCm, WidthCm, metres, share }
import ./vector { Vec3 }
import ./veins { Vein }

// Where a wall's rock stands.
pub type Shape = all_over | ledge | taper | knob | rough

// A vein, and a scan of it that's staggered between the walls. One wall is "near" and one "far".
pub data Scene {
  width: WidthCm,
  is_dipping: Bool,
  is_near_hanging: Bool,
  spacing: SpacingCm,
  near_start: Percent,
  far_start: Percent,
  shape: Shape,
  extent: Percent,
}

pub fn Scene.vein(self) -> Vein {
  Vein { width: metres(@width), length: 6.0, height: 5.0, is_dipping: @is_dipping }
}

// Returns how much of the wall's greatest standing depth there is at a spot, from 0 to 1.
pub fn Scene.standing(self, along: F64, up: F64) -> F64 {
  square = (along / metres(@spacing)).floor() + (up / metres(@spacing)).floor()
  is_standing = match @shape {
    :all_over => true
    :ledge => up < 5.0 * share(@extent)
    :taper => return 1.0 - up / 5.0
    :knob => (along - 3.0).hypot(up - 2.5) < 2.5 * share(@extent)
    :rough => square % 2.0 == 0.0
  }

  if is_standing { 1.0 } else { 0.0 }
}

// Returns how far along and up a wall its first point is.
pub fn Scene.first(self, is_near: Bool) -> F64 {
  0.01 + (metres(@spacing) - 0.02) * share(if is_near { @near_start } else { @far_start })
}

// Says whether a wall has points on every side of the spot, at least a patch away.
pub fn Scene.is_within_scan(self, is_near: Bool, along: F64, up: F64) -> Bool {
  (first, spacing) = (@first(is_near), metres(@spacing))
  [(along, 6.0), (up, 5.0)].all(((way, size)) => {
    first + 0.1 < way < first + (((size - first) / spacing).ceil() - 1.0) * spacing - 0.1
  })
}

// Scans one wall, whose depth beyond its design is given for each spot.
pub fn Scene.scan(self, is_near: Bool, depth: fn(F64, F64) -> F64) -> List<Vec3> {
  @vein().points(metres(@spacing), @first(is_near), (along, up) => {
    if is_near == @is_near_hanging { metres(@width) + depth(along, up) } else { -depth(along, up) }
  })
}

pub type Degrees = Int where 0 <= it < 90

// How a scan's square grid of points is turned and shifted on its wall.
pub data Rows { heading: Degrees, shift: (Percent, Percent) }

// Returns how far along and up the wall a point of the grid is.
pub fn Rows.spot(self, spacing: F64, i: Int, j: Int) -> (F64, F64) {
  (a, b) = ((F64(i) + share(@shift.0)) * spacing, (F64(j) + share(@shift.1)) * spacing)
  (cosine, sine) = (F64(@heading).to_radians().cos(), F64(@heading).to_radians().sin())
  (a * cosine - b * sine, a * sine + b * cosine)
}

// `across` is given the distances along and up, and says where the rock is there.
pub fn Rows.scan(self, vein: Vein, spacing: F64, across: fn(F64, F64) -> F64) -> List<Vec3> {
  most = (vein.length.hypot(vein.height) / spacing).to_int_clamped(0, 1000) + 2
  var points = List<Vec3>()
  for i in -most..=most {
    for j in -most..=most {
      (along, up) = @spot(spacing, i, j)
      if vein.has((along, up)) { points.push(vein.point(across(along, up), along, up)) }
    }
  }

  points
}

// Says whether the grid has points all around the spot, and around the patch that it's in.
pub fn Rows.are_around(self, vein: Vein, spacing: F64, along: F64, up: F64) -> Bool {
  (cosine, sine) = (F64(@heading).to_radians().cos(), F64(@heading).to_radians().sin())
  [(-0.15, -0.15), (-0.15, 0.15), (0.15, -0.15), (0.15, 0.15)].all(((aside, above)) => {
    a = (along * cosine + up * sine + aside) / spacing - share(@shift.0)
    b = (up * cosine - along * sine + above) / spacing - share(@shift.1)
    (i, j) = (a.floor().to_int_clamped(-1000, 1000), b.floor().to_int_clamped(-1000, 1000))
    [(0, 0), (0, 1), (1, 0), (1, 1)].all(step => vein.has(@spot(spacing, i + step.0, j + step.1)))
  })
}

// Where a wall is divided into panels, in tenths of its length and of its height.
pub type Tenth = Int where 1 <= it <= 9
pub data Division { cuts: List<Tenth>, lifts: List<Tenth> }

pub fn Division.of(self, vein: Vein, name: Str, across: F64, outward_x: Int) -> List<WallDraft> {
  cuts = Set.of(@cuts).keys().sorted().map(tenth => vein.length * F64(tenth) / 10.0)
  lifts =
    Set.of(@lifts.first_items(2)).keys().sorted().map(tenth => vein.height * F64(tenth) / 10.0)
  vein.panels(name, across, outward_x, cuts, lifts)
}
