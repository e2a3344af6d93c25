import math { pi }
import ./clutter
import ./draws { Percent }
import ./holes
import ./vector { Vec3 }

// Makes a level wall with rock above it. The first edge has to be the longest, and run along x.
fn level(corners: [(F64, F64)]) -> Face {
  Face.new(corners.map(((x, y)) => Vec3 { x, y, z: 0.0 }), Vec3 { x: 0.0, y: 0.0, z: 1.0 })
}

fn blank_wall() -> Surface {
  Surface.new(level([(0.0, 0.0), (20.0, 0.0), (20.0, 10.0), (0.0, 10.0)])) else panic("it's wide")
}

// Adds a point to the middle of each square of a 20 m by 10 m wall, where `depth` gives one.
fn Surface.scan(edit self, spacing: F64, depth: fn(F64, F64) -> F64?) {
  for i in 0..(20.0 / spacing).round().to_int_clamped(0, 1000) {
    for j in 0..(10.0 / spacing).round().to_int_clamped(0, 1000) {
      spot = Spot { u: (F64(i) + 0.5) * spacing, v: (F64(j) + 0.5) * spacing }
      if depth(spot.u, spot.v) is some(metres) { @add(spot, metres) }
    }
  }
}

// Measures the wall without its clutter, as a survey does. It has no other wall to be compared
// with.
fn Surface.measure_alone(self, doubtful: [Int] = [], corners: [Corner] = []) -> Measurement? {
  depths = @depths()
  @measure(
    doubtful + clutter.clutter_patches(@grid, depths, holes.without_holes(@grid, depths)),
    corners,
  )
}

fn measured(spacing: F64, depth: fn(F64, F64) -> F64?) -> Measurement {
  var wall = blank_wall()
  wall.scan(spacing, depth)
  wall.measure_alone() else panic("it has points")
}

test "a wall with no points has no measurement" { expect blank_wall().measure_alone() is none }

test "a wall that's half lost and half standing has both, at any spacing of the points" {
  expect measured(each(0.05, 0.2, 1.0), (u, _) => if u < 10.0 { 1.0 } else { -3.0 })
    == Measurement { overbreak: 0.5, underbreak: 1.5, deepest: 1, scanned_percent: 100 }
}

test "a dome's overbreak is its volume over the wall's area" {
  // A paraboloid that's 4 m in radius and 2 m deep holds half as much as its cylinder.
  dome = measured(0.25, (u, v) => 2.0 - ((u - 9.0).powi(2) + (v - 5.0).powi(2)) / 8.0)
  expect (F64(dome.overbreak) - pi * 16.0 * 2.0 / 2.0 / 200.0).abs() < 0.003
}

test "a crowd of points near the scanner counts only for the area that it covers" {
  var wall = blank_wall()
  wall.scan(1.0, (u, _) => if u < 10.0 { 0.0 } else { 1.0 })
  wall.scan(0.05, (u, _) => if u < 5.0 { 0.0 } else { none })
  expect wall.measure_alone()?.overbreak == 0.5
}

test "a shadow takes the depth of the rock around it, and isn't counted as scanned" {
  shadowed = measured(0.1, (u, _) => if u < 4.0 { 0.7 } else { none })
  expect shadowed.overbreak == 0.7
  expect shadowed.scanned_percent == 25
}

test "a patch averages the points beyond the design, whatever else falls on it" {
  var wall = blank_wall(), depths = [-5.0, 0.4, -0.1, 0.8]
  if each(false, true) { depths.reverse() }
  for depth in depths { wall.add(Spot { u: 1.0, v: 1.0 }, depth) }
  expect wall.measure_alone()?.overbreak == 0.6
}

test "only the patches inside the outline count" {
  triangle = level([(0.0, 0.0), (20.0, 0.0), (10.0, 10.0)])
  var wall = Surface.new(triangle) else panic("it's wide")
  wall.scan(0.1, (_, v) => if v > 5.0 { 1.0 } else { 0.0 })
  expect wall.measure_alone() is some(found) and (F64(found.overbreak) - 0.25).abs() < 0.003
}

test "a sliver that no patch lies in can't be measured" {
  expect Surface.new(level([(0.0, 0.0), (0.1, 0.0), (0.01, 0.01), (0.0, 0.08)])) is none
}

test "a far wall that the plan leaves out doesn't hide this wall's overbreak" {
  var wall = blank_wall()
  wall.scan(each(0.1, 0.25, 0.5), (_, _) => 0.6)
  wall.scan(each(0.2, 0.4), (u, _) => -5.0 + u / 10.0)
  expect wall.measure_alone()
    == Measurement { overbreak: 0.6, underbreak: 0, deepest: 0.6, scanned_percent: 100 }
}

test "a pillar of standing rock isn't taken for clutter" {
  pillar = measured(0.2, (u, v) => if 8.0 < u < 12.0 and 2.0 < v < 7.0 { -2.0 } else { 1.0 })
  expect pillar.overbreak == 0.9 and pillar.underbreak == 0.2
}

test "a rough wall's bumps aren't taken for clutter" {
  rough = measured(0.5, (u, v) => if (u + v) % 1.0 < 0.25 { 0.5 } else { -0.5 })
  expect rough.overbreak == 0.25 and rough.underbreak == 0.25
}

type SideCm = Int where 5 <= it <= 300
type Degrees = Int where 0 <= it < 180

// Points that are scattered along a straight band across a small wall, and `breadth` of 0.6 m wide.
data Band {
  sides: (SideCm, SideCm),
  through: (Percent, Percent),
  heading: Degrees,
  breadth: Percent,
  scatter: List<(u8, u8)>,
}

// Returns the wall, and those of the band's spots that are on it.
fn Band.on_wall(self) -> (Surface, List<Spot>) {
  (width, height) = (F64(max(@sides.0, @sides.1) + 1) / 100.0, F64(min(@sides.0, @sides.1)) / 100.0)
  shape = level([(0.0, 0.0), (width, 0.0), (width, height), (0.0, height)])
  start = Spot { u: width * F64(@through.0), v: height * F64(@through.1) } / 100.0
  way = Spot { u: F64(@heading).to_radians().cos(), v: F64(@heading).to_radians().sin() }

  // Stepping by an odd number of 256ths spreads out the small numbers that are often drawn.
  spots = @scatter.map(((along, aside)) => {
    start
      + way * (width * (F64(along *% 101) / 128.0 - 1.0))
      + Spot { u: -way.v, v: way.u } * (0.006 * F64(@breadth) * F64(aside *% 157) / 255.0)
  })

  (Surface.new(shape) else panic("it's wide"), [start] + spots.filter(spot => shape.encloses(spot)))
}

test "a line of points in any direction leaves a wall 0% scanned, at its true overbreak" (
  drawn: Band,
) {
  // It's up to 0.1 m wide, and a patch's diagonal adds at most 0.15 m to that.
  (blank, spots) = Band { ..drawn, breadth: drawn.breadth / 6 }.on_wall()
  var wall = blank
  for spot in spots { wall.add(spot, 0.1) }
  expect wall.measure_alone()
    == Measurement { overbreak: 0.1, underbreak: 0, deepest: 0.1, scanned_percent: 0 }
}

// The narrowest strip has two of the spots on one of its sides, so this tries every pair.
fn narrowest_strip(spots: [Spot]) -> F64 {
  var narrowest: F64? = none
  for from in spots {
    for to in spots {
      length = (to.u - from.u).hypot(to.v - from.v)
      if length == 0.0 { continue }
      var low = 0.0, high = 0.0
      for spot in spots {
        aside = ((to.u - from.u) * (spot.v - from.v) - (to.v - from.v) * (spot.u - from.u)) / length
        low = min(low, aside)
        high = max(high, aside)
      }

      narrowest = min(narrowest else F64.infinity(), high - low)
    }
  }

  narrowest else 0.0
}

test "a wall is 0% scanned just when the points that count fit in a strip 0.25 m wide" (
  band: Band,
  strays: List<u8>,
) {
  (blank, spots) = band.on_wall()
  var wall = copy blank
  cut = blank.grid
  own = spots.map(spot => cut.patch_at(spot))
  for spot in spots { wall.add(spot, 0.1) }

  // Points that are doubtful or in a corner don't count, wherever they are.
  others = strays.map(pick => Int(pick) * 7 % cut.size()).filter(patch => not own.has(patch))
  for patch in others { wall.add(cut.middle_of(patch), -0.1) }
  corners = others
    .filter(patch => patch % 2 == 0)
    .map(patch => { Corner { patch, across: Spot { u: 1.0, v: 0.0 } } })

  middles = own.map(patch => cut.middle_of(patch))
  reached = List.filled_by(cut.size(), patch => {
    middles
        .map(middle => middle - cut.middle_of(patch))
        .map(gap => gap.u.hypot(gap.v))
        .min_by(m => m)
      else panic("a band has a spot")
  })

  doubtful = others.filter(patch => patch % 2 == 1)
  found = wall.measure_alone(doubtful, corners) else panic("it has points")
  if narrowest_strip(middles) <= 0.25 + 1e-9 {
    expect found.scanned_percent == 0
  } else {
    // A patch that's exactly 1 m from a point may go either way.
    expect found.scanned_percent >= reached.count(metres => metres < 1.0 - 1e-9) * 100 / cut.size()
    expect found.scanned_percent <= reached.count(metres => metres < 1.0 + 1e-9) * 100 / cut.size()
  }
}

test "points that spread by exactly 0.25 m fit the strip, and any more don't" {
  // Each wall has five rows of patches, of which the points span four.
  (height, fits) = each((0.25 * 5.0 / 3.0, true), (0.418, false))
  shape = level([(0.0, 0.0), (2.0, 0.0), (2.0, height), (0.0, height)])
  var wall = Surface.new(shape) else panic("it's wide")
  for patch in 0..80 { wall.add(wall.grid.middle_of(patch), 0.1) }
  expect wall.measure_alone()?.scanned_percent == if fits { 0 } else { 100 }
}
