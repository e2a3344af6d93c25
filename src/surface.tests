import math { pi }
import ./vector { Vec3 }

// Makes a level wall with rock above it. The first edge has to be the longest, and run along x.
fn level(corners: [(F64, F64)]) -> Face {
  Face.new(corners.map(((x, y)) => Vec3 { x, y, z: 0.0 }), Vec3 { x: 0.0, y: 0.0, z: 1.0 })
}

fn blank_wall() -> Surface {
  Surface.new(level([(0.0, 0.0), (20.0, 0.0), (20.0, 10.0), (0.0, 10.0)])) else panic("it's wide")
}

// Adds a point to the middle of each square of a 20 m by 10 m wall, where `depth` gives one.
fn Surface.scan(edit self, spacing: F64, depth: fn(F64, F64) -> F64?) {
  for i in 0..(20.0 / spacing).round().to_int_clamped(0, 1000) {
    for j in 0..(10.0 / spacing).round().to_int_clamped(0, 1000) {
      spot = Spot { u: (F64(i) + 0.5) * spacing, v: (F64(j) + 0.5) * spacing }
      if depth(spot.u, spot.v) is some(metres) { @add(spot, metres) }
    }
  }
}

fn measured(spacing: F64, depth: fn(F64, F64) -> F64?) -> Measurement {
  var wall = blank_wall()
  wall.scan(spacing, depth)
  wall.measure() else panic("it has points")
}

test "a wall with no points has no measurement" { expect blank_wall().measure() is none }

test "a wall that's half lost and half standing has both, at any spacing of the points" {
  expect measured(each(0.05, 0.2, 1.0), (u, _) => if u < 10.0 { 1.0 } else { -3.0 })
    == Measurement { overbreak: 0.5, underbreak: 1.5, deepest: 1, scanned_percent: 100 }
}

test "a dome's overbreak is its volume over the wall's area" {
  // A paraboloid that's 4 m in radius and 2 m deep holds half as much as its cylinder.
  dome = measured(0.25, (u, v) => 2.0 - ((u - 9.0).powi(2) + (v - 5.0).powi(2)) / 8.0)
  expect (F64(dome.overbreak) - pi * 16.0 * 2.0 / 2.0 / 200.0).abs() < 0.003
}

test "a crowd of points near the scanner counts only for the area that it covers" {
  var wall = blank_wall()
  wall.scan(1.0, (u, _) => if u < 10.0 { 0.0 } else { 1.0 })
  wall.scan(0.05, (u, _) => if u < 5.0 { 0.0 } else { none })
  expect wall.measure()?.overbreak == 0.5
}

test "a shadow takes the depth of the rock around it, and isn't counted as scanned" {
  shadowed = measured(0.1, (u, _) => if u < 4.0 { 0.7 } else { none })
  expect shadowed.overbreak == 0.7
  expect shadowed.scanned_percent == 25
}

test "a patch averages the points beyond the design, whatever else falls on it" {
  var wall = blank_wall(), depths = [-5.0, 0.4, -0.1, 0.8]
  if each(false, true) { depths.reverse() }
  for depth in depths { wall.add(Spot { u: 1.0, v: 1.0 }, depth) }
  expect wall.measure()?.overbreak == 0.6
}

test "only the patches inside the outline count" {
  triangle = level([(0.0, 0.0), (20.0, 0.0), (10.0, 10.0)])
  var wall = Surface.new(triangle) else panic("it's wide")
  wall.scan(0.1, (_, v) => if v > 5.0 { 1.0 } else { 0.0 })
  expect wall.measure() is some(found) and (F64(found.overbreak) - 0.25).abs() < 0.003
}

test "a sliver that no patch lies in can't be measured" {
  expect Surface.new(level([(0.0, 0.0), (0.1, 0.0), (0.01, 0.01), (0.0, 0.08)])) is none
}

test "a far wall that the plan leaves out doesn't hide this wall's overbreak" {
  var wall = blank_wall()
  wall.scan(each(0.1, 0.25, 0.5), (_, _) => 0.6)
  wall.scan(each(0.2, 0.4), (u, _) => -5.0 + u / 10.0)
  expect wall.measure()
    == Measurement { overbreak: 0.6, underbreak: 0, deepest: 0.6, scanned_percent: 100 }
}

test "a pillar of standing rock isn't taken for clutter" {
  pillar = measured(0.2, (u, v) => if 8.0 < u < 12.0 and 2.0 < v < 7.0 { -2.0 } else { 1.0 })
  expect pillar.overbreak == 0.9 and pillar.underbreak == 0.2
}

test "a rough wall's bumps aren't taken for clutter" {
  rough = measured(0.5, (u, v) => if (u + v) % 1.0 < 0.25 { 0.5 } else { -0.5 })
  expect rough.overbreak == 0.25 and rough.underbreak == 0.25
}
