import ./vector { Vec3 }
import ./veins { Vein }

// Panels are made of square cells, which are this many metres across and don't line up with
// patches.
const cell = 0.37

// Among these offsets, in millimetres, are pairs that are on each limit and a millimetre off it.
const offsets = [0, 50, 51, 1200, 4999, 5000, 5001, 6200, 11_200, -50, -4999, -6000]

type Offset = Int where 0 <= it < 12
type Start = Int where 0 <= it <= 2
type Cells = Int where 1 <= it <= 6

// A wall that's parallel to all of the others.
data Panel {
  offset: Offset,
  looks_east: Bool,
  along: Start,
  up: Start,
  length: Cells,
  height: Cells,
}

type Panels = List<Panel> where it.size <= 7

fn Panel.face(self, is_dipping: Bool) -> Face {
  vein = Vein { width: 1.0, is_dipping }
  corners = [(0, 0), (@length, 0), (@length, @height), (0, @height)].map(((along, up)) => {
    vein.point(F64(offsets[@offset]) / 1000.0, F64(@along + along) * cell, F64(@up + up) * cell)
  })

  Face.new(corners, Vec3 { x: if @looks_east { 1.0 } else { -1.0 }, y: 0.0, z: 0.0 })
}

// Returns how many millimetres behind one of this panel's cells the other is, if it's met at all.
fn Panel.meets(self, other: Panel, along: Int, up: Int) -> Int? {
  depth = (offsets[other.offset] - offsets[@offset]) * if @looks_east { 1 } else { -1 }
  is_met =
    0 <= @along + along - other.along < other.length and 0 <= @up + up - other.up < other.height
  if is_met and depth.abs() > 50 { depth } else { none }
}

test "a wall is refused just when a count of its cells says so, for one that's behind it" (
  panels: Panels,
  is_dipping: Bool,
) {
  faces = panels.map(panel => panel.face(is_dipping))
  for at, panel in panels {
    var refused = List<(Int, Int)>()
    for along in 0..panel.length {
      for up in 0..panel.height {
        met = panels.filter_map(other => panel.meets(other, along, up))
        is_backward = met.any(depth => depth > 0) and not met.any(depth => depth < 0)
        if is_backward or met.any(depth => 0 < depth < 5000) { refused.push((along, up)) }
      }
    }

    found = wall_behind(faces[at], faces)
    expect (found is not none) == (refused.size * 2 > panel.length * panel.height)
    other = panels[found else continue]
    expect refused.any(((along, up)) => panel.meets(other, along, up) is some(depth) and depth > 0)
  }
}

// Makes a wall with rock to the east, from corners given as (y, z). It's at `x` where y is 0, and
// `slope` metres further east for each metre north.
fn wall_at(x: F64, corners: [(F64, F64)], slope: F64 = 0.0) -> Face {
  Face.new(corners.map(((y, z)) => Vec3 { x: x + slope * y, y, z }), Vec3 {
    x: 1.0,
    y: -slope,
    z: 0.0,
  })
}

const square = [(0.0, 0.0), (4.0, 0.0), (4.0, 4.0), (0.0, 4.0)]

// Says whether a wall at x = 0 is refused, when there's one in front of all of it besides `others`.
fn is_refused(outline: [(F64, F64)], others: [Face]) -> Bool {
  wall = wall_at(0.0, outline)
  wall_behind(wall, [wall, wall_at(-6.0, square)] + others) is not none
}

test "a wall behind only counts if it's within 30 degrees of parallel" {
  (degrees, counts) = each((0.0, true), (30.0, true), (30.1, false), (80.0, false))
  expect is_refused(square, [wall_at(1.0, square, slope: degrees.to_radians().tan())]) == counts
}

test "a pillar that tapers is refused if over half of it is under 5 m thick" {
  (thinnest, is_thin) = each((3.99, true), (4.0, false))
  expect is_refused(square, [wall_at(thinnest, square, slope: 0.5)]) == is_thin
}

test "a wall that passes through this one is only behind a part of it" {
  (x, is_mostly_behind) = each((-0.94, true), (-0.95, false))
  expect is_refused(square, [wall_at(x, square, slope: 0.5)]) == is_mostly_behind
}

test "only the area inside both outlines counts" {
  // The notch leaves 12 m2 of the square, of which 4 m2 are south of y = 1.
  notched = [(0.0, 0.0), (2.0, 0.0), (2.0, 2.0), (4.0, 2.0), (4.0, 4.0), (0.0, 4.0)]
  (north, is_most) = each((1.5, false), (1.51, true))
  strip = [(-9.0, -9.0), (north, -9.0), (north, 9.0), (-9.0, 9.0)]
  expect is_refused(notched, [wall_at(2.0, strip)]) == is_most

  triangle = [(0.0, 0.0), (4.0, 0.0), (4.0, north + 2.5)]
  expect is_refused(square, [wall_at(2.0, triangle)]) == is_most
}

test "the wall that's named is the first that's met, and not the first in the plan" {
  faces = [wall_at(0.0, square), wall_at(12.0, square), wall_at(each(2.0, 6.0), square)]
  expect wall_behind(faces[0], faces) == 2
}
