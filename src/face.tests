import ./vector { at }

fn is_near(a: F64, b: F64) -> Bool { (a - b).abs() < 1e-6 }

// Makes a wall in the plane x = 0, with rock to the east, from corners given as (y, z).
fn upright(corners: [(F64, F64)]) -> Face {
  Face.new(corners.map(((y, z)) => at(0.0, y, z)), at(1.0, 0.0, 0.0))
}

fn Face.gap_at(self, y: F64, z: F64) -> F64? { @gap_to(@spot_of(at(7.0, y, z))) }

test "depth is measured square to a dipping wall, whichever way its corners go round" {
  base = each(vector.zero, at(512_345.0, 7_654_321.0, -1240.0))
  corners = [at(0.0, 0.0, 0.0), at(0.0, 20.0, 0.0), at(6.0, 20.0, 8.0), at(6.0, 0.0, 8.0)]
  var placed = corners.map(corner => base + corner)
  if each(false, true) { placed.reverse() }
  face = Face.new(placed, at(1.0, 0.0, 0.0))
  expect is_near(face.area, 200.0) and is_near(face.width, 20.0) and is_near(face.height, 10.0)
  expect is_near(face.depth_of(base + at(4.0, 5.0, 4.0)), 0.8)
  expect is_near(face.depth_of(base + at(3.0, 5.0, 5.0)), -0.6)
}

test "an outline can have a notch, as for a drawpoint" {
  face = upright([(0.0, 0.0), (6.0, 0.0), (6.0, 4.0), (10.0, 4.0), (10.0, 10.0), (0.0, 10.0)])
  expect is_near(face.area, 84.0)
  expect face.gap_at(3.0, 2.0) is none
  expect face.gap_at(10.0, 10.0) is none
  expect face.gap_at(8.0, 1.0) is some(gap) and is_near(gap, 2.0)
  expect face.gap_at(13.0, 14.0) is some(gap) and is_near(gap, 5.0)
}

test "an outline may repeat its first corner, or have corners along a straight edge" {
  face = upright([(0.0, 0.0), (1.0, 0.0), (2.0, 0.0), (4.0, 0.0), (0.0, 3.0), (0.0, 0.0)])
  expect is_near(face.area, 6.0)
  expect face.gap_at(-1.0, 0.0) is some(gap) and is_near(gap, 1.0)
}

test "a point slides out of a corner until it's as far from both walls" {
  wall = upright([(0.0, 0.0), (9.0, 0.0), (0.0, 9.0)])
  lean = each(-1.0, 0.0, 1.5)
  corners = [at(0.0, 0.0, 0.0), at(-4.0, 4.0 * lean, 0.0), at(0.0, 0.0, 9.0)]
  end = Face.new(corners, at(-lean, -1.0, 0.0))
  slid = wall.slide_from(end, at(-2.0, 2.0 * lean + 0.3, 1.0))
  expect is_near(slid.x, -2.0) and is_near(slid.z, 1.0) and is_near(end.depth_of(slid), -2.0)
  expect is_near(wall.slide_from(end, slid, further: 1.5).y, slid.y + 1.5)
}

test "corners that don't make a wall are refused" {
  expect upright([]) fails :no_area
  expect upright([(0.0, 0.0), (1.0, 1.0), (2.0, 2.0)]) fails :no_area
  expect upright([(0.0, 0.0), (4.0, 0.0), (0.0, 3.0), (4.0, 3.0)]) fails :no_area
  expect upright([(0.0, 0.0), (9.0, 0.0), (0.0, 3.0), (4.0, 3.0)]) fails :edges_cross

  warped = [at(0.0, 0.0, 0.0), at(0.0, 9.0, 0.0), at(0.5, 9.0, 9.0), at(0.0, 0.0, 9.0)]
  expect Face.new(warped, at(1.0, 0.0, 0.0)) fails :not_flat
}

test "the rock's side has to be clear" {
  corners = [at(0.0, 0.0, 0.0), at(0.0, 9.0, 0.0), at(0.0, 0.0, 9.0)]
  expect Face.new(
    corners,
    each(vector.zero, at(0.0, 1.0, 0.0), at(0.5, 0.0, 1.0)),
  ) fails :bad_outward
  expect is_near(Face.new(corners, at(-3.0, 1.0, 1.0)).depth_of(at(2.0, 1.0, 1.0)), -2.0)
}
