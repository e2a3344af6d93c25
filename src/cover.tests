import ./draws { Percent }
import ./vector { at }

// A corner of a real mine's grid, where lengths don't subtract exactly.
const far = Vec3 { x: 512_345.678, y: 7_654_321.123, z: 1240.7 }

// How far past its edge a place is, and whether it's still hidden.
fn each_past_edge() -> (F64, Bool) {
  each((-0.001, true), (0.0, true), (0.0004, true), (0.0006, false), (0.001, false))
}

type Metre = Int where -50 <= it <= 50
type SlopePercent = Int where -120 <= it <= 120
type Degrees = Int where 0 <= it < 360
type SizeCm = Int where 10 <= it <= 3000

test "muck hides all that's below it, and 0.5 m straight above it, however it slopes" (
  east: SlopePercent,
  north: SlopePercent,
  spot: (Metre, Metre),
  is_clockwise: Bool,
) {
  var tops = [(0, 0), (7, 1), (-2, 9), spot].map(((x, y)) => {
    far + at(F64(x), F64(y), F64(x * east + y * north) / 100.0)
  })

  if is_clockwise { tops.swap(1, 2) }
  pile = Muck.new(tops[0], tops[1], tops[2])
  (past, is_hidden) = each_past_edge()
  expect pile.hides(tops[3] + at(0.0, 0.0, 0.5 + past)) == is_hidden
  expect pile.hides(tops[3] - at(0.0, 0.0, 1000.0))
}

test "muck that's steeper than 60 degrees is refused" {
  (a, b) = (at(0.0, 0.0, 0.0), at(6.0, 0.0, 0.0))
  expect Muck.new(a, b, at(0.0, 1.0, each(1.732, 3.0.sqrt(), -(3.0.sqrt())))).hides(a)
  expect Muck.new(a, b, at(0.0, 1.0, each(1.7321, -2.0))) fails Problem.too_steep
  expect Muck.new(a, b, at(0.0, 0.0, 1.0)) fails Problem.too_steep
}

test "three points in one line, or in one place, aren't muck" (
  step: (Metre, Metre, Metre),
  times: (Metre, Metre),
) {
  start = each(vector.zero, far, far * 13.0)
  way = at(F64(step.0), F64(step.1), F64(step.2)) * 0.37
  expect Muck.new(
    start,
    start + way * F64(times.0),
    start + way * F64(times.1),
  ) fails Problem.no_plane
}

test "a drive hides 0.5 m past each of its six faces, whichever way it runs and climbs" (
  bearing: Degrees,
  climb: SlopePercent,
  size: (SizeCm, SizeCm, SizeCm),
  inside: [Percent; 3],
) {
  (run, width, height) = (F64(size.0) / 100.0, F64(size.1) / 100.0, F64(size.2) / 100.0)
  (east, north) = (F64(bearing).to_radians().sin(), F64(bearing).to_radians().cos())
  (forward, right) = (at(east, north, F64(climb) / 100.0), at(north, -east, 0.0))
  drive = Drive.new(far, far + forward * run, width, height)

  // A place anywhere in what's hidden is moved to one face of that, along, across or up the drive.
  spans = [(-0.5, run + 0.5), (-width / 2.0 - 0.5, width / 2.0 + 0.5), (-0.5, height + 0.5)]
  var parts = List.filled_by(3, i => {
    spans[i].0 + (spans[i].1 - spans[i].0) * F64(inside[i]) / 100.0
  })

  axis = each(0..3)
  (past, is_hidden) = each_past_edge()
  parts[axis] = each(spans[axis].0 - past, spans[axis].1 + past)
  place = far + forward * parts[0] + right * parts[1] + at(0.0, 0.0, parts[2])
  expect drive.hides(place) == is_hidden
}

test "a drive needs a width, a height, and ends that are 0.1 m apart from above" {
  (to, nothing) = (far + at(5.0, 0.0, 0.0), each(0.0, -1.0))
  expect Drive.new(far, to, nothing, 2.0) fails Problem.no_size
  expect Drive.new(far, to, 2.0, nothing) fails Problem.no_size
  expect Drive.new(far, far + at(each(0.0, 0.0999), 0.0, 4.0), 2.0, 2.0) fails Problem.too_short
  way = each(at(0.1, 0.0, 4.0), at(0.0, 0.1, 0.0), at(-0.06, 0.08, 0.0))
  expect Drive.new(far, far + way, 0.001, 0.001).hides(far)
}

test "a place that both hide is the muck's, and any drive can hide one" {
  both = Cover {
    muck: Muck.new(at(0.0, 0.0, 0.0), at(1.0, 0.0, 0.0), at(0.0, 1.0, 0.0)),
    drives: [0.0, 10.0].map(y => Drive.new(at(0.0, y, 0.0), at(5.0, y, 0.0), 2.0, 2.0)),
  }

  places = [at(1.0, 0.0, 0.5), at(1.0, 0.0, 1.0), at(1.0, 10.0, 1.0), at(1.0, 5.0, 1.0)]
  expect places.map(place => both.hider_of(place)) == [:muck, :drive, :drive, none]
}
