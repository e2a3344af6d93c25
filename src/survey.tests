import ./overbreak { Metres }
import ./veins { Vein }

// The example's walls are the footwall, the hanging wall, the two ends and the back.
const example: Str = embed "../example/plan.json"

fn example_survey() -> Survey { Survey.new(plan.parse(example).walls) }

// Scans the example's footwall (side 0) or hanging wall (side 1) as if it broke to a plane that's
// `depth` beyond the design. The points are half a metre apart, and reach `height` up the wall.
fn Survey.scan_side(edit self, side: Int, depth: F64, height: Int = 15) {
  east = Vec3 { x: 15.0, y: 0.0, z: -4.0 } / 241.0.sqrt()
  offset = east * if side == 0 { -depth } else { depth }
  for i in 0..=24 {
    for j in 0..=height * 2 {
      (y, z) = (F64(i) / 2.0, F64(j) / 2.0)
      x = F64(side * 6) + z * 4.0 / 15.0
      @add(Vec3 { x: 5000.0 + x, y: 8000.0 + y, z: 1240.0 + z } + offset)
    }
  }
}

fn overbreaks(survey: Survey) -> List<Metres?> {
  survey.findings().map(found => found.measurement?.overbreak)
}

test "each wall is measured from its own points, and judged by its own design" {
  var survey = example_survey()
  survey.scan_side(0, 0.5)
  survey.scan_side(1, 0.4)
  expect overbreaks(survey) == [0.5, 0.4, none, none, none]
  expect survey.points_left_out == 0
  expect survey.findings().map(found => found.verdict())
    == [:within_limit, :over_limit, :not_scanned, :not_scanned, :not_scanned]
}

test "a dipping wall that broke exactly to its limit isn't flagged, but a millimetre more is" {
  (depth, is_flagged) = each((0.3, false), (0.301, true))
  var survey = example_survey()
  survey.scan_side(1, depth)
  expect survey.findings()[1].is_flagged() == is_flagged
}

test "a glimpse of a wall can flag it, but can't clear it" {
  var survey = example_survey()
  survey.scan_side(0, 0.5, height: 3)
  survey.scan_side(1, 0.5, height: 3)
  expect survey.findings()[..2].map(found => found.verdict()) == [:needs_rescan, :over_limit]
}

test "a slough is counted however deep it is" {
  var survey = example_survey()
  survey.scan_side(1, 40.0)
  expect overbreaks(survey)[1] == 40
}

test "a point past the edge of its wall isn't given to the wall across the stope" {
  // It's just above the top of the footwall, and square to a part of the hanging wall.
  point = Vec3 { x: 5003.8, y: 8006.0, z: 1255.3 }
  var survey = example_survey()
  across = survey.walls[1].face
  expect across.encloses(across.spot_of(point))
  survey.add(point)
  expect survey.points_left_out == 1
  expect overbreaks(survey).all(each => each is none)
}

// Returns what's found on the footwall and the hanging wall.
fn survey_vein(vein: Vein, limit: F64, points: [Vec3]) -> List<Finding> {
  var survey = Survey.new(plan.parse(vein.plan(limit)).walls)
  for point in points { survey.add(point) }
  survey.findings()
}

test "rock left on part of the footwall doesn't hide the hanging wall's overbreak" {
  vein = Vein { width: 1.2, length: 15.0, height: 18.0 }
  (first, staggered) = each((0.15, 0.35), (0.125, 0.375), (0.375, 0.125))
  hanging = vein.points(0.5, first, (_, up) => 1.9 - 0.6 * up / 18.0)
  foot = vein.points(0.5, staggered, (_, up) => 1.1 - 1.2 * up / 18.0)
  found = survey_vein(vein, 0.35, hanging + foot)[1]
  expect found.is_flagged()
  expect found.measurement is some(measured) and 0.395 <= measured.overbreak <= 0.405
  expect found.measurement?.underbreak == 0
}
