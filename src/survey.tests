// Which wall each point goes to, and the helpers that run a survey for other files' tests. The
// other rules of a survey are tested in doubt.tests, corners.tests, holes.tests, clutter.tests and
// hidden.tests.
import ./drafts { Draft, WallDraft, plan_of }
import ./draws { LostCm, Percent, metres }
import ./overbreak { Metres }
import ./surface { Measurement }
import ./veins { Vein }

// Reads a plan, and gives each point to its wall.
pub fn survey_of(draft: Draft, points: [Vec3], cover: Cover = Cover {}) -> Survey {
  var survey = Survey.new(plan.parse(draft.text()).walls, cover)
  for point in points { survey.add(point) }
  survey
}

pub fn findings_of(draft: Draft, points: [Vec3], cover: Cover = Cover {}) -> List<Finding> {
  survey_of(draft, points, cover).findings()
}

pub fn overbreaks(survey: Survey) -> List<Metres?> {
  survey.findings().map(found => found.measurement?.overbreak)
}

pub fn evenly_broken(depth: Metres, scanned_percent: Int) -> Measurement {
  Measurement { overbreak: depth, underbreak: 0, deepest: depth, scanned_percent }
}

// Returns, for each wall from `first_wall` on, the percentage that's within 1 m of a point that's
// taken for its own.
pub fn percents_reached_in(survey: Survey, first_wall: Int) -> List<Int> {
  sheets = survey.sheets()
  ignored = ignored_patches(sheets)
  List.filled_by(sheets.size - first_wall, i => {
    sheet = sheets[first_wall + i]
    var is_own = sheet.depths.map(depth => depth is not none)
    for patch in ignored[first_wall + i] { is_own[patch] = false }
    for corner in corners.corner_patches(sheet, sheets) { is_own[corner.patch] = false }
    nearest = sheet.grid.nearest_marked(is_own) else return 0
    nearest.count(own => own.distance <= 1.0) * 100 / nearest.size
  })
}

// ---- The example's stope ----

// The example's walls are the footwall, the hanging wall, the two ends and the back.
const example: Str = embed "../example/plan.json"

fn example_survey() -> Survey { Survey.new(plan.parse(example).walls) }

// Scans the example's footwall (side 0) or hanging wall (side 1) as if it broke to a plane that's
// `depth` beyond the design. The points are half a metre apart, and reach `height` up the wall.
fn Survey.scan_side(edit self, side: Int, depth: F64, height: Int = 15) {
  east = Vec3 { x: 15.0, y: 0.0, z: -4.0 } / 241.0.sqrt()
  offset = east * if side == 0 { -depth } else { depth }
  for i in 0..=24 {
    for j in 0..=height * 2 {
      (y, z) = (F64(i) / 2.0, F64(j) / 2.0)
      x = F64(side * 6) + z * 4.0 / 15.0
      @add(Vec3 { x: 5000.0 + x, y: 8000.0 + y, z: 1240.0 + z } + offset)
    }
  }
}

test "each wall is measured from its own points, and judged by its own design" {
  var survey = example_survey()
  survey.scan_side(0, 0.5)
  survey.scan_side(1, 0.4)
  expect overbreaks(survey) == [0.5, 0.4, none, none, none]
  expect survey.points_left_out == 0
  expect survey.findings().map(found => found.verdict())
    == [:within_limit, :over_limit, :not_scanned, :not_scanned, :not_scanned]
}

test "a dipping wall that broke exactly to its limit isn't flagged, but a millimetre more is" {
  (depth, is_flagged) = each((0.3, false), (0.301, true))
  var survey = example_survey()
  survey.scan_side(1, depth)
  expect survey.findings()[1].is_flagged() == is_flagged
}

test "a glimpse of a wall can flag it, but can't clear it" {
  var survey = example_survey()
  survey.scan_side(0, 0.5, height: 3)
  survey.scan_side(1, 0.5, height: 3)
  expect survey.findings()[..2].map(found => found.verdict()) == [:needs_rescan, :over_limit]
}

test "a slough is counted however deep it is" {
  var survey = example_survey()
  survey.scan_side(1, 40.0)
  expect overbreaks(survey)[1] == 40
}

test "a point past the edge of its wall isn't given to the wall across the stope" {
  // It's just above the top of the footwall, and square to a part of the hanging wall.
  point = Vec3 { x: 5003.8, y: 8006.0, z: 1255.3 }
  var survey = example_survey()
  across = survey.walls[1].face
  expect across.encloses(across.spot_of(point))
  survey.add(point)
  expect survey.points_left_out == 1
  expect overbreaks(survey).all(each => each is none)
}

// ---- A step in the design ----

const panel = Vein { width: 1.0, length: 6.0, height: 2.0 }

// A hanging wall in two panels, of which the second is set `step` metres further into the rock.
// The face between them comes last.
fn stepped_walls(step: F64) -> List<WallDraft> {
  [
    panel.side("Panel", 0.0, 1),
    panel.side("Next panel", step, 1, from: 6.0),
    Vein { ..panel, width: step }.end("Step", 6.0, -1),
  ]
}

// Scans the first panel, whose depth is given for each distance from the step.
fn panel_points(depth: fn(F64) -> F64) -> List<Vec3> {
  panel.points(0.1, 0.05, (along, _) => depth(6.0 - along))
}

test "a slough beside a step in the design is counted" {
  points = panel_points(aside => if aside < 2.0 { 3.0 } else { 0.1 })
  survey = survey_of(plan_of(stepped_walls(1.0), 0.3), points)
  expect overbreaks(survey)[0] == 1.067 and survey.findings()[0].is_flagged()
}

type StepCm = Int where 1 <= it <= 250
type SloughCm = Int where 1 <= it <= 600

test "a slough that's wider than the step beside it is counted in full" (
  step: StepCm,
  slough: SloughCm,
  elsewhere: LostCm,
  extent: Percent,
) {
  // The slough covers whole columns of patches, of which the panel has 60.
  fewest = step / 10 + 2
  columns = fewest + (60 - fewest) * extent / 100
  points = panel_points(aside => {
    metres(if aside < F64(columns) / 10.0 { slough } else { elsewhere })
  })

  survey = survey_of(plan_of(stepped_walls(metres(step))[..each(2, 3)], 0.3), points)
  lost_mm = (slough * columns + elsewhere * (60 - columns)) * 10
  expect overbreaks(survey)[0] == Metres.units(lost_mm.ceil_div(60))
}

test "a broken corner at the far end of a long step isn't the panel's overbreak" {
  // It's square to the panel, and 9.3 m beyond it, as at the end of the other leg of an L.
  survey = survey_of(plan_of(stepped_walls(9.0), 0.3), [Vec3 { x: 9.3, y: 5.7, z: 1.0 }])
  expect survey.points_left_out == 1
}
