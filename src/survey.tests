import ./cover { Drive, Muck }
import ./drafts { Draft, WallDraft, plan_of }
import ./draws { LostCm, Percent, SpacingCm, WidthCm, metres, share }
import ./finding { Verdict }
import ./overbreak { Metres }
import ./surface { Hidden, Measurement }
import ./vector { at }
import ./veins { Vein, spaced }

// Reads a plan, and gives each point to its wall.
pub fn survey_of(draft: Draft, points: [Vec3], cover: Cover = Cover {}) -> Survey {
  var survey = Survey.new(plan.parse(draft.text()).walls, cover)
  for point in points { survey.add(point) }
  survey
}

pub fn findings_of(draft: Draft, points: [Vec3], cover: Cover = Cover {}) -> List<Finding> {
  survey_of(draft, points, cover).findings()
}

// The example's walls are the footwall, the hanging wall, the two ends and the back.
const example: Str = embed "../example/plan.json"

fn example_survey() -> Survey { Survey.new(plan.parse(example).walls) }

// Scans the example's footwall (side 0) or hanging wall (side 1) as if it broke to a plane that's
// `depth` beyond the design. The points are half a metre apart, and reach `height` up the wall.
fn Survey.scan_side(edit self, side: Int, depth: F64, height: Int = 15) {
  east = Vec3 { x: 15.0, y: 0.0, z: -4.0 } / 241.0.sqrt()
  offset = east * if side == 0 { -depth } else { depth }
  for i in 0..=24 {
    for j in 0..=height * 2 {
      (y, z) = (F64(i) / 2.0, F64(j) / 2.0)
      x = F64(side * 6) + z * 4.0 / 15.0
      @add(Vec3 { x: 5000.0 + x, y: 8000.0 + y, z: 1240.0 + z } + offset)
    }
  }
}

fn overbreaks(survey: Survey) -> List<Metres?> {
  survey.findings().map(found => found.measurement?.overbreak)
}

test "each wall is measured from its own points, and judged by its own design" {
  var survey = example_survey()
  survey.scan_side(0, 0.5)
  survey.scan_side(1, 0.4)
  expect overbreaks(survey) == [0.5, 0.4, none, none, none]
  expect survey.points_left_out == 0
  expect survey.findings().map(found => found.verdict())
    == [:within_limit, :over_limit, :not_scanned, :not_scanned, :not_scanned]
}

test "a dipping wall that broke exactly to its limit isn't flagged, but a millimetre more is" {
  (depth, is_flagged) = each((0.3, false), (0.301, true))
  var survey = example_survey()
  survey.scan_side(1, depth)
  expect survey.findings()[1].is_flagged() == is_flagged
}

test "a glimpse of a wall can flag it, but can't clear it" {
  var survey = example_survey()
  survey.scan_side(0, 0.5, height: 3)
  survey.scan_side(1, 0.5, height: 3)
  expect survey.findings()[..2].map(found => found.verdict()) == [:needs_rescan, :over_limit]
}

test "a slough is counted however deep it is" {
  var survey = example_survey()
  survey.scan_side(1, 40.0)
  expect overbreaks(survey)[1] == 40
}

test "a point past the edge of its wall isn't given to the wall across the stope" {
  // It's just above the top of the footwall, and square to a part of the hanging wall.
  point = Vec3 { x: 5003.8, y: 8006.0, z: 1255.3 }
  var survey = example_survey()
  across = survey.walls[1].face
  expect across.encloses(across.spot_of(point))
  survey.add(point)
  expect survey.points_left_out == 1
  expect overbreaks(survey).all(each => each is none)
}

// Returns, for each of the vein's ends and its back, the percentage that's within 1 m of a point
// that's taken for its own. Points in a strip never clear a wall, so a verdict alone wouldn't show
// whose rock they were taken for.
fn percents_reached(vein: Vein, points: [Vec3]) -> List<Int> {
  sheets = survey_of(vein.plan(0.25), points).sheets()
  ignored = ignored_patches(sheets)
  List.filled_by(sheets.size - 2, past_sides => {
    sheet = sheets[2 + past_sides]
    var is_own = sheet.depths.map(depth => depth is not none)
    for patch in ignored[2 + past_sides] { is_own[patch] = false }
    for corner in corners.corner_patches(sheet, sheets) { is_own[corner.patch] = false }
    nearest = sheet.grid.nearest_marked(is_own) else return 0
    nearest.count(own => own.distance <= 1.0) * 100 / nearest.size
  })
}

// Expects that the vein's ends and its back are neither cleared nor half reached by their points.
fn expect_missed_past_the_sides(vein: Vein, points: [Vec3]) {
  expect findings_of(vein.plan(0.25), points)[2..].all(found => found.verdict() != :within_limit)
  expect percents_reached(vein, points).all(percent => percent < 50)
}

test "rock left on part of the footwall doesn't hide the hanging wall's overbreak" {
  vein = Vein { width: 1.2, length: 15.0, height: 18.0 }
  (first, staggered) = each((0.15, 0.35), (0.125, 0.375), (0.375, 0.125))
  hanging = vein.points(0.5, first, (_, up) => 1.9 - 0.6 * up / 18.0)
  foot = vein.points(0.5, staggered, (_, up) => 1.1 - 1.2 * up / 18.0)
  found = findings_of(vein.plan(0.35), hanging + foot)[1]
  expect found.is_flagged()
  expect found.measurement is some(measured) and 0.395 <= measured.overbreak <= 0.405
  expect found.measurement?.underbreak == 0
}

// Where a wall's rock stands.
type Shape = all_over | ledge | taper | knob | rough

// A vein, and a scan of it that's staggered between the walls. One wall is "near" and one "far".
data Scene {
  width: WidthCm,
  is_dipping: Bool,
  is_near_hanging: Bool,
  spacing: SpacingCm,
  near_start: Percent,
  far_start: Percent,
  shape: Shape,
  extent: Percent,
}

fn Scene.vein(self) -> Vein {
  Vein { width: metres(@width), length: 6.0, height: 5.0, is_dipping: @is_dipping }
}

// Returns how much of the wall's greatest standing depth there is at a spot, from 0 to 1.
fn Scene.standing(self, along: F64, up: F64) -> F64 {
  square = (along / metres(@spacing)).floor() + (up / metres(@spacing)).floor()
  is_standing = match @shape {
    :all_over => true
    :ledge => up < 5.0 * share(@extent)
    :taper => return 1.0 - up / 5.0
    :knob => (along - 3.0).hypot(up - 2.5) < 2.5 * share(@extent)
    :rough => square % 2.0 == 0.0
  }

  if is_standing { 1.0 } else { 0.0 }
}

// Returns how far along and up a wall its first point is.
fn Scene.first(self, is_near: Bool) -> F64 {
  0.01 + (metres(@spacing) - 0.02) * share(if is_near { @near_start } else { @far_start })
}

// Says whether a wall has points on every side of the spot, at least a patch away.
fn Scene.is_within_scan(self, is_near: Bool, along: F64, up: F64) -> Bool {
  (first, spacing) = (@first(is_near), metres(@spacing))
  [(along, 6.0), (up, 5.0)].all(((way, size)) => {
    first + 0.1 < way < first + (((size - first) / spacing).ceil() - 1.0) * spacing - 0.1
  })
}

// Scans one wall, whose depth beyond its design is given for each spot.
fn Scene.scan(self, is_near: Bool, depth: fn(F64, F64) -> F64) -> List<Vec3> {
  @vein().points(metres(@spacing), @first(is_near), (along, up) => {
    if is_near == @is_near_hanging { metres(@width) + depth(along, up) } else { -depth(along, up) }
  })
}

fn Scene.near_wall(self, points: [Vec3]) -> Finding {
  findings_of(@vein().plan(0.25), points)[if @is_near_hanging { 1 } else { 0 }]
}

test "whatever stands on the far wall, a broken wall has its true overbreak" (
  scene: Scene,
  lost: LostCm,
  room_left: Percent,
) {
  // The far wall stays short of the near one's design, and leaves a third of the width open.
  width = metres(scene.width)
  most = min(width, width * 2.0 / 3.0 + metres(lost)) - 0.01
  standing = most * (1.0 - share(room_left) * 0.6)
  near = scene.scan(true, (_, _) => metres(lost))
  far = scene.scan(false, (along, up) => {
    // Past the edge of the near wall's scan, README.md only answers for two thirds of the way.
    deepest = if scene.is_within_scan(true, along, up) {
      standing
    } else {
      width * 2.0 / 3.0 - 0.01
    }

    -min(standing * scene.standing(along, up), deepest)
  })

  measured = scene.near_wall(near + far).measurement else panic("it has points")
  expect measured.overbreak == Metres.units(lost * 10) and measured.underbreak == 0
}

test "a wall keeps its own standing rock, whether or not the far wall's scan is there" (
  scene: Scene,
  room_left: Percent,
) {
  // Where the far wall wasn't scanned, README.md only answers for a third of the way across.
  // The rule for clutter starts at 1 m.
  has_far_scan = each(true, false)
  near = scene.scan(true, (along, up) => {
    is_far_seen = has_far_scan and scene.is_within_scan(false, along, up)
    most = min(metres(scene.width) / if is_far_seen { 2.0 } else { 3.0 }, 1.0) - 0.03
    0.01 - most * (1.0 - share(room_left)) * scene.standing(along, up)
  })

  far = if has_far_scan { scene.scan(false, (_, _) => 0.1) } else { [] }

  // A wall that's alone in its plan has every point to itself.
  wall = scene.vein().plan(0.25).walls[if scene.is_near_hanging { 1 } else { 0 }]
  alone = findings_of(plan_of([wall], 0.25), near)[0]
  expect scene.near_wall(near + far).measurement == alone.measurement
}

test "a wall that the scan missed isn't cleared by the far wall's rock" (
  scene: Scene,
  room_left: Percent,
) {
  // The far wall stands up to two thirds of the way across. Bumps that big on a wall that shows all
  // around them are just what a sparse scan of both walls looks like, so they're kept smaller.
  width = metres(scene.width)
  standing = (width * 2.0 / 3.0 - 0.01) * (1.0 - share(room_left) * 0.4)
  step = if scene.shape is :knob | :rough { width / 3.0 - 0.01 } else { standing }
  far = scene.scan(false, (along, up) => step * (1.0 - scene.standing(along, up)) - standing)
  expect scene.near_wall(far).verdict() is :not_scanned | :needs_rescan
}

test "the edge of a scan doesn't let the far wall's rock in" {
  // It's so close to the near wall's design that only the rock behind it gives it away.
  vein = Vein { width: 2.0, length: 10.0, height: 7.5 }
  hanging = vein.points(1.25, 0.562, (_, _) => 2.6)
  foot = vein.points(1.25, 1.188, (_, _) => 1.8)
  measured = findings_of(vein.plan(0.5), hanging + foot)[1].measurement else panic("it has points")
  expect measured.overbreak == 0.6 and measured.underbreak == 0
}

test "a wall keeps its own ledge when it's scanned more densely than the far wall" {
  vein = Vein { width: 1.5 }
  hanging = vein.points(0.1, 0.05, (_, up) => if up < 1.5 { 0.9 } else { 1.9 })
  foot = vein.points(0.5, 0.35, (_, _) => -0.1)
  measured = findings_of(vein.plan(0.25), hanging + foot)[1].measurement else panic("it has points")
  expect measured.overbreak == 0.2 and measured.underbreak == 0.3
}

test "rock left on the footwall doesn't clear an end that the scan missed" {
  vein = Vein { width: 1.5, has_end: true }
  points = vein.points(0.5, 0.15, (_, _) => 1.8) + vein.points(0.5, 0.35, (_, _) => 0.8)
  expect findings_of(vein.plan(0.25), points)[2].verdict() == :needs_rescan
  expect percents_reached(vein, points)[0] < 50
}

// Points that spread over this many metres have patches whose middles are over 0.25 m apart.
const wider_than_a_strip = 0.36

test "an end is cleared when it was scanned, and only then, whatever stands beside it" (
  scene: Scene,
  near_depth: Percent,
  far_depth: Percent,
  end_depth: Percent,
) {
  // The side walls stand up to 1.4 m short, and leave at least half of the width open.
  vein = Vein { ..scene.vein(), has_end: true }
  most = min(vein.width / 4.0, 1.4)
  near = scene.scan(true, (along, up) => -most * share(near_depth) * scene.standing(along, up))
  far = scene.scan(false, (_, _) => -most * share(far_depth))
  expect findings_of(vein.plan(0.25), near + far)[2].verdict() is :not_scanned | :needs_rescan
  expect percents_reached(vein, near + far)[0] < 50

  // The end itself is anywhere from 0.1 m beyond its design to 0.1 m short.
  across = spaced(most, (vein.width - 2.0 * most) / 29.0, 30)
  end = vein.end_points(0.2 * share(end_depth) - 0.1, across, spaced(0.1, 0.2, 25))

  // In a tighter slot than README.md allows, all of the end may be level with one side or the
  // other.
  if vein.width - most * (share(near_depth) + share(far_depth)) < 0.4 { return }
  expect percents_reached(vein, near + far + end)[0] >= 50

  // Each side may take the 0.2 m beside it, and what's left has to be wider than a strip.
  taken = [near_depth, far_depth].sum(depth => max(most, most * share(depth) + 0.2))
  if vein.width - taken < wider_than_a_strip { return }
  expect findings_of(vein.plan(0.25), near + far + end)[2].verdict() == :within_limit
}

test "a footwall that stands 1.6 m short doesn't clear the ends or the back" {
  vein = Vein { width: 3.5, length: 15.0, height: 18.0, is_closed: true }
  points = vein.points(0.2, 0.1, (_, _) => 1.6) + vein.points(0.2, 0.1, (_, _) => 3.8)
  expect_missed_past_the_sides(vein, points)
}

test "side walls that both stand over 3 m short don't clear an end" {
  vein = Vein { width: 8.3, length: 9.0, height: 8.0, has_end: true }
  points = vein.points(0.5, 0.25, (_, _) => 3.15) + vein.points(0.5, 0.25, (_, _) => 5.15)
  found = findings_of(vein.plan(0.25), points)[2]
  expect found.verdict() == :needs_rescan and found.measurement?.scanned_percent == 0
}

test "an end at a slant isn't scanned by rock that stands far short beside it" {
  // The end is 35 degrees from the footwall, whose rock it takes for more than 6 m.
  walls = [
    drafts.wall("Footwall", [-1, 0, 0], [[0, 0, 0], [0, 20, 0], [0, 20, 3], [0, 0, 3]]),
    drafts.wall("End", [1, -1, 0], [[0, 0, 0], [7, 10, 0], [7, 10, 3], [0, 0, 3]]),
  ]

  var points = Vein { width: 7.0, length: 20.0 }.points(0.2, 0.1, (_, _) => 2.5)
  points.retain(point => point.y > 2.5 * 10.0 / 7.0)
  expect findings_of(plan_of(walls, 0.25), points)[1].measurement?.scanned_percent == 0
}

test "a missed end isn't cleared, however far short the side walls stand" (
  scene: Scene,
  near_room: Percent,
  far_depth: Percent,
) {
  vein = Vein { ..scene.vein(), has_end: true }
  most = vein.width - 0.01
  standing = most * (1.0 - share(near_room))
  near = scene.scan(true, (along, up) => -standing * scene.standing(along, up))
  far = scene.scan(false, (_, _) => 0.3 - (most - standing + 0.3) * share(far_depth))
  expect findings_of(vein.plan(0.25), near + far)[2].verdict() is :not_scanned | :needs_rescan
  expect percents_reached(vein, near + far)[0] < 50
}

test "rock that stands past halfway doesn't clear an end from behind the far wall's points" {
  // The footwall's rock goes to the hanging wall, where each patch has a point that's further out.
  (width, standing) = each((1.5, 0.8), (3.5, 2.2))
  hanging = width + each(0.3, -0.1)
  vein = Vein { width, length: 6.0, height: 5.0, is_closed: true }
  points = vein.points(0.2, 0.1, (_, _) => standing) + vein.points(0.2, 0.1, (_, _) => hanging)
  expect_missed_past_the_sides(vein, points)
}

test "a side wall's rock that runs on past a missed end's design doesn't clear it" {
  // The end has broken, so the footwall goes on past it, and those points look like lost rock.
  vein = Vein { width: 2.0, length: 6.0, height: 5.0, has_end: true }
  (spacing, first) = each((0.2, -0.1), (0.05, -0.2), (1.0, -0.2))
  standing = each(0.03, 0.3)
  points = vein.points(spacing, first, (_, _) => standing)
  found = findings_of(vein.plan(0.25), points)[2]
  expect found.verdict() == :needs_rescan and percents_reached(vein, points)[0] < 50
  expect found.measurement is some(measured) and measured.overbreak > 0
}

test "a side wall's rock that runs on past an end's limit still flags it" {
  vein = Vein { width: 2.0, length: 6.0, height: 5.0, has_end: true }
  expect findings_of(vein.plan(0.25), vein.points(1.0, -0.4, (_, _) => 0.3))[2].is_flagged()
}

test "rock that thickens toward a missed end doesn't clear it" {
  vein = Vein { width: 3.5, length: 15.0, height: 6.0, has_end: true }
  spacing = each(0.1, 0.2, 0.5)
  foot = vein.points(spacing, spacing / 2.0, (along, _) => 1.6 * (1.0 - along / 15.0))
  expect_missed_past_the_sides(vein, foot)
}

test "a short run of sloping rock doesn't clear a missed end" {
  (width, spacing, first, standing, slope) =
    each((0.6, 0.13, 0.01, 0.182, 0.323), (0.61, 0.07, 0.06, 0.205, -0.3333))
  vein = Vein { width, length: 5.0, height: 1.0, has_end: true }
  foot = vein.points(spacing, first, (along, _) => standing + along * slope)
  expect_missed_past_the_sides(vein, foot)
}

type FineSpacingCm = Int where 5 <= it <= 50

test "an end beside sloping rock is cleared when it was scanned, and only then" (
  width: WidthCm,
  is_dipping: Bool,
  spacing: FineSpacingCm,
  start: Percent,
  room_left: Percent,
  gentleness: Percent,
) {
  vein = Vein { width: metres(width), length: 5.0, height: 1.0, is_dipping, has_end: true }
  standing = (vein.width / 2.0 - 0.1) * (1.0 - share(room_left))

  // README.md answers for a slope of 1 in 3, and a step of under 0.05 m between points.
  steepest = each(-1.0, 1.0) * min(1.0 / 3.0, 0.049 / metres(spacing))
  slope = steepest * (1.0 - share(gentleness))
  foot = vein.points(metres(spacing), 0.01 + metres(spacing - 2) * share(start), (along, _) => {
    standing + slope * along
  })

  expect_missed_past_the_sides(vein, foot)

  apart = (vein.width - standing) / 30.0
  end = vein.end_points(-0.1, spaced(standing + apart / 2.0, apart, 30), spaced(0.1, 0.2, 5))

  // Rock that thickens away from the end hides more of it than it touches.
  if slope > 0.0 { return }
  expect percents_reached(vein, foot + end)[0] >= 50
  if vein.width - standing - 0.2 < wider_than_a_strip { return }
  expect findings_of(vein.plan(0.25), foot + end)[2].verdict() == :within_limit
}

type RockCm = Int where -15 <= it <= 200
type Relief = List<RockCm> where 1 <= it.size <= 35

// Scans the near wall as if it were made of squares, each `side` decimetres across with a point in
// its middle. They take the depths of `relief` in turn. Returns the points and the true overbreak.
fn Scene.scan_squares(self, side: Int, relief: Relief) -> (List<Vec3>, Metres) {
  (columns, rows) = (63 / side, 45 / side)
  var points = List<Vec3>(), lost_mm = 0
  for square in 0..columns * rows {
    depth = relief[square % relief.size]
    across = metres(if @is_near_hanging { @width + depth } else { -depth })
    (along, up) = ((square / rows * 10 + 5) * side, (square % rows * 10 + 5) * side)
    points.push(@vein().point(across, metres(along), metres(up)))
    if depth > 0 { lost_mm += depth * 10 }
  }

  (points, Metres.units(lost_mm.ceil_div(columns * rows)))
}

test "a wall that broke unevenly has its true overbreak, whatever stands across from it" (
  drawn: Scene,
  relief: Relief,
  room_left: Percent,
) {
  // README.md doesn't answer for bumps on a far wall that's scanned more densely than the near one.
  side = each(1, 3, 9)
  has_bumps = drawn.shape is :knob | :rough
  scene = if has_bumps { Scene { ..drawn, spacing: max(drawn.spacing, side * 10) } } else { drawn }
  vein = Vein { ..scene.vein(), length: 6.3, height: 4.5 }
  (near, truth) = scene.scan_squares(side, relief)
  (least, most) = (relief.sorted()[0], relief.sorted()[relief.size - 1])

  // The far wall leaves a third of the width open in front of the near wall's innermost rock.
  standing =
    (metres(scene.width) * 2.0 / 3.0 + metres(min(least, 0)) - 0.01) * (1.0 - share(room_left))
  far = scene.scan(false, (along, up) => -standing * scene.standing(along, up))
  found = findings_of(vein.plan(0.25), near + far)[if scene.is_near_hanging { 1 } else { 0 }]
  measured = found.measurement else panic("it has points")
  expect measured.deepest == Metres.units(max(most, 0) * 10)
  expect measured.overbreak >= truth

  // A wall's own standing rock may be left out if it's a bump higher than the gap, or than 1 m.
  if least > 0 or most - least < min(scene.width / 3, 100) { expect measured.overbreak == truth }
}

test "a wall that's far from any corner of this one takes nothing off its scanned share" {
  // The shelf's rock is level with the end's, but 5 m away from it.
  walls = [
    drafts.wall("End", [0, -1, 0], [[0, 0, 0], [1, 0, 0], [1, 0, 1], [0, 0, 1]]),
    drafts.wall("Shelf", [0, 0, 1], [[0, 5, 1], [1, 5, 1], [1, 6, 1], [0, 6, 1]]),
  ]

  end = [(0.55, 0.55), (0.05, 0.55), (0.55, 0.05)].map(((x, z)) => Vec3 { x, y: -0.1, z })
  found = findings_of(plan_of(walls, 0.25), end + [Vec3 { x: 0.55, y: 5.5, z: 0.55 }])
  expect found[0].measurement?.scanned_percent == 100
}

test "a scanned end is cleared although the back stands short" {
  // The back's rock lands on the side walls, at every depth up to the middle of the vein.
  vein = Vein { width: 1.0, length: 6.0, height: 3.7, is_closed: true }
  opening = Vein { ..vein, height: 2.9 }
  var points =
    opening.points(0.07, 0.03, (_, _) => -0.2) + opening.points(0.07, 0.03, (_, _) => 1.2)
  across = spaced(0.03, 0.07, 14)
  points.append(across.flat_map(x => spaced(0.03, 0.07, 85).map(y => vein.point(x, y, 2.9))))
  points.append(vein.end_points(-0.2, across, spaced(0.03, 0.07, 41)))
  found = findings_of(vein.plan(0.25), points)
  expect found[2].verdict() == :within_limit and found[3].verdict() == :needs_rescan
}

test "rock left on the side walls doesn't hide an end's overbreak" {
  // They stand 0.1 m short, and the 1.8 m of the end that's between them broke 0.5 m.
  vein = Vein { width: 2.0, length: 6.0, height: 6.0, has_end: true }
  var points = vein.points(0.6, 0.05, (_, _) => 0.1) + vein.points(0.6, 0.05, (_, _) => 1.9)
  points.append(vein.end_points(-0.5, spaced(0.7, 0.6, 2), spaced(0.3, 0.6, 10)))
  expect findings_of(vein.plan(0.35), points)[2].is_flagged()
}

test "rock left on the footwall doesn't fill a shadow on the end" {
  // Only the half of the end that's by the hanging wall was seen.
  vein = Vein { width: 6.0, length: 6.0, height: 4.0, has_end: true }
  end = vein.end_points(-0.5, spaced(3.05, 0.2, 15), spaced(0.1, 0.2, 20))
  expect findings_of(vein.plan(0.4), end)[2].is_flagged()
  expect findings_of(vein.plan(0.4), end + vein.points(0.2, 0.1, (_, _) => 0.3))[2].is_flagged()
}

type EndSpacingCm = Int where 10 <= it <= 100

test "a broken end has the overbreak of its open part, whatever stands beside it" (
  scene: Scene,
  end_spacing: EndSpacingCm,
  lost: LostCm,
  foot_depth: Percent,
  hanging_depth: Percent,
  shadow: Percent,
) {
  // The side walls stand evenly, and their scans may or may not follow them past the end's design.
  vein = Vein { ..scene.vein(), has_end: true }
  runs_on = each(false, true)
  from = vein.width * share(foot_depth) * 0.6
  to = vein.width - (vein.width - from) * share(hanging_depth) / 2.0
  var points = List<Vec3>()
  for (across, is_near) in [(from, true), (to, false)] {
    first = scene.first(is_near) - if runs_on { metres(scene.spacing) } else { 0.0 }
    points.append(vein.points(metres(scene.spacing), first, (_, _) => across))
  }

  points.retain(point => (point - vein.point(0.0, 0.0, 0.0)).y > -metres(lost))

  // Up to half of the opening is in shadow.
  spacing = metres(end_spacing)
  seen_from = from + (to - from) * share(shadow) / 2.0
  columns = ((to - seen_from) / spacing).ceil().to_int_clamped(1, 100)
  lines = List.filled_by(columns, i => seen_from + (to - seen_from) * (F64(i) + 0.5) / F64(columns))
  points.append(vein.end_points(-metres(lost), lines, spaced(0.25, spacing, 450 / end_spacing)))

  // As README.md says, points within 0.2 m of a side wall's rock may pass for that wall's.
  measured = findings_of(vein.plan(0.25), points)[2].measurement else panic("it has points")
  if percents_reached(vein, points)[0] == 0 {
    expect lines.all(across => min(across - from, to - across) <= 0.2)
    return
  }

  // A patch is the finest that's measured, so each side wall may take the one that it crosses.
  lost_width = F64(measured.overbreak) / metres(lost) * vein.width
  expect to - from - 0.2 <= lost_width and measured.deepest == Metres.units(lost * 10)
}

test "an end isn't charged for the part that a side wall's rock hides" {
  vein = Vein { width: 4.0, length: 6.0, height: 2.0, has_end: true }
  end = vein.end_points(-0.4, spaced(2.15, 0.2, 10), spaced(0.1, 0.2, 10))
  found = findings_of(vein.plan(0.25), end + vein.points(0.1, 0.05, (_, _) => 1.95))[2]
  expect found.measurement?.overbreak == 0.2
}

const panel = Vein { width: 1.0, length: 6.0, height: 2.0 }

// A hanging wall in two panels, of which the second is set `step` metres further into the rock.
// The face between them comes last.
fn stepped_walls(step: F64) -> List<WallDraft> {
  [
    panel.side("Panel", 0.0, 1),
    panel.side("Next panel", step, 1, from: 6.0),
    Vein { ..panel, width: step }.end("Step", 6.0, -1),
  ]
}

// Scans the first panel, whose depth is given for each distance from the step.
fn panel_points(depth: fn(F64) -> F64) -> List<Vec3> {
  panel.points(0.1, 0.05, (along, _) => depth(6.0 - along))
}

test "a slough beside a step in the design is counted" {
  points = panel_points(aside => if aside < 2.0 { 3.0 } else { 0.1 })
  survey = survey_of(plan_of(stepped_walls(1.0), 0.3), points)
  expect overbreaks(survey)[0] == 1.067 and survey.findings()[0].is_flagged()
}

type StepCm = Int where 1 <= it <= 250
type SloughCm = Int where 1 <= it <= 600

test "a slough that's wider than the step beside it is counted in full" (
  step: StepCm,
  slough: SloughCm,
  elsewhere: LostCm,
  extent: Percent,
) {
  // The slough covers whole columns of patches, of which the panel has 60.
  fewest = step / 10 + 2
  columns = fewest + (60 - fewest) * extent / 100
  points = panel_points(aside => {
    metres(if aside < F64(columns) / 10.0 { slough } else { elsewhere })
  })

  survey = survey_of(plan_of(stepped_walls(metres(step))[..each(2, 3)], 0.3), points)
  lost_mm = (slough * columns + elsewhere * (60 - columns)) * 10
  expect overbreaks(survey)[0] == Metres.units(lost_mm.ceil_div(60))
}

test "a broken corner at the far end of a long step isn't the panel's overbreak" {
  // It's square to the panel, and 9.3 m beyond it, as at the end of the other leg of an L.
  survey = survey_of(plan_of(stepped_walls(9.0), 0.3), [Vec3 { x: 9.3, y: 5.7, z: 1.0 }])
  expect survey.points_left_out == 1
}

fn muck_up_to(z: F64) -> Muck {
  Muck.new(Vec3 { x: 0.0, y: 0.0, z }, Vec3 { x: 1.0, y: 0.0, z }, Vec3 { x: 0.0, y: 1.0, z })
}

// A level drive that runs from 8 m inside an upright vein's footwall to just past its design.
fn cross_cut(y: F64, z: F64, width: F64, height: F64) -> Drive {
  Drive.new(Vec3 { x: -8.0, y, z }, Vec3 { x: 0.01, y, z }, width, height)
}

type Decimetres = Int where 1 <= it <= 20

test "a wall that broke evenly has its true overbreak, whatever muck and cross-cut it has" (
  lost: LostCm,
  pile: Decimetres,
  width: Decimetres,
  height: Decimetres,
) {
  vein = Vein { width: 6.0, length: 6.0, height: 5.0 }
  (top, side, roof) = (F64(pile) / 10.0, F64(width) / 10.0, F64(height) / 10.0)

  // The scanner sees the footwall where it's open, the top of the muck, and the cross-cut's roof.
  var points = vein.points(0.2, 0.05, (_, _) => -metres(lost)).filter(point => {
    point.z > top and not ((point.y - 3.0).abs() < side and point.z < roof)
  })

  for i in 0..30 {
    for j in 0..30 {
      points.push(Vec3 { x: F64(i) * 0.2, y: F64(j) * 0.2, z: top })
      points.push(Vec3 { x: F64(i) * -0.2, y: 3.0 + side * (F64(j) / 15.0 - 1.0), z: roof })
    }
  }

  cover = Cover { muck: muck_up_to(top), drives: [cross_cut(3.0, 0.0, 2.0 * side, roof)] }
  found = findings_of(vein.plan(0.3), points, cover)
  (by_muck, by_drives) = (60 * (pile + 5), (2 * width + 10) * max(height - pile, 0))
  expect found[0].hidden == Hidden { patches: 3000, by_muck, by_drives }
  expect found[0].measurement == Measurement {
    overbreak: Metres.units(lost * 10),
    underbreak: 0,
    deepest: Metres.units(lost * 10),
    scanned_percent: (3000 - by_muck - by_drives) / 30,
  }

  expect found[1].hidden == Hidden { patches: 3000, by_muck } and found[1].measurement is none
}

test "a wall's figures are means over the patches that show" {
  // Of the 3 m above what's hidden, 1 m broke 0.9 m and the rest stands 0.3 m short.
  vein = Vein { width: 6.0, height: 4.0 }
  points = vein.points(0.1, 0.05, (_, up) => {
    if up < 1.0 { -5.0 } else if up < 2.0 { -0.9 } else { 0.3 }
  })

  expect findings_of(vein.plan(0.3), points, Cover { muck: muck_up_to(0.5) })[0].measurement
    == Measurement { overbreak: 0.3, underbreak: 0.2, deepest: 0.9, scanned_percent: 75 }
}

test "a point that would go to a hidden patch is hidden, and no other wall gets it" {
  // It's 1 m clear of the cross-cut's end, and square to the hanging wall too.
  cover = Cover { drives: [cross_cut(2.0, 0.0, 1.0, 1.0)] }
  point = Vec3 { x: 1.5, y: 2.0, z: 1.0 }
  expect not cover.hides(point)
  survey = survey_of(Vein { width: 4.0 }.plan(0.3), [point], cover)
  expect (survey.points_used, survey.points_left_out, survey.points_hidden) == (0, 0, 1)
  expect overbreaks(survey) == [none, none]
}

test "a wall that's all hidden has no figures, even with a point on its rim" {
  // A sloping edge of the footwall crosses a patch whose middle is outside it, and isn't hidden.
  wall = drafts.wall("Footwall", [-1, 0, 0], [[0, 0, 0], [0, 4, 0], [0, 2, 1]])

  // The muck follows that edge, and hides all but the last 0.01 m below it.
  muck = Muck.new(at(0.0, 0.0, -0.51), at(1.0, 0.0, -0.51), at(0.0, 2.0, 0.49))
  survey = survey_of(plan_of([wall], 0.3), [at(-0.4, 1.04, 0.518)], Cover { muck })
  found = survey.findings()[0]
  expect survey.points_used == 1
  expect found.hidden.count() == found.hidden.patches and found.measurement is none
}

test "hidden points change nothing on any wall, wherever they come in the scan" (
  scene: Scene,
  pile: Percent,
  strays: List<(u8, u8, u8)>,
) {
  vein = Vein { ..scene.vein(), is_closed: true }
  cover = Cover {
    muck: Muck.new(
      vein.point(0.0, 0.0, 3.0 * share(pile)),
      vein.point(1.0, 0.0, 3.0 * share(pile)),
      vein.point(0.0, 6.0, 0.0),
    ),
    drives: [Drive.new(vein.point(-3.0, 4.0, 2.0), vein.point(0.1, 4.0, 2.0), 1.0, 1.0)],
  }

  scanned = scene.scan(true, (along, up) => 0.3 - 0.5 * scene.standing(along, up))
    + scene.scan(false, (_, _) => 0.2)

  // These are in and around the vein. Those that a blank survey counts as hidden are kept.
  var blank = survey_of(vein.plan(0.3), [], cover), hidden = List<Vec3>()
  for (a, b, c) in strays {
    point =
      vein.point(F64(a *% 101) / 25.0 - 2.0, F64(b *% 157) / 32.0 - 1.0, F64(c *% 59) / 50.0 - 1.0)
    blank.add(point)
    if blank.points_hidden > hidden.size { hidden.push(point) }
  }

  (without, among) = (survey_of(vein.plan(0.3), scanned, cover), hidden + scanned + hidden)
  survey = survey_of(vein.plan(0.3), among, cover)
  expect survey.findings() == without.findings()
  expect survey.points_hidden == without.points_hidden + 2 * hidden.size
  expect survey.points_used + survey.points_left_out + survey.points_hidden == among.size
}

test "a wall that's over half hidden is flagged or mostly hidden, and one that's half hidden isn't" {
  // The muck hides exactly half of each wall, and the cross-cut one more patch of the footwall.
  vein = Vein { width: 6.0, height: 4.0 }
  half = Cover { muck: muck_up_to(1.5) }
  more = Cover { ..half, drives: [cross_cut(-0.5, 0.55, 0.2, 1.0)] }
  expect findings_of(vein.plan(0.3), [], more)[0].hidden
    == Hidden { patches: 1600, by_muck: 800, by_drives: 1 }

  (points, if_half, if_more) = each(
    (vein.points(0.5, 0.25, (_, _) => -0.301), Verdict.over_limit, Verdict.over_limit),
    (vein.points(0.5, 0.25, (_, _) => -0.3), Verdict.within_limit, Verdict.mostly_hidden),
    (vein.points(0.5, 3.25, (_, _) => -0.3), Verdict.needs_rescan, Verdict.mostly_hidden),
    (List<Vec3>(), Verdict.not_scanned, Verdict.mostly_hidden),
  )

  expect findings_of(vein.plan(0.3), points, half)[0].verdict() == if_half
  expect findings_of(vein.plan(0.3), points, more)[0].verdict() == if_more
}

fn evenly_broken(depth: Metres, scanned_percent: Int) -> Measurement {
  Measurement { overbreak: depth, underbreak: 0, deepest: depth, scanned_percent }
}

test "rock left on the footwall doesn't clear a narrow panel of the hanging wall" {
  vein = Vein { width: 3.0, length: 12.0, height: 12.0 }
  walls = vein.panels("Panel", 3.0, 1, [5.0, 7.0]) + [vein.side("Footwall", 0.0, -1)]
  hanging = List.filled_by(11 * 11, i => vein.point(3.6, F64(i / 11) * 1.2, F64(i % 11) * 1.2))
  found = findings_of(plan_of(walls, 0.5), hanging + vein.points(1.2, 0.6, (_, _) => 2.4))
  expect found.map(wall => wall.measurement)
    == [evenly_broken(0.6, 100), evenly_broken(0.6, 0), evenly_broken(0.6, 100), none]
  expect found[..3].all(wall => wall.is_flagged())
}

test "rock left on the footwall doesn't clear a hanging wall that's scanned in diagonal rows" {
  vein = Vein { width: 3.0, length: 18.0, height: 18.0 }
  var points = List<Vec3>()
  for i in 0..=20 {
    for j in i % 2..=20 by 2 {
      (along, up) = (0.9 * F64(i), 0.9 * F64(j))
      points.push(vein.point(3.6, along, up))
      if max(i, j) < 20 { points.push(vein.point(2.4, along + 0.7, up + 0.2)) }
    }
  }

  found = findings_of(vein.plan(0.5), points)
  expect found.map(wall => wall.measurement) == [none, evenly_broken(0.6, 100)]
  expect found[1].is_flagged()
}

type Degrees = Int where 0 <= it < 90

// How a scan's square grid of points is turned and shifted on its wall.
data Rows { heading: Degrees, shift: (Percent, Percent) }

// Returns how far along and up the wall a point of the grid is.
fn Rows.spot(self, spacing: F64, i: Int, j: Int) -> (F64, F64) {
  (a, b) = ((F64(i) + share(@shift.0)) * spacing, (F64(j) + share(@shift.1)) * spacing)
  (cosine, sine) = (F64(@heading).to_radians().cos(), F64(@heading).to_radians().sin())
  (a * cosine - b * sine, a * sine + b * cosine)
}

// `across` is given the distances along and up, and says where the rock is there.
fn Rows.scan(self, vein: Vein, spacing: F64, across: fn(F64, F64) -> F64) -> List<Vec3> {
  most = (vein.length.hypot(vein.height) / spacing).to_int_clamped(0, 1000) + 2
  var points = List<Vec3>()
  for i in -most..=most {
    for j in -most..=most {
      (along, up) = @spot(spacing, i, j)
      if vein.has((along, up)) { points.push(vein.point(across(along, up), along, up)) }
    }
  }

  points
}

// Says whether the grid has points all around the spot, and around the patch that it's in.
fn Rows.are_around(self, vein: Vein, spacing: F64, along: F64, up: F64) -> Bool {
  (cosine, sine) = (F64(@heading).to_radians().cos(), F64(@heading).to_radians().sin())
  [(-0.15, -0.15), (-0.15, 0.15), (0.15, -0.15), (0.15, 0.15)].all(((aside, above)) => {
    a = (along * cosine + up * sine + aside) / spacing - share(@shift.0)
    b = (up * cosine - along * sine + above) / spacing - share(@shift.1)
    (i, j) = (a.floor().to_int_clamped(-1000, 1000), b.floor().to_int_clamped(-1000, 1000))
    [(0, 0), (0, 1), (1, 0), (1, 1)].all(step => vein.has(@spot(spacing, i + step.0, j + step.1)))
  })
}

// Where a wall is divided into panels, in tenths of its length and of its height.
type Tenth = Int where 1 <= it <= 9
data Division { cuts: List<Tenth>, lifts: List<Tenth> }

fn Division.of(self, vein: Vein, name: Str, across: F64, outward_x: Int) -> List<WallDraft> {
  cuts = Set.of(@cuts).keys().sorted().map(tenth => vein.length * F64(tenth) / 10.0)
  lifts =
    Set.of(@lifts.first_items(2)).keys().sorted().map(tenth => vein.height * F64(tenth) / 10.0)
  vein.panels(name, across, outward_x, cuts, lifts)
}

test "the far wall's rock changes no panel, however the walls are divided or the rows run" (
  scene: Scene,
  rows: (Rows, Rows),
  divisions: (Division, Division),
  lost: LostCm,
  room_left: Percent,
  far_density: Percent,
) {
  vein = scene.vein()
  walls = divisions.0.of(vein, "Hanging wall", vein.width, 1)
  near_count = walls.size
  all_walls = walls + divisions.1.of(vein, "Footwall", 0.0, -1)

  // The widest spacing that README.md allows is the hardest, so it's always tried.
  spacing = each(1.4, metres(scene.spacing))
  near = rows.0.scan(vein, spacing, (_, _) => vein.width + metres(lost))
  most = min(vein.width, vein.width * 2.0 / 3.0 + metres(lost)) - 0.01
  standing = most * (1.0 - share(room_left) * 0.3)

  // README.md doesn't answer for bumps on a far wall that's scanned more densely than the near one.
  denser = if scene.shape is :knob | :rough { 0.25 } else { 0.5 }
  far = rows.1.scan(vein, spacing * (1.25 - denser * share(far_density)), (along, up) => {
    is_around = rows.0.are_around(vein, spacing, along, up)
    deepest = if is_around { standing } else { vein.width * 2.0 / 3.0 - 0.01 }
    min(standing * scene.standing(along, up), deepest)
  })

  expect findings_of(plan_of(all_walls, 0.5), near + far)[..near_count]
    == findings_of(plan_of(all_walls, 0.5), near)[..near_count]
}

test "a staggered scan of the far wall's rock changes no panel, even past the edge of its own" (
  rows: Rows,
  division: Division,
  spacing: SpacingCm,
) {
  vein = Vein { width: 3.0, length: 7.0, height: 6.0 }
  walls = [vein.side("Footwall", 0.0, -1)] + division.of(vein, "Hanging wall", 3.0, 1)
  apart = each(1.4, metres(spacing))
  staggered = Rows { ..rows, shift: ((rows.shift.0 + 50) % 100, (rows.shift.1 + 30) % 100) }
  near = rows.scan(vein, apart, (_, _) => 3.6)
  far = staggered.scan(vein, apart, (_, _) => 2.4)
  expect findings_of(plan_of(walls, 0.5), near + far) == findings_of(plan_of(walls, 0.5), near)
}

test "a wall keeps its own standing rock, however the far wall is divided" (
  rows: (Rows, Rows),
  division: Division,
  spacing: SpacingCm,
) {
  // It stands more than the gap short, so it's only trusted where the far wall shows.
  vein = Vein { width: 3.0, length: 7.0, height: 6.0 }
  hanging = vein.side("Hanging wall", 3.0, 1)
  points = rows.0.scan(vein, 0.5, (_, up) => if up < 3.0 { 1.8 } else { 2.6 })
    + rows.1.scan(vein, min(metres(spacing), 1.0), (_, _) => -0.1)
  expect findings_of(plan_of([hanging] + division.of(vein, "Footwall", 0.0, -1), 0.5), points)[0]
    == findings_of(plan_of([hanging, vein.side("Footwall", 0.0, -1)], 0.5), points)[0]
}

test "a broken wall keeps the corners of a block of its own rock, with no far wall in sight" {
  // The block is more than the gap in front of the rock around it, and 3.5 m square.
  vein = Vein { width: 3.0, length: 7.0, height: 7.0 }
  spacing = each(0.1, 0.25, 0.5)
  points = vein.points(spacing, spacing / 2.0, (along, up) => {
    if 2.0 < along < 5.5 and 2.0 < up < 5.5 { 2.7 } else { 3.8 }
  })

  expect findings_of(vein.plan(0.5), points)[1].measurement?.overbreak == 0.6
}

test "a raise or a shadow beside an end doesn't clear it, unless it was scanned" {
  vein = Vein { width: 3.0, length: 12.0, height: 3.0 }
  sides = [vein.side("Footwall", 0.0, -1), vein.side("Hanging wall", 3.0, 1)]
  walls = sides[..] + [vein.end("South end", 0.0, -1), vein.end("North end", 12.0, 1)]
  var points = vein.points(0.25, 0.125, (_, _) => 0.6) + vein.points(0.25, 0.125, (_, _) => 2.4)
  cover = each(vein.raise(1.0, 4.0), Cover {})
  if cover.is_empty() { points.retain(point => not (0.5 < point.y < 4.5)) }

  missed = findings_of(plan_of(walls, 0.5), points, cover)
  expect missed.map(wall => wall.verdict())
    == [:within_limit, :within_limit, :needs_rescan, :needs_rescan]
  expect missed[2].measurement?.scanned_percent == 0

  end = vein.end_points(0.0, spaced(0.875, 0.25, 6), spaced(0.125, 0.25, 12))
  scanned = findings_of(plan_of(walls, 0.5), points + end, cover)[2]
  expect scanned.verdict() == :within_limit and scanned.measurement?.scanned_percent == 100
}

test "an end is cleared just when it was scanned, however much of the sides is out of sight" (
  width: WidthCm,
  spacing: FineSpacingCm,
  start: Percent,
  room_left: (Percent, Percent),
  stub: Percent,
  stretch: Percent,
  division: Division,
) {
  // The sides show for a little way from the end, and then not for a stretch of up to 12 m.
  vein = Vein { width: metres(width), length: 18.0, height: 2.0 }
  (from, length) = (vein.width / 2.0 * (0.1 + share(stub)), 12.0 - 10.8 * share(stretch))
  foot = vein.width * each(0.2, 0.6) * (1.0 - share(room_left.0))
  hanging = vein.width * (1.0 - 0.2 * (1.0 - share(room_left.1)))
  first = 0.01 + metres(spacing - 2) * share(start)
  var points = vein.points(metres(spacing), first, (_, _) => foot)
    + vein.points(metres(spacing), first, (_, _) => hanging)
  cover = each(vein.raise(from + 0.6, from + length - 0.5), Cover {})
  if cover.is_empty() { points.retain(point => not (from < point.y < from + length)) }

  walls = [vein.end("End", 0.0, -1)]
    + division.of(vein, "Footwall", 0.0, -1)
    + division.of(vein, "Hanging wall", vein.width, 1)
  expect findings_of(plan_of(walls, 0.5), points, cover)[0].verdict() is :not_scanned
    | :needs_rescan

  // README.md lets each side take the 0.2 m beside it, and its rock mustn't hide half of the end.
  open = hanging - foot - 0.4
  if open < max(wider_than_a_strip, vein.width / 2.0) { return }
  end = vein.end_points(-0.05, spaced(foot + 0.2, open / 29.0, 30), spaced(0.1, 0.2, 10))
  expect findings_of(plan_of(walls, 0.5), points + end, cover)[0].verdict() == :within_limit
}

test "rock that stands further along a scanned side wall takes nothing off an end" {
  // From 8 m on, the sides close in until they've been level with every part of the end.
  vein = Vein { width: 3.0, length: 14.0, has_end: true }
  spacing = each(0.1, 0.3)
  points = vein.points(spacing, 0.05, (along, _) => max(along - 8.0, 0.0) / 4.0)
    + vein.points(spacing, 0.05, (along, _) => 3.0 - max(along - 8.0, 0.0) / 4.0)
    + vein.end_points(-0.1, spaced(0.125, 0.25, 12), spaced(0.125, 0.25, 12))
  expect findings_of(vein.plan(0.25), points)[2].measurement?.scanned_percent == 100
}

test "a few points down drill holes don't flag a wall that stands short" {
  (length, height) = each((12.0, 15.0), (3.0, 3.0))
  vein = Vein { width: 10.0, length, height }
  points = vein.points(0.1, 0.05, (along, up) => {
    if [along, up].all(way => (way % 1.5 - 0.75).abs() < 0.01) { 11.2 } else { 9.95 }
  })

  found = findings_of(plan_of([vein.side("Hanging wall", 10.0, 1)], 0.5), points)[0]
  expect found.verdict() == :within_limit
  expect found.measurement
    == Measurement { overbreak: 0.006, underbreak: 0.05, deepest: 1.2, scanned_percent: 100 }
}

test "a cable that hangs in front of a broken wall is left out" {
  vein = Vein { width: 10.0, height: 4.0 }
  points = vein.points(0.5, 0.25, (_, _) => 10.6)
    + List.filled_by(20, i => vein.point(9.3, 2.05, 1.05 + F64(i) * 0.1))
  expect findings_of(plan_of([vein.side("Hanging wall", 10.0, 1)], 0.5), points)[0].measurement
    == evenly_broken(0.6, 100)
}

type Pitch = Int where 6 <= it <= 20
type FarWall = unplanned | missed | sparse | dense

test "a hole counts only for its own place, whatever is across from its wall" (
  width: WidthCm,
  far_wall: FarWall,
  short: Percent,
  shallower: Percent,
  pitch: Pitch,
  first: (u8, u8),
  has_slough: Bool,
  cuts: List<Tenth>,
) {
  // Each point is in the middle of a square that's `side` patches across, and some are down holes.
  vein = Vein { width: metres(width), length: 6.0, height: 4.0 }
  side = each(1, 2)
  (columns, rows) = (60 / side, 40 / side)
  rock_cm = -(width / 3 - 1) * short / 100
  hole_cm = 250 - 2 * shallower
  var points = List<Vec3>(), lost_mm = 0
  for square in 0..columns * rows {
    (i, j) = (square / rows, square % rows)
    is_hole = (i + Int(first.0)) % pitch == 0 and (j + Int(first.1)) % pitch == 0

    // No hole is right on the slough's edge, where it would be a part of it.
    is_deep = if has_slough and i <= columns / 3 { i < columns / 3 } else { is_hole }
    depth = if is_deep { hole_cm } else { rock_cm }
    (along, up) = (metres((i * 10 + 5) * side), metres((j * 10 + 5) * side))
    points.push(vein.point(metres(width + depth), along, up))
    lost_mm += max(depth, 0) * 10
  }

  if far_wall is :sparse | :dense {
    points.append(vein.points(if far_wall is :dense { 0.1 } else { 0.9 }, 0.05, (_, _) => -0.1))
  }

  // README.md asks for ten points on a panel for each hole, which the smallest ones would lack.
  parts = Division { cuts: if side == 1 { cuts } else { [] }, lifts: [] }
  panels = parts.of(vein, "Hanging wall", vein.width, 1)
  far = if far_wall is :unplanned { [] } else { vein.panels("Footwall", 0.0, -1, []) }
  volume = findings_of(plan_of(panels + far, 0.5), points)[..panels.size].sum(found => {
    (found.measurement else panic("it has points")).overbreak.units * found.hidden.patches
  })

  // Each panel's overbreak is rounded up to a millimetre.
  expect 0 <= volume - lost_mm * side * side < 60 * 40
}

type CableSpacingCm = Int where 10 <= it <= 90

test "cables in front of a broken wall take nothing off it, however sparsely it was scanned" (
  spacing: CableSpacingCm,
  rows: Rows,
  cables: [(Degrees, Percent); 3],
) {
  vein = Vein { width: 10.0, length: 6.0, height: 6.0 }
  var points = Rows { ..rows, heading: 0 }.scan(vein, each(0.9, metres(spacing)), (_, _) => 10.6)
  for (heading, aside) in cables {
    for step in -30..=30 {
      (along, up) = Rows { heading, shift: (0, 0) }.spot(0.05, 0, step)
      points.push(vein.point(9.3, 2.6 + 0.8 * share(aside) + along, 3.0 + up))
    }
  }

  measured = findings_of(plan_of([vein.side("Hanging wall", 10.0, 1)], 0.5), points)[0].measurement
  expect measured?.overbreak == 0.6 and measured?.underbreak == 0
}

test "a sparse scan of a broken wall isn't taken for holes in rock that's far short of it" (
  rows: Rows,
  top: Percent,
) {
  // The footwall is scanned densely, and up to some height stands nearly two thirds of the way.
  vein = Vein { width: 3.0, length: 6.0, height: 6.0 }
  points = rows.scan(vein, 0.9, (_, _) => 3.6)
    + vein.points(each(0.1, 0.2), 0.05, (_, up) => if up < 2.0 + 4.0 * share(top) {
      1.98
    } else {
      0.0
    })

  expect findings_of(vein.plan(0.5), points)[1].measurement?.overbreak == 0.6
}
