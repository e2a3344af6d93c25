import ./cover { Cover }
import ./drafts { plan_of }
import ./draws { LostCm, Percent, WidthCm, metres, share }
import ./overbreak { Metres }
import ./scenes { Division, Scene }
import ./survey { findings_of, percents_reached_in, survey_of }
import ./veins { Vein, spaced }

type FineSpacingCm = Int where 5 <= it <= 50
type EndSpacingCm = Int where 10 <= it <= 100

// Points that spread over this many metres have patches whose middles are over 0.25 m apart.
const wider_than_a_strip = 0.36

// Returns how much of each of the vein's ends, and of its back, is reached by its own points.
// Points in a strip never clear a wall, so a verdict alone wouldn't show whose rock they were taken
// for.
fn percents_reached(vein: Vein, points: [Vec3]) -> List<Int> {
  percents_reached_in(survey_of(vein.plan(0.25), points), first_wall: 2)
}

// Expects that the vein's ends and its back are neither cleared nor half reached by their points.
fn expect_missed_past_the_sides(vein: Vein, points: [Vec3]) {
  expect findings_of(vein.plan(0.25), points)[2..].all(found => found.verdict() != :within_limit)
  expect percents_reached(vein, points).all(percent => percent < 50)
}

// ---- A side wall's rock doesn't clear an end that the scan missed ----

test "rock left on the footwall doesn't clear an end that the scan missed" {
  vein = Vein { width: 1.5, has_end: true }
  points = vein.points(0.5, 0.15, (_, _) => 1.8) + vein.points(0.5, 0.35, (_, _) => 0.8)
  expect findings_of(vein.plan(0.25), points)[2].verdict() == :needs_rescan
  expect percents_reached(vein, points)[0] < 50
}

test "an end is cleared when it was scanned, and only then, whatever stands beside it" (
  scene: Scene,
  near_depth: Percent,
  far_depth: Percent,
  end_depth: Percent,
) {
  // The side walls stand up to 1.4 m short, and leave at least half of the width open.
  vein = Vein { ..scene.vein(), has_end: true }
  most = min(vein.width / 4.0, 1.4)
  near = scene.scan(true, (along, up) => -most * share(near_depth) * scene.standing(along, up))
  far = scene.scan(false, (_, _) => -most * share(far_depth))
  expect findings_of(vein.plan(0.25), near + far)[2].verdict() is :not_scanned | :needs_rescan
  expect percents_reached(vein, near + far)[0] < 50

  // The end itself is anywhere from 0.1 m beyond its design to 0.1 m short.
  across = spaced(most, (vein.width - 2.0 * most) / 29.0, 30)
  end = vein.end_points(0.2 * share(end_depth) - 0.1, across, spaced(0.1, 0.2, 25))

  // In a tighter slot than README.md allows, all of the end may be level with one side or the
  // other.
  if vein.width - most * (share(near_depth) + share(far_depth)) < 0.4 { return }
  expect percents_reached(vein, near + far + end)[0] >= 50

  // Each side may take the 0.2 m beside it, and what's left has to be wider than a strip.
  taken = [near_depth, far_depth].sum(depth => max(most, most * share(depth) + 0.2))
  if vein.width - taken < wider_than_a_strip { return }
  expect findings_of(vein.plan(0.25), near + far + end)[2].verdict() == :within_limit
}

test "a footwall that stands 1.6 m short doesn't clear the ends or the back" {
  vein = Vein { width: 3.5, length: 15.0, height: 18.0, is_closed: true }
  points = vein.points(0.2, 0.1, (_, _) => 1.6) + vein.points(0.2, 0.1, (_, _) => 3.8)
  expect_missed_past_the_sides(vein, points)
}

test "side walls that both stand over 3 m short don't clear an end" {
  vein = Vein { width: 8.3, length: 9.0, height: 8.0, has_end: true }
  points = vein.points(0.5, 0.25, (_, _) => 3.15) + vein.points(0.5, 0.25, (_, _) => 5.15)
  found = findings_of(vein.plan(0.25), points)[2]
  expect found.verdict() == :needs_rescan and found.measurement?.scanned_percent == 0
}

test "an end at a slant isn't scanned by rock that stands far short beside it" {
  // The end is 35 degrees from the footwall, whose rock it takes for more than 6 m.
  walls = [
    drafts.wall("Footwall", [-1, 0, 0], [[0, 0, 0], [0, 20, 0], [0, 20, 3], [0, 0, 3]]),
    drafts.wall("End", [1, -1, 0], [[0, 0, 0], [7, 10, 0], [7, 10, 3], [0, 0, 3]]),
  ]

  var points = Vein { width: 7.0, length: 20.0 }.points(0.2, 0.1, (_, _) => 2.5)
  points.retain(point => point.y > 2.5 * 10.0 / 7.0)
  expect findings_of(plan_of(walls, 0.25), points)[1].measurement?.scanned_percent == 0
}

test "a missed end isn't cleared, however far short the side walls stand" (
  scene: Scene,
  near_room: Percent,
  far_depth: Percent,
) {
  vein = Vein { ..scene.vein(), has_end: true }
  most = vein.width - 0.01
  standing = most * (1.0 - share(near_room))
  near = scene.scan(true, (along, up) => -standing * scene.standing(along, up))
  far = scene.scan(false, (_, _) => 0.3 - (most - standing + 0.3) * share(far_depth))
  expect findings_of(vein.plan(0.25), near + far)[2].verdict() is :not_scanned | :needs_rescan
  expect percents_reached(vein, near + far)[0] < 50
}

test "rock that stands past halfway doesn't clear an end from behind the far wall's points" {
  // The footwall's rock goes to the hanging wall, where each patch has a point that's further out.
  (width, standing) = each((1.5, 0.8), (3.5, 2.2))
  hanging = width + each(0.3, -0.1)
  vein = Vein { width, length: 6.0, height: 5.0, is_closed: true }
  points = vein.points(0.2, 0.1, (_, _) => standing) + vein.points(0.2, 0.1, (_, _) => hanging)
  expect_missed_past_the_sides(vein, points)
}

test "a side wall's rock that runs on past a missed end's design doesn't clear it" {
  // The end has broken, so the footwall goes on past it, and those points look like lost rock.
  vein = Vein { width: 2.0, length: 6.0, height: 5.0, has_end: true }
  (spacing, first) = each((0.2, -0.1), (0.05, -0.2), (1.0, -0.2))
  standing = each(0.03, 0.3)
  points = vein.points(spacing, first, (_, _) => standing)
  found = findings_of(vein.plan(0.25), points)[2]
  expect found.verdict() == :needs_rescan and percents_reached(vein, points)[0] < 50
  expect found.measurement is some(measured) and measured.overbreak > 0
}

// ---- Nor does rock that slopes, or that's out of sight for a stretch ----

test "rock that thickens toward a missed end doesn't clear it" {
  vein = Vein { width: 3.5, length: 15.0, height: 6.0, has_end: true }
  spacing = each(0.1, 0.2, 0.5)
  foot = vein.points(spacing, spacing / 2.0, (along, _) => 1.6 * (1.0 - along / 15.0))
  expect_missed_past_the_sides(vein, foot)
}

test "a short run of sloping rock doesn't clear a missed end" {
  (width, spacing, first, standing, slope) =
    each((0.6, 0.13, 0.01, 0.182, 0.323), (0.61, 0.07, 0.06, 0.205, -0.3333))
  vein = Vein { width, length: 5.0, height: 1.0, has_end: true }
  foot = vein.points(spacing, first, (along, _) => standing + along * slope)
  expect_missed_past_the_sides(vein, foot)
}

test "an end beside sloping rock is cleared when it was scanned, and only then" (
  width: WidthCm,
  is_dipping: Bool,
  spacing: FineSpacingCm,
  start: Percent,
  room_left: Percent,
  gentleness: Percent,
) {
  vein = Vein { width: metres(width), length: 5.0, height: 1.0, is_dipping, has_end: true }
  standing = (vein.width / 2.0 - 0.1) * (1.0 - share(room_left))

  // README.md answers for a slope of 1 in 3, and a step of under 0.05 m between points.
  steepest = each(-1.0, 1.0) * min(1.0 / 3.0, 0.049 / metres(spacing))
  slope = steepest * (1.0 - share(gentleness))
  foot = vein.points(metres(spacing), 0.01 + metres(spacing - 2) * share(start), (along, _) => {
    standing + slope * along
  })

  expect_missed_past_the_sides(vein, foot)

  apart = (vein.width - standing) / 30.0
  end = vein.end_points(-0.1, spaced(standing + apart / 2.0, apart, 30), spaced(0.1, 0.2, 5))

  // Rock that thickens away from the end hides more of it than it touches.
  if slope > 0.0 { return }
  expect percents_reached(vein, foot + end)[0] >= 50
  if vein.width - standing - 0.2 < wider_than_a_strip { return }
  expect findings_of(vein.plan(0.25), foot + end)[2].verdict() == :within_limit
}

test "a raise or a shadow beside an end doesn't clear it, unless it was scanned" {
  vein = Vein { width: 3.0, length: 12.0, height: 3.0 }
  sides = [vein.side("Footwall", 0.0, -1), vein.side("Hanging wall", 3.0, 1)]
  walls = sides[..] + [vein.end("South end", 0.0, -1), vein.end("North end", 12.0, 1)]
  var points = vein.points(0.25, 0.125, (_, _) => 0.6) + vein.points(0.25, 0.125, (_, _) => 2.4)
  cover = each(vein.raise(1.0, 4.0), Cover {})
  if cover.is_empty() { points.retain(point => not (0.5 < point.y < 4.5)) }

  missed = findings_of(plan_of(walls, 0.5), points, cover)
  expect missed.map(wall => wall.verdict())
    == [:within_limit, :within_limit, :needs_rescan, :needs_rescan]
  expect missed[2].measurement?.scanned_percent == 0

  end = vein.end_points(0.0, spaced(0.875, 0.25, 6), spaced(0.125, 0.25, 12))
  scanned = findings_of(plan_of(walls, 0.5), points + end, cover)[2]
  expect scanned.verdict() == :within_limit and scanned.measurement?.scanned_percent == 100
}

test "an end is cleared just when it was scanned, however much of the sides is out of sight" (
  width: WidthCm,
  spacing: FineSpacingCm,
  start: Percent,
  room_left: (Percent, Percent),
  stub: Percent,
  stretch: Percent,
  division: Division,
) {
  // The sides show for a little way from the end, and then not for a stretch of up to 12 m.
  vein = Vein { width: metres(width), length: 18.0, height: 2.0 }
  (from, length) = (vein.width / 2.0 * (0.1 + share(stub)), 12.0 - 10.8 * share(stretch))
  foot = vein.width * each(0.2, 0.6) * (1.0 - share(room_left.0))
  hanging = vein.width * (1.0 - 0.2 * (1.0 - share(room_left.1)))
  first = 0.01 + metres(spacing - 2) * share(start)
  var points = vein.points(metres(spacing), first, (_, _) => foot)
    + vein.points(metres(spacing), first, (_, _) => hanging)
  cover = each(vein.raise(from + 0.6, from + length - 0.5), Cover {})
  if cover.is_empty() { points.retain(point => not (from < point.y < from + length)) }

  walls = [vein.end("End", 0.0, -1)]
    + division.of(vein, "Footwall", 0.0, -1)
    + division.of(vein, "Hanging wall", vein.width, 1)
  expect findings_of(plan_of(walls, 0.5), points, cover)[0].verdict() is :not_scanned
    | :needs_rescan

  // README.md lets each side take the 0.2 m beside it, and its rock mustn't hide half of the end.
  open = hanging - foot - 0.4
  if open < max(wider_than_a_strip, vein.width / 2.0) { return }
  end = vein.end_points(-0.05, spaced(foot + 0.2, open / 29.0, 30), spaced(0.1, 0.2, 10))
  expect findings_of(plan_of(walls, 0.5), points + end, cover)[0].verdict() == :within_limit
}

// ---- An end that was scanned keeps its scanned share ----

test "a wall that's far from any corner of this one takes nothing off its scanned share" {
  // The shelf's rock is level with the end's, but 5 m away from it.
  walls = [
    drafts.wall("End", [0, -1, 0], [[0, 0, 0], [1, 0, 0], [1, 0, 1], [0, 0, 1]]),
    drafts.wall("Shelf", [0, 0, 1], [[0, 5, 1], [1, 5, 1], [1, 6, 1], [0, 6, 1]]),
  ]

  end = [(0.55, 0.55), (0.05, 0.55), (0.55, 0.05)].map(((x, z)) => Vec3 { x, y: -0.1, z })
  found = findings_of(plan_of(walls, 0.25), end + [Vec3 { x: 0.55, y: 5.5, z: 0.55 }])
  expect found[0].measurement?.scanned_percent == 100
}

test "a scanned end is cleared although the back stands short" {
  // The back's rock lands on the side walls, at every depth up to the middle of the vein.
  vein = Vein { width: 1.0, length: 6.0, height: 3.7, is_closed: true }
  opening = Vein { ..vein, height: 2.9 }
  var points =
    opening.points(0.07, 0.03, (_, _) => -0.2) + opening.points(0.07, 0.03, (_, _) => 1.2)
  across = spaced(0.03, 0.07, 14)
  points.append(across.flat_map(x => spaced(0.03, 0.07, 85).map(y => vein.point(x, y, 2.9))))
  points.append(vein.end_points(-0.2, across, spaced(0.03, 0.07, 41)))
  found = findings_of(vein.plan(0.25), points)
  expect found[2].verdict() == :within_limit and found[3].verdict() == :needs_rescan
}

test "rock that stands further along a scanned side wall takes nothing off an end" {
  // From 8 m on, the sides close in until they've been level with every part of the end.
  vein = Vein { width: 3.0, length: 14.0, has_end: true }
  spacing = each(0.1, 0.3)
  points = vein.points(spacing, 0.05, (along, _) => max(along - 8.0, 0.0) / 4.0)
    + vein.points(spacing, 0.05, (along, _) => 3.0 - max(along - 8.0, 0.0) / 4.0)
    + vein.end_points(-0.1, spaced(0.125, 0.25, 12), spaced(0.125, 0.25, 12))
  expect findings_of(vein.plan(0.25), points)[2].measurement?.scanned_percent == 100
}

// ---- An end's overbreak, with rock standing beside it ----

test "a side wall's rock that runs on past an end's limit still flags it" {
  vein = Vein { width: 2.0, length: 6.0, height: 5.0, has_end: true }
  expect findings_of(vein.plan(0.25), vein.points(1.0, -0.4, (_, _) => 0.3))[2].is_flagged()
}

test "rock left on the side walls doesn't hide an end's overbreak" {
  // They stand 0.1 m short, and the 1.8 m of the end that's between them broke 0.5 m.
  vein = Vein { width: 2.0, length: 6.0, height: 6.0, has_end: true }
  var points = vein.points(0.6, 0.05, (_, _) => 0.1) + vein.points(0.6, 0.05, (_, _) => 1.9)
  points.append(vein.end_points(-0.5, spaced(0.7, 0.6, 2), spaced(0.3, 0.6, 10)))
  expect findings_of(vein.plan(0.35), points)[2].is_flagged()
}

test "rock left on the footwall doesn't fill a shadow on the end" {
  // Only the half of the end that's by the hanging wall was seen.
  vein = Vein { width: 6.0, length: 6.0, height: 4.0, has_end: true }
  end = vein.end_points(-0.5, spaced(3.05, 0.2, 15), spaced(0.1, 0.2, 20))
  expect findings_of(vein.plan(0.4), end)[2].is_flagged()
  expect findings_of(vein.plan(0.4), end + vein.points(0.2, 0.1, (_, _) => 0.3))[2].is_flagged()
}

test "a broken end has the overbreak of its open part, whatever stands beside it" (
  scene: Scene,
  end_spacing: EndSpacingCm,
  lost: LostCm,
  foot_depth: Percent,
  hanging_depth: Percent,
  shadow: Percent,
) {
  // The side walls stand evenly, and their scans may or may not follow them past the end's design.
  vein = Vein { ..scene.vein(), has_end: true }
  runs_on = each(false, true)
  from = vein.width * share(foot_depth) * 0.6
  to = vein.width - (vein.width - from) * share(hanging_depth) / 2.0
  var points = List<Vec3>()
  for (across, is_near) in [(from, true), (to, false)] {
    first = scene.first(is_near) - if runs_on { metres(scene.spacing) } else { 0.0 }
    points.append(vein.points(metres(scene.spacing), first, (_, _) => across))
  }

  points.retain(point => (point - vein.point(0.0, 0.0, 0.0)).y > -metres(lost))

  // Up to half of the opening is in shadow.
  spacing = metres(end_spacing)
  seen_from = from + (to - from) * share(shadow) / 2.0
  columns = ((to - seen_from) / spacing).ceil().to_int_clamped(1, 100)
  lines = List.filled_by(columns, i => seen_from + (to - seen_from) * (F64(i) + 0.5) / F64(columns))
  points.append(vein.end_points(-metres(lost), lines, spaced(0.25, spacing, 450 / end_spacing)))

  // As README.md says, points within 0.2 m of a side wall's rock may pass for that wall's.
  measured = findings_of(vein.plan(0.25), points)[2].measurement else panic("it has points")
  if percents_reached(vein, points)[0] == 0 {
    expect lines.all(across => min(across - from, to - across) <= 0.2)
    return
  }

  // A patch is the finest that's measured, so each side wall may take the one that it crosses.
  lost_width = F64(measured.overbreak) / metres(lost) * vein.width
  expect to - from - 0.2 <= lost_width and measured.deepest == Metres.units(lost * 10)
}

test "an end isn't charged for the part that a side wall's rock hides" {
  vein = Vein { width: 4.0, length: 6.0, height: 2.0, has_end: true }
  end = vein.end_points(-0.4, spaced(2.15, 0.2, 10), spaced(0.1, 0.2, 10))
  found = findings_of(vein.plan(0.25), end + vein.points(0.1, 0.05, (_, _) => 1.95))[2]
  expect found.measurement?.overbreak == 0.2
}
