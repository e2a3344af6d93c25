import ./drafts { plan_of }
import ./draws { LostCm, Percent, SpacingCm, metres, share }
import ./finding { Finding }
import ./overbreak { Metres }
import ./scenes { Division, Rows, Scene }
import ./survey { evenly_broken, findings_of }
import ./veins { Vein }

fn near_wall(scene: Scene, points: [Vec3]) -> Finding {
  findings_of(scene.vein().plan(0.25), points)[if scene.is_near_hanging { 1 } else { 0 }]
}

// ---- The far wall's rock takes nothing off a wall's overbreak ----

test "rock left on part of the footwall doesn't hide the hanging wall's overbreak" {
  vein = Vein { width: 1.2, length: 15.0, height: 18.0 }
  (first, staggered) = each((0.15, 0.35), (0.125, 0.375), (0.375, 0.125))
  hanging = vein.points(0.5, first, (_, up) => 1.9 - 0.6 * up / 18.0)
  foot = vein.points(0.5, staggered, (_, up) => 1.1 - 1.2 * up / 18.0)
  found = findings_of(vein.plan(0.35), hanging + foot)[1]
  expect found.is_flagged()
  expect found.measurement is some(measured) and 0.395 <= measured.overbreak <= 0.405
  expect found.measurement?.underbreak == 0
}

test "whatever stands on the far wall, a broken wall has its true overbreak" (
  scene: Scene,
  lost: LostCm,
  room_left: Percent,
) {
  // The far wall stays short of the near one's design, and leaves a third of the width open.
  width = metres(scene.width)
  most = min(width, width * 2.0 / 3.0 + metres(lost)) - 0.01
  standing = most * (1.0 - share(room_left) * 0.6)
  near = scene.scan(true, (_, _) => metres(lost))
  far = scene.scan(false, (along, up) => {
    // Past the edge of the near wall's scan, README.md only answers for two thirds of the way.
    deepest = if scene.is_within_scan(true, along, up) {
      standing
    } else {
      width * 2.0 / 3.0 - 0.01
    }

    -min(standing * scene.standing(along, up), deepest)
  })

  measured = near_wall(scene, near + far).measurement else panic("it has points")
  expect measured.overbreak == Metres.units(lost * 10) and measured.underbreak == 0
}

test "the edge of a scan doesn't let the far wall's rock in" {
  // It's so close to the near wall's design that only the rock behind it gives it away.
  vein = Vein { width: 2.0, length: 10.0, height: 7.5 }
  hanging = vein.points(1.25, 0.562, (_, _) => 2.6)
  foot = vein.points(1.25, 1.188, (_, _) => 1.8)
  measured = findings_of(vein.plan(0.5), hanging + foot)[1].measurement else panic("it has points")
  expect measured.overbreak == 0.6 and measured.underbreak == 0
}

type RockCm = Int where -15 <= it <= 200
type Relief = List<RockCm> where 1 <= it.size <= 35

// Scans the near wall as if it were made of squares, each `side` decimetres across with a point in
// its middle. They take the depths of `relief` in turn. Returns the points and the true overbreak.
fn scan_squares(scene: Scene, side: Int, relief: Relief) -> (List<Vec3>, Metres) {
  (columns, rows) = (63 / side, 45 / side)
  var points = List<Vec3>(), lost_mm = 0
  for square in 0..columns * rows {
    depth = relief[square % relief.size]
    across = metres(if scene.is_near_hanging { scene.width + depth } else { -depth })
    (along, up) = ((square / rows * 10 + 5) * side, (square % rows * 10 + 5) * side)
    points.push(scene.vein().point(across, metres(along), metres(up)))
    if depth > 0 { lost_mm += depth * 10 }
  }

  (points, Metres.units(lost_mm.ceil_div(columns * rows)))
}

test "a wall that broke unevenly has its true overbreak, whatever stands across from it" (
  drawn: Scene,
  relief: Relief,
  room_left: Percent,
) {
  // README.md doesn't answer for bumps on a far wall that's scanned more densely than the near one.
  side = each(1, 3, 9)
  has_bumps = drawn.shape is :knob | :rough
  scene = if has_bumps { Scene { ..drawn, spacing: max(drawn.spacing, side * 10) } } else { drawn }
  vein = Vein { ..scene.vein(), length: 6.3, height: 4.5 }
  (near, truth) = scan_squares(scene, side, relief)
  (least, most) = (relief.sorted()[0], relief.sorted()[relief.size - 1])

  // The far wall leaves a third of the width open in front of the near wall's innermost rock.
  standing =
    (metres(scene.width) * 2.0 / 3.0 + metres(min(least, 0)) - 0.01) * (1.0 - share(room_left))
  far = scene.scan(false, (along, up) => -standing * scene.standing(along, up))
  found = findings_of(vein.plan(0.25), near + far)[if scene.is_near_hanging { 1 } else { 0 }]
  measured = found.measurement else panic("it has points")
  expect measured.deepest == Metres.units(max(most, 0) * 10)
  expect measured.overbreak >= truth

  // A wall's own standing rock may be left out if it's a bump higher than the gap, or than 1 m.
  if least > 0 or most - least < min(scene.width / 3, 100) { expect measured.overbreak == truth }
}

test "a wall that the scan missed isn't cleared by the far wall's rock" (
  scene: Scene,
  room_left: Percent,
) {
  // The far wall stands up to two thirds of the way across. Bumps that big on a wall that shows all
  // around them are just what a sparse scan of both walls looks like, so they're kept smaller.
  width = metres(scene.width)
  standing = (width * 2.0 / 3.0 - 0.01) * (1.0 - share(room_left) * 0.4)
  step = if scene.shape is :knob | :rough { width / 3.0 - 0.01 } else { standing }
  far = scene.scan(false, (along, up) => step * (1.0 - scene.standing(along, up)) - standing)
  expect near_wall(scene, far).verdict() is :not_scanned | :needs_rescan
}

// ---- That holds however the walls are divided, or the scan's rows run ----

test "rock left on the footwall doesn't clear a narrow panel of the hanging wall" {
  vein = Vein { width: 3.0, length: 12.0, height: 12.0 }
  walls = vein.panels("Panel", 3.0, 1, [5.0, 7.0]) + [vein.side("Footwall", 0.0, -1)]
  hanging = List.filled_by(11 * 11, i => vein.point(3.6, F64(i / 11) * 1.2, F64(i % 11) * 1.2))
  found = findings_of(plan_of(walls, 0.5), hanging + vein.points(1.2, 0.6, (_, _) => 2.4))
  expect found.map(wall => wall.measurement)
    == [evenly_broken(0.6, 100), evenly_broken(0.6, 0), evenly_broken(0.6, 100), none]
  expect found[..3].all(wall => wall.is_flagged())
}

test "rock left on the footwall doesn't clear a hanging wall that's scanned in diagonal rows" {
  vein = Vein { width: 3.0, length: 18.0, height: 18.0 }
  var points = List<Vec3>()
  for i in 0..=20 {
    for j in i % 2..=20 by 2 {
      (along, up) = (0.9 * F64(i), 0.9 * F64(j))
      points.push(vein.point(3.6, along, up))
      if max(i, j) < 20 { points.push(vein.point(2.4, along + 0.7, up + 0.2)) }
    }
  }

  found = findings_of(vein.plan(0.5), points)
  expect found.map(wall => wall.measurement) == [none, evenly_broken(0.6, 100)]
  expect found[1].is_flagged()
}

test "the far wall's rock changes no panel, however the walls are divided or the rows run" (
  scene: Scene,
  rows: (Rows, Rows),
  divisions: (Division, Division),
  lost: LostCm,
  room_left: Percent,
  far_density: Percent,
) {
  vein = scene.vein()
  walls = divisions.0.of(vein, "Hanging wall", vein.width, 1)
  near_count = walls.size
  all_walls = walls + divisions.1.of(vein, "Footwall", 0.0, -1)

  // The widest spacing that README.md allows is the hardest, so it's always tried.
  spacing = each(1.4, metres(scene.spacing))
  near = rows.0.scan(vein, spacing, (_, _) => vein.width + metres(lost))
  most = min(vein.width, vein.width * 2.0 / 3.0 + metres(lost)) - 0.01
  standing = most * (1.0 - share(room_left) * 0.3)

  // README.md doesn't answer for bumps on a far wall that's scanned more densely than the near one.
  denser = if scene.shape is :knob | :rough { 0.25 } else { 0.5 }
  far = rows.1.scan(vein, spacing * (1.25 - denser * share(far_density)), (along, up) => {
    is_around = rows.0.are_around(vein, spacing, along, up)
    deepest = if is_around { standing } else { vein.width * 2.0 / 3.0 - 0.01 }
    min(standing * scene.standing(along, up), deepest)
  })

  expect findings_of(plan_of(all_walls, 0.5), near + far)[..near_count]
    == findings_of(plan_of(all_walls, 0.5), near)[..near_count]
}

test "a staggered scan of the far wall's rock changes no panel, even past the edge of its own" (
  rows: Rows,
  division: Division,
  spacing: SpacingCm,
) {
  vein = Vein { width: 3.0, length: 7.0, height: 6.0 }
  walls = [vein.side("Footwall", 0.0, -1)] + division.of(vein, "Hanging wall", 3.0, 1)
  apart = each(1.4, metres(spacing))
  staggered = Rows { ..rows, shift: ((rows.shift.0 + 50) % 100, (rows.shift.1 + 30) % 100) }
  near = rows.scan(vein, apart, (_, _) => 3.6)
  far = staggered.scan(vein, apart, (_, _) => 2.4)
  expect findings_of(plan_of(walls, 0.5), near + far) == findings_of(plan_of(walls, 0.5), near)
}

// ---- A wall keeps its own standing rock ----

test "a wall keeps its own standing rock, whether or not the far wall's scan is there" (
  scene: Scene,
  room_left: Percent,
) {
  // Where the far wall wasn't scanned, README.md only answers for a third of the way across.
  // The rule for clutter starts at 1 m.
  has_far_scan = each(true, false)
  near = scene.scan(true, (along, up) => {
    is_far_seen = has_far_scan and scene.is_within_scan(false, along, up)
    most = min(metres(scene.width) / if is_far_seen { 2.0 } else { 3.0 }, 1.0) - 0.03
    0.01 - most * (1.0 - share(room_left)) * scene.standing(along, up)
  })

  far = if has_far_scan { scene.scan(false, (_, _) => 0.1) } else { [] }

  // A wall that's alone in its plan has every point to itself.
  wall = scene.vein().plan(0.25).walls[if scene.is_near_hanging { 1 } else { 0 }]
  alone = findings_of(plan_of([wall], 0.25), near)[0]
  expect near_wall(scene, near + far).measurement == alone.measurement
}

test "a wall keeps its own ledge when it's scanned more densely than the far wall" {
  vein = Vein { width: 1.5 }
  hanging = vein.points(0.1, 0.05, (_, up) => if up < 1.5 { 0.9 } else { 1.9 })
  foot = vein.points(0.5, 0.35, (_, _) => -0.1)
  measured = findings_of(vein.plan(0.25), hanging + foot)[1].measurement else panic("it has points")
  expect measured.overbreak == 0.2 and measured.underbreak == 0.3
}

test "a wall keeps its own standing rock, however the far wall is divided" (
  rows: (Rows, Rows),
  division: Division,
  spacing: SpacingCm,
) {
  // It stands more than the gap short, so it's only trusted where the far wall shows.
  vein = Vein { width: 3.0, length: 7.0, height: 6.0 }
  hanging = vein.side("Hanging wall", 3.0, 1)
  points = rows.0.scan(vein, 0.5, (_, up) => if up < 3.0 { 1.8 } else { 2.6 })
    + rows.1.scan(vein, min(metres(spacing), 1.0), (_, _) => -0.1)
  expect findings_of(plan_of([hanging] + division.of(vein, "Footwall", 0.0, -1), 0.5), points)[0]
    == findings_of(plan_of([hanging, vein.side("Footwall", 0.0, -1)], 0.5), points)[0]
}

test "a broken wall keeps the corners of a block of its own rock, with no far wall in sight" {
  // The block is more than the gap in front of the rock around it, and 3.5 m square.
  vein = Vein { width: 3.0, length: 7.0, height: 7.0 }
  spacing = each(0.1, 0.25, 0.5)
  points = vein.points(spacing, spacing / 2.0, (along, up) => {
    if 2.0 < along < 5.5 and 2.0 < up < 5.5 { 2.7 } else { 3.8 }
  })

  expect findings_of(vein.plan(0.5), points)[1].measurement?.overbreak == 0.6
}
