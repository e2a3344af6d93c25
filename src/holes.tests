import ./drafts { plan_of }
import ./draws { Percent, WidthCm, metres, share }
import ./scenes { Division, Rows, Tenth }
import ./surface { Measurement }
import ./survey { findings_of }
import ./vector { Vec3 }
import ./veins { Vein }

test "a few points down drill holes don't flag a wall that stands short" {
  (length, height) = each((12.0, 15.0), (3.0, 3.0))
  vein = Vein { width: 10.0, length, height }
  points = vein.points(0.1, 0.05, (along, up) => {
    if [along, up].all(way => (way % 1.5 - 0.75).abs() < 0.01) { 11.2 } else { 9.95 }
  })

  found = findings_of(plan_of([vein.side("Hanging wall", 10.0, 1)], 0.5), points)[0]
  expect found.verdict() == :within_limit
  expect found.measurement
    == Measurement { overbreak: 0.006, underbreak: 0.05, deepest: 1.2, scanned_percent: 100 }
}

type Pitch = Int where 6 <= it <= 20
type FarWall = unplanned | missed | sparse | dense

test "a hole counts only for its own place, whatever is across from its wall" (
  width: WidthCm,
  far_wall: FarWall,
  short: Percent,
  shallower: Percent,
  pitch: Pitch,
  first: (u8, u8),
  has_slough: Bool,
  cuts: List<Tenth>,
) {
  // Each point is in the middle of a square that's `side` patches across, and some are down holes.
  vein = Vein { width: metres(width), length: 6.0, height: 4.0 }
  side = each(1, 2)
  (columns, rows) = (60 / side, 40 / side)
  rock_cm = -(width / 3 - 1) * short / 100
  hole_cm = 250 - 2 * shallower
  var points = List<Vec3>(), lost_mm = 0
  for square in 0..columns * rows {
    (i, j) = (square / rows, square % rows)
    is_hole = (i + Int(first.0)) % pitch == 0 and (j + Int(first.1)) % pitch == 0

    // No hole is right on the slough's edge, where it would be a part of it.
    is_deep = if has_slough and i <= columns / 3 { i < columns / 3 } else { is_hole }
    depth = if is_deep { hole_cm } else { rock_cm }
    (along, up) = (metres((i * 10 + 5) * side), metres((j * 10 + 5) * side))
    points.push(vein.point(metres(width + depth), along, up))
    lost_mm += max(depth, 0) * 10
  }

  if far_wall is :sparse | :dense {
    points.append(vein.points(if far_wall is :dense { 0.1 } else { 0.9 }, 0.05, (_, _) => -0.1))
  }

  // README.md asks for ten points on a panel for each hole, which the smallest ones would lack.
  parts = Division { cuts: if side == 1 { cuts } else { [] }, lifts: [] }
  panels = parts.of(vein, "Hanging wall", vein.width, 1)
  far = if far_wall is :unplanned { [] } else { vein.panels("Footwall", 0.0, -1, []) }
  volume = findings_of(plan_of(panels + far, 0.5), points)[..panels.size].sum(found => {
    (found.measurement else panic("it has points")).overbreak.units * found.hidden.patches
  })

  // Each panel's overbreak is rounded up to a millimetre.
  expect 0 <= volume - lost_mm * side * side < 60 * 40
}

test "a sparse scan of a broken wall isn't taken for holes in rock that's far short of it" (
  rows: Rows,
  top: Percent,
) {
  // The footwall is scanned densely, and up to some height stands nearly two thirds of the way.
  vein = Vein { width: 3.0, length: 6.0, height: 6.0 }
  points = rows.scan(vein, 0.9, (_, _) => 3.6)
    + vein.points(each(0.1, 0.2), 0.05, (_, up) => if up < 2.0 + 4.0 * share(top) {
      1.98
    } else {
      0.0
    })

  expect findings_of(vein.plan(0.5), points)[1].measurement?.overbreak == 0.6
}
