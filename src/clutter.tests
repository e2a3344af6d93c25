// surface.tests has the clutter on a wall by itself, and the rock that mustn't be taken for it.
import ./drafts { plan_of }
import ./draws { Percent, metres, share }
import ./scenes { Degrees, Rows }
import ./survey { evenly_broken, findings_of }
import ./veins { Vein }

test "a cable that hangs in front of a broken wall is left out" {
  vein = Vein { width: 10.0, height: 4.0 }
  points = vein.points(0.5, 0.25, (_, _) => 10.6)
    + List.filled_by(20, i => vein.point(9.3, 2.05, 1.05 + F64(i) * 0.1))
  expect findings_of(plan_of([vein.side("Hanging wall", 10.0, 1)], 0.5), points)[0].measurement
    == evenly_broken(0.6, 100)
}

type CableSpacingCm = Int where 10 <= it <= 90

test "cables in front of a broken wall take nothing off it, however sparsely it was scanned" (
  spacing: CableSpacingCm,
  rows: Rows,
  cables: [(Degrees, Percent); 3],
) {
  vein = Vein { width: 10.0, length: 6.0, height: 6.0 }
  var points = Rows { ..rows, heading: 0 }.scan(vein, each(0.9, metres(spacing)), (_, _) => 10.6)
  for (heading, aside) in cables {
    for step in -30..=30 {
      (along, up) = Rows { heading, shift: (0, 0) }.spot(0.05, 0, step)
      points.push(vein.point(9.3, 2.6 + 0.8 * share(aside) + along, 3.0 + up))
    }
  }

  measured = findings_of(plan_of([vein.side("Hanging wall", 10.0, 1)], 0.5), points)[0].measurement
  expect measured?.overbreak == 0.6 and measured?.underbreak == 0
}
