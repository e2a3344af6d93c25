// How a wall is measured when muck or a drive hides a part of it. cover.tests has what they hide.
import ./cover { Cover, Drive, Muck }
import ./drafts { plan_of }
import ./draws { LostCm, Percent, metres, share }
import ./finding { Verdict }
import ./overbreak { Metres }
import ./scenes { Scene }
import ./surface { Hidden, Measurement }
import ./survey { findings_of, overbreaks, survey_of }
import ./vector { Vec3, at }
import ./veins { Vein }

fn muck_up_to(z: F64) -> Muck {
  Muck.new(Vec3 { x: 0.0, y: 0.0, z }, Vec3 { x: 1.0, y: 0.0, z }, Vec3 { x: 0.0, y: 1.0, z })
}

// A level drive that runs from 8 m inside an upright vein's footwall to just past its design.
fn cross_cut(y: F64, z: F64, width: F64, height: F64) -> Drive {
  Drive.new(Vec3 { x: -8.0, y, z }, Vec3 { x: 0.01, y, z }, width, height)
}

type Decimetres = Int where 1 <= it <= 20

test "a wall that broke evenly has its true overbreak, whatever muck and cross-cut it has" (
  lost: LostCm,
  pile: Decimetres,
  width: Decimetres,
  height: Decimetres,
) {
  vein = Vein { width: 6.0, length: 6.0, height: 5.0 }
  (top, side, roof) = (F64(pile) / 10.0, F64(width) / 10.0, F64(height) / 10.0)

  // The scanner sees the footwall where it's open, the top of the muck, and the cross-cut's roof.
  var points = vein.points(0.2, 0.05, (_, _) => -metres(lost)).filter(point => {
    point.z > top and not ((point.y - 3.0).abs() < side and point.z < roof)
  })

  for i in 0..30 {
    for j in 0..30 {
      points.push(Vec3 { x: F64(i) * 0.2, y: F64(j) * 0.2, z: top })
      points.push(Vec3 { x: F64(i) * -0.2, y: 3.0 + side * (F64(j) / 15.0 - 1.0), z: roof })
    }
  }

  cover = Cover { muck: muck_up_to(top), drives: [cross_cut(3.0, 0.0, 2.0 * side, roof)] }
  found = findings_of(vein.plan(0.3), points, cover)
  (by_muck, by_drives) = (60 * (pile + 5), (2 * width + 10) * max(height - pile, 0))
  expect found[0].hidden == Hidden { patches: 3000, by_muck, by_drives }
  expect found[0].measurement == Measurement {
    overbreak: Metres.units(lost * 10),
    underbreak: 0,
    deepest: Metres.units(lost * 10),
    scanned_percent: (3000 - by_muck - by_drives) / 30,
  }

  expect found[1].hidden == Hidden { patches: 3000, by_muck } and found[1].measurement is none
}

test "a wall's figures are means over the patches that show" {
  // Of the 3 m above what's hidden, 1 m broke 0.9 m and the rest stands 0.3 m short.
  vein = Vein { width: 6.0, height: 4.0 }
  points = vein.points(0.1, 0.05, (_, up) => {
    if up < 1.0 { -5.0 } else if up < 2.0 { -0.9 } else { 0.3 }
  })

  expect findings_of(vein.plan(0.3), points, Cover { muck: muck_up_to(0.5) })[0].measurement
    == Measurement { overbreak: 0.3, underbreak: 0.2, deepest: 0.9, scanned_percent: 75 }
}

test "a point that would go to a hidden patch is hidden, and no other wall gets it" {
  // It's 1 m clear of the cross-cut's end, and square to the hanging wall too.
  cover = Cover { drives: [cross_cut(2.0, 0.0, 1.0, 1.0)] }
  point = Vec3 { x: 1.5, y: 2.0, z: 1.0 }
  expect not cover.hides(point)
  survey = survey_of(Vein { width: 4.0 }.plan(0.3), [point], cover)
  expect (survey.points_used, survey.points_left_out, survey.points_hidden) == (0, 0, 1)
  expect overbreaks(survey) == [none, none]
}

test "a wall that's all hidden has no figures, even with a point on its rim" {
  // A sloping edge of the footwall crosses a patch whose middle is outside it, and isn't hidden.
  wall = drafts.wall("Footwall", [-1, 0, 0], [[0, 0, 0], [0, 4, 0], [0, 2, 1]])

  // The muck follows that edge, and hides all but the last 0.01 m below it.
  muck = Muck.new(at(0.0, 0.0, -0.51), at(1.0, 0.0, -0.51), at(0.0, 2.0, 0.49))
  survey = survey_of(plan_of([wall], 0.3), [at(-0.4, 1.04, 0.518)], Cover { muck })
  found = survey.findings()[0]
  expect survey.points_used == 1
  expect found.hidden.count() == found.hidden.patches and found.measurement is none
}

test "hidden points change nothing on any wall, wherever they come in the scan" (
  scene: Scene,
  pile: Percent,
  strays: List<(u8, u8, u8)>,
) {
  vein = Vein { ..scene.vein(), is_closed: true }
  cover = Cover {
    muck: Muck.new(
      vein.point(0.0, 0.0, 3.0 * share(pile)),
      vein.point(1.0, 0.0, 3.0 * share(pile)),
      vein.point(0.0, 6.0, 0.0),
    ),
    drives: [Drive.new(vein.point(-3.0, 4.0, 2.0), vein.point(0.1, 4.0, 2.0), 1.0, 1.0)],
  }

  scanned = scene.scan(true, (along, up) => 0.3 - 0.5 * scene.standing(along, up))
    + scene.scan(false, (_, _) => 0.2)

  // These are in and around the vein. Those that a blank survey counts as hidden are kept.
  var blank = survey_of(vein.plan(0.3), [], cover), hidden = List<Vec3>()
  for (a, b, c) in strays {
    point =
      vein.point(F64(a *% 101) / 25.0 - 2.0, F64(b *% 157) / 32.0 - 1.0, F64(c *% 59) / 50.0 - 1.0)
    blank.add(point)
    if blank.points_hidden > hidden.size { hidden.push(point) }
  }

  (without, among) = (survey_of(vein.plan(0.3), scanned, cover), hidden + scanned + hidden)
  survey = survey_of(vein.plan(0.3), among, cover)
  expect survey.findings() == without.findings()
  expect survey.points_hidden == without.points_hidden + 2 * hidden.size
  expect survey.points_used + survey.points_left_out + survey.points_hidden == among.size
}

test "a wall that's over half hidden is flagged or mostly hidden, and one that's half hidden isn't" {
  // The muck hides exactly half of each wall, and the cross-cut one more patch of the footwall.
  vein = Vein { width: 6.0, height: 4.0 }
  half = Cover { muck: muck_up_to(1.5) }
  more = Cover { ..half, drives: [cross_cut(-0.5, 0.55, 0.2, 1.0)] }
  expect findings_of(vein.plan(0.3), [], more)[0].hidden
    == Hidden { patches: 1600, by_muck: 800, by_drives: 1 }

  (points, if_half, if_more) = each(
    (vein.points(0.5, 0.25, (_, _) => -0.301), Verdict.over_limit, Verdict.over_limit),
    (vein.points(0.5, 0.25, (_, _) => -0.3), Verdict.within_limit, Verdict.mostly_hidden),
    (vein.points(0.5, 3.25, (_, _) => -0.3), Verdict.needs_rescan, Verdict.mostly_hidden),
    (List<Vec3>(), Verdict.not_scanned, Verdict.mostly_hidden),
  )

  expect findings_of(vein.plan(0.3), points, half)[0].verdict() == if_half
  expect findings_of(vein.plan(0.3), points, more)[0].verdict() == if_more
}
