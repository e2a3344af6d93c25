// What a dry run prints, in full, for a plan with muck or drives.
import server/scenarios
import ../drafts { Draft, DriveDraft, level_muck, two_boss_plan }
import ../main { expect_dry_run }
import ../vector { Vec3 }
import ../veins { Vein, short_stope }

// Scans the part of one of the short stope's sides that's above a height, with its rock at `x`.
fn side_above(z: F64, x: F64) -> List<Vec3> {
  short_stope.points(0.5, 0.25, (_, _) => x).filter(point => point.z > z)
}

test "muck doesn't water down the overbreak of the walls above it" with scenarios {
  var scanned = side_above(1.0, 6.4) + side_above(1.0, -0.1) + [Vec3 { x: 9.0, y: 2.05, z: 1.0 }]
  for x in [0.3, 1.5, 4.5, 5.7] {
    for i in 0..8 { scanned.push(Vec3 { x, y: 0.25 + F64(i) * 0.5, z: 0.55 }) }
  }

  expected = """
    Stope 880-3: 96 points on its walls, 0 outside their outlines, 33 hidden

    Ana Reyes <ana@mine.example>
    Wall          Verdict       ELOS m  Limit m  Scanned  Hidden  Blast design
    Hanging wall  OVER LIMIT     0.400    0.300      75%     25%  Vein 64
    Footwall      within limit   0.100    0.300      75%     25%  Vein 64

    To: ana@mine.example
    Subject: Stope 880-3 overbreak: 1 of 2 walls over limit

    Ana Reyes,

    These are your walls in stope 880-3.

    Hanging wall: OVER LIMIT
      Overbreak 0.400 m (4.8 m3 over 12.0 m2)
      Limit 0.300 m, for blast design Vein 64
      Deepest 0.400 m, underbreak 0.000 m, 75% scanned
      Hidden 4.0 m2 by muck and 0.0 m2 by drives

    Footwall: within limit
      Overbreak 0.100 m (1.2 m3 over 12.0 m2)
      Limit 0.300 m, for blast design Vein 64
      Deepest 0.100 m, underbreak 0.000 m, 75% scanned
      Hidden 4.0 m2 by muck and 0.0 m2 by drives
    """

  draft = Draft { ..short_stope.plan(0.3), muck: level_muck(0.5) }
  expect_dry_run(draft, [scanned], expected)
}

test "a cross-cut isn't counted as its wall's overbreak" with scenarios {
  vein = Vein { ..short_stope, length: 6.0 }
  var scanned = vein
    .points(0.5, 0.25, (_, _) => -0.2)
    .filter(point => point.z > 2.0 or not (2.0 < point.y < 4.0))
  scanned.append([vein.point(-8.4, 3.05, 1.05), vein.point(-3.0, 9.0, 1.0)])
  for x in [-1.0, -3.0, -5.0] {
    for (y, z) in [(2.05, 0.25), (2.05, 1.25), (3.95, 0.25), (3.95, 1.25), (3.05, 1.95)] {
      scanned.push(Vec3 { x, y, z })
    }
  }

  expected = """
    Stope 880-3: 66 points on its walls, 1 outside their outlines, 30 hidden

    Ana Reyes <ana@mine.example>
    Wall      Verdict       ELOS m  Limit m  Scanned  Hidden  Blast design
    Footwall  within limit   0.200    0.300      68%     32%  Vein 64

    To: ana@mine.example
    Subject: Stope 880-3 overbreak: 0 of 1 wall over limit

    Ana Reyes,

    These are your walls in stope 880-3.

    Footwall: within limit
      Overbreak 0.200 m (3.3 m3 over 16.5 m2)
      Limit 0.300 m, for blast design Vein 64
      Deepest 0.200 m, underbreak 0.000 m, 68% scanned
      Hidden 0.0 m2 by muck and 7.5 m2 by drives
    """

  cross_cut = DriveDraft { name: "X2", from: [-8, 3, 0], to: [1, 3, 0], width: 2, height: 2 }
  draft = Draft { ..drafts.plan_of([vein.side("Footwall", 0.0, -1)], 0.3), drives: [cross_cut] }
  expect_dry_run(draft, [scanned], expected)
}

test "a wall that's exactly half hidden is cleared only if all the rest was scanned"
    with scenarios {
  scanned = side_above(2.0, 0.2) + side_above(2.0, 6.1).filter(point => point.y < 2.0)
  expected = """
    Stope 880-3: 48 points on its walls, 0 outside their outlines, 0 hidden

    Ana Reyes <ana@mine.example>
    Wall          Verdict       ELOS m  Limit m  Scanned  Hidden  Blast design
    Footwall      within limit   0.000    0.300      50%     50%  Vein 64
    Hanging wall  needs rescan   0.100    0.300      34%     50%  Vein 64

    To: ana@mine.example
    Subject: Stope 880-3 overbreak: 0 of 2 walls over limit, 1 to rescan

    Ana Reyes,

    These are your walls in stope 880-3.

    Footwall: within limit
      Overbreak 0.000 m (0.0 m3 over 8.0 m2)
      Limit 0.300 m, for blast design Vein 64
      Deepest 0.000 m, underbreak 0.200 m, 50% scanned
      Hidden 8.0 m2 by muck and 0.0 m2 by drives

    Hanging wall: needs rescan
      Overbreak 0.100 m (0.8 m3 over 8.0 m2)
      Limit 0.300 m, for blast design Vein 64
      Deepest 0.100 m, underbreak 0.000 m, 34% scanned
      Hidden 8.0 m2 by muck and 0.0 m2 by drives
    """

  draft = Draft { ..short_stope.plan(0.3), muck: level_muck(1.5) }
  expect_dry_run(draft, [scanned], expected)
}

test "muck and a climbing ramp share what's hidden of a dipping wall" with scenarios {
  wall = drafts.wall("Hanging wall", [1, 0, 0], [[0, 0, 0], [0, 6, 0], [-3, 6, 4], [-3, 0, 4]])
  ramp = DriveDraft { name: "Ramp", from: [-4, 3, 0], to: [8, 3, 1.2], width: 1, height: 1.5 }
  scanned = List.filled_by(12 * 10, i => {
    Vec3 { x: 0.05 - F64(i % 10) * 0.3, y: 0.25 + F64(i / 10) * 0.5, z: 0.35 + F64(i % 10) * 0.4 }
  })

  strays = [vector.of([1.33, 5.05, 1.56]), vector.of([4.0, 3.0, 2.2]), vector.of([7.0, 3.4, 2.9])]
  expected = """
    Stope 880-3: 80 points on its walls, 0 outside their outlines, 43 hidden

    Ana Reyes <ana@mine.example>
    Wall          Verdict       ELOS m  Limit m  Scanned  Hidden  Blast design
    Hanging wall  within limit   0.250    0.300      68%     32%  Vein 64

    To: ana@mine.example
    Subject: Stope 880-3 overbreak: 0 of 1 wall over limit

    Ana Reyes,

    These are your walls in stope 880-3.

    Hanging wall: within limit
      Overbreak 0.250 m (5.1 m3 over 20.4 m2)
      Limit 0.300 m, for blast design Vein 64
      Deepest 0.250 m, underbreak 0.000 m, 68% scanned
      Hidden 6.0 m2 by muck and 3.6 m2 by drives
    """

  draft = Draft { ..drafts.plan_of([wall], 0.3), muck: level_muck(0.3), drives: [ramp] }
  expect_dry_run(draft, [scanned + strays], expected)
}

test "every wall under a sloping pile is listed, with how much of it is hidden" with scenarios {
  floor = drafts.wall("Floor", [0, 0, -1], [[0, 0, 0], [6, 0, 0], [6, 4, 0], [0, 4, 0]])
  back = drafts.wall("Back", [0, 0, 1], [[0, 0, 4], [6, 0, 4], [6, 4, 4], [0, 4, 4]])
  walls = [
    short_stope.end("South end", 0.0, -1),
    short_stope.side("Footwall", 0.0, -1),
    short_stope.side("Hanging wall", 6.0, 1),
    short_stope.end("North end", 4.0, 1),
    floor.given_to(none),
    back.given_to("Tom Okafor"),
  ]

  draft = Draft { ..two_boss_plan(walls), muck: [[0, 0, 2.6], [6, 0, 2.6], [0, 4, 0.6]] }
  var scanned =
    (side_above(0.0, 6.5) + side_above(0.0, -0.2)).filter(point => point.z > 2.6 - point.y / 2.0)
  for x in [1.0, 3.0, 5.0] {
    for y in [0.5, 2.0, 3.5] { scanned.push(Vec3 { x, y, z: 2.6 - y / 2.0 }) }
  }

  expected = """
    Stope 880-3: 64 points on its walls, 0 outside their outlines, 25 hidden

    Ana Reyes <ana@mine.example>
    Wall          Verdict        ELOS m  Limit m  Scanned  Hidden  Blast design
    Hanging wall  OVER LIMIT      0.500    0.300      47%     53%  Vein 64
    South end     mostly hidden       -    0.300        -     78%  Vein 64
    Footwall      mostly hidden   0.200    0.300      47%     53%  Vein 64
    North end     not scanned         -    0.300        -     28%  Vein 64

    Tom Okafor <tom@mine.example>
    Wall  Verdict      ELOS m  Limit m  Scanned  Hidden  Blast design
    Back  not scanned       -    0.300        -      0%  Vein 64

    Unassigned, and mailed to nobody
    Wall   Verdict        ELOS m  Limit m  Scanned  Hidden  Blast design
    Floor  mostly hidden       -    0.300        -    100%  Vein 64

    To: ana@mine.example
    Subject: Stope 880-3 overbreak: 1 of 4 walls over limit, 1 to rescan, 2 mostly hidden

    Ana Reyes,

    These are your walls in stope 880-3.

    Hanging wall: OVER LIMIT
      Overbreak 0.500 m (3.8 m3 over 7.6 m2)
      Limit 0.300 m, for blast design Vein 64
      Deepest 0.500 m, underbreak 0.000 m, 47% scanned
      Hidden 8.4 m2 by muck and 0.0 m2 by drives

    South end: mostly hidden
      The scan has no points on this wall.
      Limit 0.300 m, for blast design Vein 64
      Hidden 18.6 m2 by muck and 0.0 m2 by drives

    Footwall: mostly hidden
      Overbreak 0.200 m (1.5 m3 over 7.6 m2)
      Limit 0.300 m, for blast design Vein 64
      Deepest 0.200 m, underbreak 0.000 m, 47% scanned
      Hidden 8.4 m2 by muck and 0.0 m2 by drives

    North end: not scanned
      The scan has no points on this wall.
      Limit 0.300 m, for blast design Vein 64
      Hidden 6.6 m2 by muck and 0.0 m2 by drives

    Overbreak is the equivalent linear overbreak and slough (ELOS): the volume
    beyond the design divided by the wall's area. Underbreak is the same for rock
    left short of the design, and is never taken off the overbreak.

    To: tom@mine.example
    Subject: Stope 880-3 overbreak: 0 of 1 wall over limit, 1 to rescan

    Tom Okafor,

    These are your walls in stope 880-3.

    Back: not scanned
      The scan has no points on this wall.
      Limit 0.300 m, for blast design Vein 64
    """

  expect_dry_run(draft, [scanned], expected)
}
