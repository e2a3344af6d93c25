// What a dry run prints, in full, for walls that are hard to tell apart or were barely scanned.
import server/scenarios
import ../drafts { Draft }
import ../main { expect_dry_run }
import ../vector { Vec3 }
import ../veins { Vein, pillar_plan }

test "rock left on the footwall doesn't hide the hanging wall's overbreak" with scenarios {
  vein = Vein { width: 1.5 }
  scans = [vein.points(0.5, 0.15, (_, _) => 1.8) + vein.points(0.5, 0.35, (_, _) => 0.8)]
  expected = """
    Stope 880-3: 96 points on its walls, 0 outside their outlines

    Ana Reyes <ana@mine.example>
    Wall          Verdict      ELOS m  Limit m  Scanned  Blast design
    Hanging wall  OVER LIMIT    0.300    0.250     100%  Vein 64
    Footwall      not scanned       -    0.250        -  Vein 64

    To: ana@mine.example
    Subject: Stope 880-3 overbreak: 1 of 2 walls over limit, 1 to rescan

    Ana Reyes,

    These are your walls in stope 880-3.

    Hanging wall: OVER LIMIT
      Overbreak 0.300 m (3.6 m3 over 12.0 m2)
      Limit 0.250 m, for blast design Vein 64
      Deepest 0.300 m, underbreak 0.000 m, 100% scanned

    Footwall: not scanned
      The scan has no points on this wall.
      Limit 0.250 m, for blast design Vein 64
    """

  expect_dry_run(vein.plan(0.25), scans, expected)
}

test "rock left on the footwall doesn't hide overbreak in a sparse scan" with scenarios {
  vein = Vein { width: 2.0, length: 10.0, height: 7.5 }
  scans = [vein.points(1.25, 0.562, (_, _) => 2.6) + vein.points(1.25, 1.188, (_, _) => 1.1)]
  expected = """
    Stope 880-3: 96 points on its walls, 0 outside their outlines

    Ana Reyes <ana@mine.example>
    Wall          Verdict      ELOS m  Limit m  Scanned  Blast design
    Hanging wall  OVER LIMIT    0.600    0.500     100%  Vein 64
    Footwall      not scanned       -    0.500        -  Vein 64

    To: ana@mine.example
    Subject: Stope 880-3 overbreak: 1 of 2 walls over limit, 1 to rescan

    Ana Reyes,

    These are your walls in stope 880-3.

    Hanging wall: OVER LIMIT
      Overbreak 0.600 m (45.0 m3 over 75.0 m2)
      Limit 0.500 m, for blast design Vein 64
      Deepest 0.600 m, underbreak 0.000 m, 100% scanned

    Footwall: not scanned
      The scan has no points on this wall.
      Limit 0.500 m, for blast design Vein 64
    """

  expect_dry_run(vein.plan(0.5), scans, expected)
}

test "rock left on the hanging wall doesn't hide the footwall's overbreak" with scenarios {
  vein = Vein { width: 1.2 }
  scans = [vein.points(0.5, 0.35, (_, _) => 0.5), vein.points(0.5, 0.15, (_, _) => -0.45)]
  expected = """
    Stope 880-3: 96 points on its walls, 0 outside their outlines

    Ana Reyes <ana@mine.example>
    Wall          Verdict      ELOS m  Limit m  Scanned  Blast design
    Footwall      OVER LIMIT    0.450    0.300     100%  Vein 64
    Hanging wall  not scanned       -    0.300        -  Vein 64

    To: ana@mine.example
    Subject: Stope 880-3 overbreak: 1 of 2 walls over limit, 1 to rescan

    Ana Reyes,

    These are your walls in stope 880-3.

    Footwall: OVER LIMIT
      Overbreak 0.450 m (5.4 m3 over 12.0 m2)
      Limit 0.300 m, for blast design Vein 64
      Deepest 0.450 m, underbreak 0.000 m, 100% scanned

    Hanging wall: not scanned
      The scan has no points on this wall.
      Limit 0.300 m, for blast design Vein 64
    """

  expect_dry_run(vein.plan(0.3), scans, expected)
}

test "rock left on the footwall doesn't hide overbreak in a dipping vein" with scenarios {
  vein = Vein { width: 1.5, is_dipping: true }
  scans = [vein.points(0.5, 0.15, (_, _) => 1.8) + vein.points(0.5, 0.35, (_, _) => 0.8)]
  expected = """
    Stope 880-3: 96 points on its walls, 0 outside their outlines

    Ana Reyes <ana@mine.example>
    Wall          Verdict       ELOS m  Limit m  Scanned  Blast design
    Footwall      not scanned        -    0.300        -  Vein 64
    Hanging wall  within limit   0.300    0.300     100%  Vein 64

    To: ana@mine.example
    Subject: Stope 880-3 overbreak: 0 of 2 walls over limit, 1 to rescan

    Ana Reyes,

    These are your walls in stope 880-3.

    Footwall: not scanned
      The scan has no points on this wall.
      Limit 0.300 m, for blast design Vein 64

    Hanging wall: within limit
      Overbreak 0.300 m (3.6 m3 over 12.0 m2)
      Limit 0.300 m, for blast design Vein 64
      Deepest 0.300 m, underbreak 0.000 m, 100% scanned
    """

  expect_dry_run(vein.plan(0.3), scans, expected)
}

test "a narrow vein's wall keeps its own standing rock" with scenarios {
  vein = Vein { width: 1.5 }
  scans = [
    vein.points(0.5, 0.25, (_, up) => if up < 1.5 { 0.9 } else { 1.9 })
      + vein.points(0.5, 0.35, (_, _) => -0.1),
  ]
  expected = """
    Stope 880-3: 96 points on its walls, 0 outside their outlines

    Ana Reyes <ana@mine.example>
    Wall          Verdict       ELOS m  Limit m  Scanned  Blast design
    Footwall      within limit   0.100    0.250     100%  Vein 64
    Hanging wall  within limit   0.200    0.250     100%  Vein 64

    To: ana@mine.example
    Subject: Stope 880-3 overbreak: 0 of 2 walls over limit

    Ana Reyes,

    These are your walls in stope 880-3.

    Footwall: within limit
      Overbreak 0.100 m (1.2 m3 over 12.0 m2)
      Limit 0.250 m, for blast design Vein 64
      Deepest 0.100 m, underbreak 0.000 m, 100% scanned

    Hanging wall: within limit
      Overbreak 0.200 m (2.4 m3 over 12.0 m2)
      Limit 0.250 m, for blast design Vein 64
      Deepest 0.400 m, underbreak 0.300 m, 100% scanned
    """

  expect_dry_run(vein.plan(0.25), scans, expected)
}

test "a narrow vein's wall keeps its own roughness" with scenarios {
  vein = Vein { width: 1.5 }
  scans = [vein.points(0.5, 0.25, (along, up) => if (along + up) % 1.0 == 0.5 { 1.4 } else { 1.6 })]
  expected = """
    Stope 880-3: 48 points on its walls, 0 outside their outlines

    Ana Reyes <ana@mine.example>
    Wall          Verdict       ELOS m  Limit m  Scanned  Blast design
    Footwall      not scanned        -    0.080        -  Vein 64
    Hanging wall  within limit   0.050    0.080     100%  Vein 64

    To: ana@mine.example
    Subject: Stope 880-3 overbreak: 0 of 2 walls over limit, 1 to rescan

    Ana Reyes,

    These are your walls in stope 880-3.

    Footwall: not scanned
      The scan has no points on this wall.
      Limit 0.080 m, for blast design Vein 64

    Hanging wall: within limit
      Overbreak 0.050 m (0.6 m3 over 12.0 m2)
      Limit 0.080 m, for blast design Vein 64
      Deepest 0.100 m, underbreak 0.050 m, 100% scanned
    """

  expect_dry_run(vein.plan(0.08), scans, expected)
}

test "both sides of a thicker pillar are measured" with scenarios {
  pillar = Vein { width: 6.0, length: 5.0 }
  scans = [pillar.points(0.5, 0.25, (_, _) => 0.5), pillar.points(0.5, 0.25, (_, _) => 5.9)]
  expected = """
    Stope 880-3: 120 points on its walls, 0 outside their outlines

    Ana Reyes <ana@mine.example>
    Wall          Verdict       ELOS m  Limit m  Scanned  Blast design
    Pillar west   OVER LIMIT     0.500    0.300     100%  Vein 64
    Footwall      not scanned        -    0.300        -  Vein 64
    Pillar east   within limit   0.100    0.300     100%  Vein 64
    Hanging wall  not scanned        -    0.300        -  Vein 64

    To: ana@mine.example
    Subject: Stope 880-3 overbreak: 1 of 4 walls over limit, 2 to rescan

    Ana Reyes,

    These are your walls in stope 880-3.

    Pillar west: OVER LIMIT
      Overbreak 0.500 m (7.5 m3 over 15.0 m2)
      Limit 0.300 m, for blast design Vein 64
      Deepest 0.500 m, underbreak 0.000 m, 100% scanned

    Footwall: not scanned
      The scan has no points on this wall.
      Limit 0.300 m, for blast design Vein 64

    Pillar east: within limit
      Overbreak 0.100 m (1.5 m3 over 15.0 m2)
      Limit 0.300 m, for blast design Vein 64
      Deepest 0.100 m, underbreak 0.000 m, 100% scanned

    Hanging wall: not scanned
      The scan has no points on this wall.
      Limit 0.300 m, for blast design Vein 64
    """

  expect_dry_run(pillar_plan(pillar), scans, expected)
}

test "stepped panels that overlap a little are measured" with scenarios {
  panel = Vein { width: 1.0 }
  walls = [panel.side("Panel 1", 0.0, 1), panel.side("Panel 2", 1.0, 1, from: 3.0)]
  scanned = Vein { ..panel, length: 7.0 }
    .points(0.5, 0.25, (along, _) => if along < 3.0 { 0.2 } else { 1.4 })
    .filter(point => not (3.0 < point.y < 4.0))
  expected = """
    Stope 880-3: 72 points on its walls, 0 outside their outlines

    Ana Reyes <ana@mine.example>
    Wall     Verdict       ELOS m  Limit m  Scanned  Blast design
    Panel 2  OVER LIMIT     0.400    0.300      93%  Vein 64
    Panel 1  within limit   0.200    0.300      93%  Vein 64

    To: ana@mine.example
    Subject: Stope 880-3 overbreak: 1 of 2 walls over limit

    Ana Reyes,

    These are your walls in stope 880-3.

    Panel 2: OVER LIMIT
      Overbreak 0.400 m (4.8 m3 over 12.0 m2)
      Limit 0.300 m, for blast design Vein 64
      Deepest 0.400 m, underbreak 0.000 m, 93% scanned

    Panel 1: within limit
      Overbreak 0.200 m (2.4 m3 over 12.0 m2)
      Limit 0.300 m, for blast design Vein 64
      Deepest 0.200 m, underbreak 0.000 m, 93% scanned
    """

  expect_dry_run(drafts.plan_of(walls, 0.3), [scanned], expected)
}

test "a slough beside a step counts for its own panel, and not for the next" with scenarios {
  panel = Vein { width: 1.0 }
  walls = [panel.side("Panel 1", 0.0, 1), panel.side("Panel 2", 1.0, 1, from: 4.0)]
  scanned = panel.points(0.5, 0.25, (along, _) => if along < 2.0 { 0.1 } else { 3.0 })
  expected = """
    Stope 880-3: 48 points on its walls, 0 outside their outlines

    Ana Reyes <ana@mine.example>
    Wall     Verdict      ELOS m  Limit m  Scanned  Blast design
    Panel 1  OVER LIMIT    1.550    0.300     100%  Vein 64
    Panel 2  not scanned       -    0.300        -  Vein 64

    To: ana@mine.example
    Subject: Stope 880-3 overbreak: 1 of 2 walls over limit, 1 to rescan

    Ana Reyes,

    These are your walls in stope 880-3.

    Panel 1: OVER LIMIT
      Overbreak 1.550 m (18.6 m3 over 12.0 m2)
      Limit 0.300 m, for blast design Vein 64
      Deepest 3.000 m, underbreak 0.000 m, 100% scanned

    Panel 2: not scanned
      The scan has no points on this wall.
      Limit 0.300 m, for blast design Vein 64
    """

  expect_dry_run(drafts.plan_of(walls, 0.3), [scanned], expected)
}

test "a short point isn't clutter if the wall only shows in its own row and column" with scenarios {
  vein = Vein { width: 6.0, length: 2.0, height: 2.0 }
  cross = [(0.35, 1.05), (1.75, 1.05), (1.05, 0.35), (1.05, 1.75)]
  scanned = [vein.point(5.2, 1.05, 1.05)] + cross.map(((along, up)) => vein.point(6.6, along, up))
  expected = """
    Stope 880-3: 5 points on its walls, 0 outside their outlines

    Ana Reyes <ana@mine.example>
    Wall          Verdict       ELOS m  Limit m  Scanned  Blast design
    Hanging wall  within limit   0.527    0.550      99%  Vein 64

    To: ana@mine.example
    Subject: Stope 880-3 overbreak: 0 of 1 wall over limit

    Ana Reyes,

    These are your walls in stope 880-3.

    Hanging wall: within limit
      Overbreak 0.527 m (2.1 m3 over 4.0 m2)
      Limit 0.550 m, for blast design Vein 64
      Deepest 0.600 m, underbreak 0.098 m, 99% scanned
    """

  expect_dry_run(drafts.plan_of([vein.side("Hanging wall", 6.0, 1)], 0.55), [scanned], expected)
}

// An end that's 2 m across and 6 m high, alone in its plan.
fn north_end_plan() -> Draft {
  drafts.plan_of([Vein { width: 2.0, height: 6.0 }.end("North end", 12.0, 1)], 0.3)
}

fn line_up_north_end(x: F64) -> List<Vec3> {
  List.filled_by(12, i => Vec3 { x, y: 12.1, z: 0.25 + F64(i) * 0.5 })
}

test "a band of points that's 0.2 m wide doesn't clear an end" with scenarios {
  expected = """
    Stope 880-3: 24 points on its walls, 0 outside their outlines

    Ana Reyes <ana@mine.example>
    Wall       Verdict       ELOS m  Limit m  Scanned  Blast design
    North end  needs rescan   0.100    0.300       0%  Vein 64

    To: ana@mine.example
    Subject: Stope 880-3 overbreak: 0 of 1 wall over limit, 1 to rescan

    Ana Reyes,

    These are your walls in stope 880-3.

    North end: needs rescan
      Overbreak 0.100 m (1.2 m3 over 12.0 m2)
      Limit 0.300 m, for blast design Vein 64
      Deepest 0.100 m, underbreak 0.000 m, 0% scanned
    """

  expect_dry_run(north_end_plan(), [line_up_north_end(0.85) + line_up_north_end(1.05)], expected)
}

test "two scans' lines that are 0.3 m apart count as a scan of an end" with scenarios {
  expected = """
    Stope 880-3: 24 points on its walls, 0 outside their outlines

    Ana Reyes <ana@mine.example>
    Wall       Verdict       ELOS m  Limit m  Scanned  Blast design
    North end  within limit   0.100    0.300     100%  Vein 64

    To: ana@mine.example
    Subject: Stope 880-3 overbreak: 0 of 1 wall over limit

    Ana Reyes,

    These are your walls in stope 880-3.

    North end: within limit
      Overbreak 0.100 m (1.2 m3 over 12.0 m2)
      Limit 0.300 m, for blast design Vein 64
      Deepest 0.100 m, underbreak 0.000 m, 100% scanned
    """

  expect_dry_run(north_end_plan(), [line_up_north_end(0.85), line_up_north_end(1.15)], expected)
}

test "one point doesn't clear a wall, and a slanting line of them still flags one" with scenarios {
  vein = Vein { width: 2.0, height: 2.0 }
  walls = [vein.end("South end", 0.0, -1), vein.end("North end", 12.0, 1)]
  line = List.filled_by(4, i => vein.point(0.25 + F64(i) * 0.5, 12.4, 0.25 + F64(i) * 0.5))
  expected = """
    Stope 880-3: 5 points on its walls, 0 outside their outlines

    Ana Reyes <ana@mine.example>
    Wall       Verdict       ELOS m  Limit m  Scanned  Blast design
    North end  OVER LIMIT     0.400    0.300       0%  Vein 64
    South end  needs rescan   0.100    0.300       0%  Vein 64

    To: ana@mine.example
    Subject: Stope 880-3 overbreak: 1 of 2 walls over limit, 1 to rescan

    Ana Reyes,

    These are your walls in stope 880-3.

    North end: OVER LIMIT
      Overbreak 0.400 m (1.6 m3 over 4.0 m2)
      Limit 0.300 m, for blast design Vein 64
      Deepest 0.400 m, underbreak 0.000 m, 0% scanned

    South end: needs rescan
      Overbreak 0.100 m (0.4 m3 over 4.0 m2)
      Limit 0.300 m, for blast design Vein 64
      Deepest 0.100 m, underbreak 0.000 m, 0% scanned
    """

  expect_dry_run(drafts.plan_of(walls, 0.3), [[vein.point(1.05, -0.1, 1.05)] + line], expected)
}
