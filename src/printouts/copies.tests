// What a dry run prints, in full, for a plan with `copy_to`.
import server/scenarios { CommandResult }
import ../drafts { Draft, ground_and_captain, level_muck, two_boss_plan }
import ../main { dry_run, expect_dry_run, explanation }
import ../vector { Vec3 }
import ../veins { Vein, short_stope }

const anas_footwall = short_stope.side("Footwall", 0.0, -1)
const toms_hanging_wall = short_stope.side("Hanging wall", 6.0, 1).given_to("Tom Okafor")
const one_side_each = two_boss_plan([anas_footwall, toms_hanging_wall])

const metre_marks: List<F64> = [0.55, 1.55, 2.45, 3.45]

// Points about 1 m apart on the short stope's footwall and hanging wall, at these values of x.
fn both_sides(foot: F64, hanging: F64, heights: [F64] = metre_marks) -> List<Vec3> {
  [foot, hanging].flat_map(x => metre_marks.flat_map(y => heights.map(z => Vec3 { x, y, z })))
}

test "a dry run shows who is copied, and an empty list is the same as none" with scenarios {
  expected = """
    Stope 880-3: 32 points on its walls, 0 outside their outlines

    Ana Reyes <ana@mine.example>
    Wall      Verdict       ELOS m  Limit m  Scanned  Blast design
    Footwall  within limit   0.200    0.300     100%  Vein 64

    Tom Okafor <tom@mine.example>
    Wall          Verdict     ELOS m  Limit m  Scanned  Blast design
    Hanging wall  OVER LIMIT   0.500    0.300     100%  Vein 64

    To: ana@mine.example
    Subject: Stope 880-3 overbreak: 0 of 1 wall over limit

    Ana Reyes,

    These are your walls in stope 880-3.

    Footwall: within limit
      Overbreak 0.200 m (3.2 m3 over 16.0 m2)
      Limit 0.300 m, for blast design Vein 64
      Deepest 0.200 m, underbreak 0.000 m, 100% scanned

    {explanation}
    To: tom@mine.example
    Cc: ground@mine.example
    Subject: Stope 880-3 overbreak: 1 of 1 wall over limit

    Tom Okafor,

    These are your walls in stope 880-3.

    Hanging wall: OVER LIMIT
      Overbreak 0.500 m (8.0 m3 over 16.0 m2)
      Limit 0.300 m, for blast design Vein 64
      Deepest 0.500 m, underbreak 0.000 m, 100% scanned
    """

  scans = [both_sides(-0.2, 6.5)]
  expect_dry_run(Draft { ..one_side_each, copy_to: ["ground@mine.example"] }, scans, expected)
  uncopied = expected.replace("Cc: ground@mine.example\n", "")
  expect_dry_run(Draft { ..one_side_each, copy_to: [] }, scans, uncopied)
  expect_dry_run(one_side_each, scans, uncopied)
}

test "each mail with a flagged wall is copied in the plan's order, even to the sender"
    with scenarios {
  expected = """
    Stope 880-3: 56 points on its walls, 0 outside their outlines

    Ana Reyes <ana@mine.example>
    Wall       Verdict       ELOS m  Limit m  Scanned  Blast design
    South end  OVER LIMIT     0.450    0.300     100%  Vein 64
    Footwall   within limit   0.200    0.300     100%  Vein 64

    Tom Okafor <tom@mine.example>
    Wall          Verdict     ELOS m  Limit m  Scanned  Blast design
    Hanging wall  OVER LIMIT   0.301    0.300     100%  Vein 64

    To: ana@mine.example
    Cc: ground@mine.example, captain@mine.example, survey@mine.example
    Subject: Stope 880-3 overbreak: 1 of 2 walls over limit

    Ana Reyes,

    These are your walls in stope 880-3.

    South end: OVER LIMIT
      Overbreak 0.450 m (10.8 m3 over 24.0 m2)
      Limit 0.300 m, for blast design Vein 64
      Deepest 0.450 m, underbreak 0.000 m, 100% scanned

    Footwall: within limit
      Overbreak 0.200 m (3.2 m3 over 16.0 m2)
      Limit 0.300 m, for blast design Vein 64
      Deepest 0.200 m, underbreak 0.000 m, 100% scanned

    {explanation}
    To: tom@mine.example
    Cc: ground@mine.example, captain@mine.example, survey@mine.example
    Subject: Stope 880-3 overbreak: 1 of 1 wall over limit

    Tom Okafor,

    These are your walls in stope 880-3.

    Hanging wall: OVER LIMIT
      Overbreak 0.301 m (4.8 m3 over 16.0 m2)
      Limit 0.300 m, for blast design Vein 64
      Deepest 0.301 m, underbreak 0.000 m, 100% scanned
    """

  end = short_stope.end_points(-0.45, [0.55, 1.55, 2.45, 3.45, 4.45, 5.45], metre_marks)
  draft = Draft {
    ..two_boss_plan([anas_footwall, toms_hanging_wall, short_stope.end("South end", 0.0, -1)]),
    copy_to: ["ground@mine.example", "captain@mine.example", "survey@mine.example"],
  }

  expect_dry_run(draft, [both_sides(-0.2, 6.301) + end], expected)
}

test "nothing is copied for a wall that's on its limit, not scanned or unassigned" with scenarios {
  expected = """
    Stope 880-3: 32 points on its walls, 0 outside their outlines

    Ana Reyes <ana@mine.example>
    Wall      Verdict       ELOS m  Limit m  Scanned  Blast design
    Footwall  within limit   0.300    0.300     100%  Vein 64

    Tom Okafor <tom@mine.example>
    Wall       Verdict      ELOS m  Limit m  Scanned  Blast design
    North end  not scanned       -    0.300        -  Vein 64

    Unassigned, and mailed to nobody
    Wall          Verdict     ELOS m  Limit m  Scanned  Blast design
    Hanging wall  OVER LIMIT   0.500    0.300     100%  Vein 64

    To: ana@mine.example
    Subject: Stope 880-3 overbreak: 0 of 1 wall over limit

    Ana Reyes,

    These are your walls in stope 880-3.

    Footwall: within limit
      Overbreak 0.300 m (4.8 m3 over 16.0 m2)
      Limit 0.300 m, for blast design Vein 64
      Deepest 0.300 m, underbreak 0.000 m, 100% scanned

    {explanation}
    To: tom@mine.example
    Subject: Stope 880-3 overbreak: 0 of 1 wall over limit, 1 to rescan

    Tom Okafor,

    These are your walls in stope 880-3.

    North end: not scanned
      The scan has no points on this wall.
      Limit 0.300 m, for blast design Vein 64
    """

  toms_end = short_stope.end("North end", 4.0, 1).given_to("Tom Okafor")
  draft = two_boss_plan([anas_footwall, toms_hanging_wall.given_to(none), toms_end])
  expect_dry_run(Draft { ..draft, copy_to: ground_and_captain }, [both_sides(-0.3, 6.5)], expected)
}

test "a mostly hidden wall's mail is copied only if the wall is over its limit" with scenarios {
  expected = """
    Stope 880-3: 16 points on its walls, 0 outside their outlines, 0 hidden

    Ana Reyes <ana@mine.example>
    Wall      Verdict     ELOS m  Limit m  Scanned  Hidden  Blast design
    Footwall  OVER LIMIT   0.400    0.300      37%     63%  Vein 64

    Tom Okafor <tom@mine.example>
    Wall          Verdict        ELOS m  Limit m  Scanned  Hidden  Blast design
    Hanging wall  mostly hidden   0.200    0.300      37%     63%  Vein 64

    To: ana@mine.example
    Cc: ground@mine.example, captain@mine.example
    Subject: Stope 880-3 overbreak: 1 of 1 wall over limit

    Ana Reyes,

    These are your walls in stope 880-3.

    Footwall: OVER LIMIT
      Overbreak 0.400 m (2.4 m3 over 6.0 m2)
      Limit 0.300 m, for blast design Vein 64
      Deepest 0.400 m, underbreak 0.000 m, 37% scanned
      Hidden 10.0 m2 by muck and 0.0 m2 by drives

    {explanation}
    To: tom@mine.example
    Subject: Stope 880-3 overbreak: 0 of 1 wall over limit, 1 mostly hidden

    Tom Okafor,

    These are your walls in stope 880-3.

    Hanging wall: mostly hidden
      Overbreak 0.200 m (1.2 m3 over 6.0 m2)
      Limit 0.300 m, for blast design Vein 64
      Deepest 0.200 m, underbreak 0.000 m, 37% scanned
      Hidden 10.0 m2 by muck and 0.0 m2 by drives
    """

  draft = Draft { ..one_side_each, muck: level_muck(2.0) }
  scans = [both_sides(-0.4, 6.2, [2.75, 3.45])]
  expect_dry_run(Draft { ..draft, copy_to: ground_and_captain }, scans, expected)
}

test "the mail that --only picks is copied as usual" with scenarios {
  expected = """
    Stope 880-3: 32 points on its walls, 0 outside their outlines

    Ana Reyes <ana@mine.example>
    Wall      Verdict     ELOS m  Limit m  Scanned  Blast design
    Footwall  OVER LIMIT   0.400    0.300     100%  Vein 64

    Tom Okafor <tom@mine.example>
    Wall          Verdict     ELOS m  Limit m  Scanned  Blast design
    Hanging wall  OVER LIMIT   0.500    0.300     100%  Vein 64

    To: tom@mine.example
    Cc: captain@mine.example, ground@mine.example
    Subject: Stope 880-3 overbreak: 1 of 1 wall over limit

    Tom Okafor,

    These are your walls in stope 880-3.

    Hanging wall: OVER LIMIT
      Overbreak 0.500 m (8.0 m3 over 16.0 m2)
      Limit 0.300 m, for blast design Vein 64
      Deepest 0.500 m, underbreak 0.000 m, 100% scanned
    """

  draft = Draft { ..one_side_each, copy_to: ["captain@mine.example", "ground@mine.example"] }
  expect_dry_run(draft, [both_sides(-0.4, 6.5)], expected, `--only "Tom Okafor"`)
}

test "a boss in copy_to is copied on their own mail and on no other, whatever the case"
    with scenarios {
  vein = Vein { width: 6.0 }
  walls = [vein.side("Footwall", 0.0, -1), vein.side("Hanging wall", 6.0, 1).given_to("Tom Okafor")]
  draft = Draft { ..two_boss_plan(walls), copy_to: ["Tom@mine.example", "ground@mine.example"] }
  scanned = vein.points(0.5, 0.25, (_, _) => -0.5) + vein.points(0.5, 0.25, (_, _) => 6.4)
  expected = """
    Stope 880-3: 96 points on its walls, 0 outside their outlines

    Ana Reyes <ana@mine.example>
    Wall      Verdict     ELOS m  Limit m  Scanned  Blast design
    Footwall  OVER LIMIT   0.500    0.300     100%  Vein 64

    Tom Okafor <tom@mine.example>
    Wall          Verdict     ELOS m  Limit m  Scanned  Blast design
    Hanging wall  OVER LIMIT   0.400    0.300     100%  Vein 64

    To: ana@mine.example
    Cc: ground@mine.example
    Subject: Stope 880-3 overbreak: 1 of 1 wall over limit

    Ana Reyes,

    These are your walls in stope 880-3.

    Footwall: OVER LIMIT
      Overbreak 0.500 m (6.0 m3 over 12.0 m2)
      Limit 0.300 m, for blast design Vein 64
      Deepest 0.500 m, underbreak 0.000 m, 100% scanned

    {explanation}
    To: tom@mine.example
    Cc: Tom@mine.example, ground@mine.example
    Subject: Stope 880-3 overbreak: 1 of 1 wall over limit

    Tom Okafor,

    These are your walls in stope 880-3.

    Hanging wall: OVER LIMIT
      Overbreak 0.400 m (4.8 m3 over 12.0 m2)
      Limit 0.300 m, for blast design Vein 64
      Deepest 0.400 m, underbreak 0.000 m, 100% scanned
    """

  told = "left Tom@mine.example off the mail to Ana Reyes, as a boss gets only their own walls"
  dry_run(draft, [veins.scan_text(scanned)], "", ran => {
    expect ran
      == CommandResult { stdout: "{expected}\n\n{explanation}", stderr: "overbreak: {told}\n" }
  })
}
