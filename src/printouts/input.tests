// What a dry run prints, in full, for the different ways to write a plan, a scan and the command.
import server/scenarios { CommandResult }
import ../drafts { BossDraft, DesignDraft, Draft, WallDraft }
import ../main { dry_run, expect_dry_run, explanation }
import ../veins { Vein, spaced }

const vein = Vein { width: 6.0 }
const hanging_wall = vein.side("Hanging wall", 6.0, 1)

test "each wall has its own design's limit, and a misspelled boss leaves it unassigned"
    with scenarios {
  draft = Draft {
    designs: [
      DesignDraft { name: "Production 89", limit: 0.6 },
      DesignDraft { name: "Smooth wall B", limit: 0.3 },
    ],
    walls: [
      WallDraft { ..vein.side("Footwall", 0.0, -1), design: "Production 89" },
      WallDraft { ..hanging_wall, design: "Smooth wall B" },
      WallDraft { ..vein.end("South end", 0.0, -1), design: "Smooth wall B", boss: "ana reyes" },
    ],
  }

  scanned = vein.points(0.5, 0.25, (_, _) => -0.5)
    + vein.points(0.5, 0.25, (_, _) => 6.4)
    + vein.end_points(-0.35, spaced(0.25, 0.5, 12), spaced(0.25, 0.5, 6))
  expected = """
    Stope 880-3: 168 points on its walls, 0 outside their outlines

    Ana Reyes <ana@mine.example>
    Wall          Verdict       ELOS m  Limit m  Scanned  Blast design
    Hanging wall  OVER LIMIT     0.400    0.300     100%  Smooth wall B
    Footwall      within limit   0.500    0.600     100%  Production 89

    Unassigned, and mailed to nobody
    Wall       Verdict     ELOS m  Limit m  Scanned  Blast design
    South end  OVER LIMIT   0.350    0.300     100%  Smooth wall B
    South end names "ana reyes", who isn't among the plan's bosses.

    To: ana@mine.example
    Subject: Stope 880-3 overbreak: 1 of 2 walls over limit

    Ana Reyes,

    These are your walls in stope 880-3.

    Hanging wall: OVER LIMIT
      Overbreak 0.400 m (4.8 m3 over 12.0 m2)
      Limit 0.300 m, for blast design Smooth wall B
      Deepest 0.400 m, underbreak 0.000 m, 100% scanned

    Footwall: within limit
      Overbreak 0.500 m (6.0 m3 over 12.0 m2)
      Limit 0.600 m, for blast design Production 89
      Deepest 0.500 m, underbreak 0.000 m, 100% scanned
    """

  expect_dry_run(draft, [scanned], expected)
}

test "a scan's header orders its columns, and a patch averages its points beyond the design"
    with scenarios {
  points = [6.2, 5.7, 6.6].flat_map(x => vein.points(1.0, 0.25, (_, _) => x))
  var scanned = "# setup 1\n//Id Z Y X Intensity\n\n"
  for i, point in points { scanned.add("P{i + 1} {point.z} {point.y} {point.x} 17\n") }

  expected = """
    Stope 880-3: 36 points on its walls, 0 outside their outlines

    Ana Reyes <ana@mine.example>
    Wall          Verdict     ELOS m  Limit m  Scanned  Blast design
    Hanging wall  OVER LIMIT   0.400    0.300     100%  Vein 64

    To: ana@mine.example
    Subject: Stope 880-3 overbreak: 1 of 1 wall over limit

    Ana Reyes,

    These are your walls in stope 880-3.

    Hanging wall: OVER LIMIT
      Overbreak 0.400 m (4.8 m3 over 12.0 m2)
      Limit 0.300 m, for blast design Vein 64
      Deepest 0.400 m, underbreak 0.000 m, 100% scanned
    """

  dry_run(drafts.plan_of([hanging_wall], 0.3), [scanned], "", ran => {
    expect ran == CommandResult { stdout: "{expected}\n\n{explanation}" }
  })
}

test "points in the notch of a wall's outline are left out" with scenarios {
  corners: List<drafts.Place> = [[0, 0, 0], [0, 2, 0], [0, 2, 1], [0, 4, 1], [0, 4, 3], [0, 0, 3]]
  scanned = vein.points(0.5, 0.25, (_, up) => if up < 2.0 { -0.1 } else { -0.6 })
  expected = """
    Stope 880-3: 40 points on its walls, 8 outside their outlines

    Ana Reyes <ana@mine.example>
    Wall      Verdict       ELOS m  Limit m  Scanned  Blast design
    Footwall  within limit   0.300    0.300     100%  Vein 64

    To: ana@mine.example
    Subject: Stope 880-3 overbreak: 0 of 1 wall over limit

    Ana Reyes,

    These are your walls in stope 880-3.

    Footwall: within limit
      Overbreak 0.300 m (3.0 m3 over 10.0 m2)
      Limit 0.300 m, for blast design Vein 64
      Deepest 0.600 m, underbreak 0.000 m, 100% scanned
    """

  notched = drafts.wall("Footwall", [-1, 0, 0], corners)
  expect_dry_run(drafts.plan_of([notched], 0.3), [scanned], expected)
}

test "--only with a boss who has no walls prints the report and no mail" with scenarios {
  draft = Draft {
    ..drafts.plan_of([hanging_wall], 0.3),
    bosses: [drafts.ana_reyes, BossDraft { name: "Eve Lund", email: "eve@mine.example" }],
  }

  expected = """
    Stope 880-3: 48 points on its walls, 0 outside their outlines

    Ana Reyes <ana@mine.example>
    Wall          Verdict     ELOS m  Limit m  Scanned  Blast design
    Hanging wall  OVER LIMIT   0.400    0.300     100%  Vein 64

    """

  scanned = veins.scan_text(vein.points(0.5, 0.25, (_, _) => 6.4))
  dry_run(draft, [scanned], `--only "Eve Lund"`, ran => {
    expect ran == CommandResult { stdout: expected }
  })
}
