// These tests run the real main on a simulated machine, and check its exit codes and its mail.
// Whole reports and mails for other stopes are in printouts/.
import server/scenarios {
  CommandResult, checkpoint, mail_relay_address, run_command, set_peer, start_command, write_file,
}
import ./drafts {
  BossDraft, DesignDraft, Draft, DriveDraft, Place, WallDraft, ground_and_captain, level_muck,
}
import ./vector { Vec3 }
import ./veins { Vein, pillar_plan }

// A cube of a stope, 2 m on each side, with four walls and a back.
const cube = Draft {
  stope: "S1",
  designs: [DesignDraft { name: "Tight", limit: 0.2 }, DesignDraft { name: "Loose", limit: 0.5 }],
  bosses: [
    BossDraft { name: "Ana", email: "ana@mine.example" },
    BossDraft { name: "Tom", email: "tom@mine.example" },
    BossDraft { name: "Eve", email: "eve@mine.example" },
  ],
  walls: [
    cube_wall("West", "Loose", "Ana", [-1, 0, 0], [[0, 0, 0], [0, 2, 0], [0, 2, 2], [0, 0, 2]]),
    cube_wall("East", "Tight", "Ana", [1, 0, 0], [[2, 0, 0], [2, 2, 0], [2, 2, 2], [2, 0, 2]]),
    cube_wall("South", "Loose", "Tom", [0, -1, 0], [[0, 0, 0], [2, 0, 0], [2, 0, 2], [0, 0, 2]]),
    cube_wall("North", "Loose", "Tom", [0, 1, 0], [[0, 2, 0], [2, 2, 0], [2, 2, 2], [0, 2, 2]]),
    cube_wall("Back", "Tight", "Tim", [0, 0, 1], [[0, 0, 2], [2, 0, 2], [2, 2, 2], [0, 2, 2]]),
  ],
}

fn cube_wall(name: Str, design: Str, boss: Str, outward: Place, corners: [Place]) -> WallDraft {
  WallDraft { name, design, boss, outward, corners: copy corners }
}

// The west and east walls broke 0.4 m, half of the south wall broke 0.6 m while the other half
// stands 0.3 m short, the back broke 1 m, and the north wall wasn't seen. The east wall and the
// back have just one point each.
const points = """
  x,y,z
  -0.4,1,1
  -0.4,0.5,1
  -0.4,1,0.5
  2.4,1,1
  0.5,-0.6,1
  0.5,-0.6,0.5
  1.5,0.3,1
  1.5,0.3,0.5
  1,1,3
  9,9,9
  """

const cube_report = """
  Stope S1: 9 points on its walls, 1 outside their outlines

  Ana <ana@mine.example>
  Wall  Verdict       ELOS m  Limit m  Scanned  Blast design
  East  OVER LIMIT     0.400    0.200       0%  Tight
  West  within limit   0.400    0.500      92%  Loose

  Tom <tom@mine.example>
  Wall   Verdict       ELOS m  Limit m  Scanned  Blast design
  South  within limit   0.300    0.500      99%  Loose
  North  not scanned        -    0.500        -  Loose

  Unassigned, and mailed to nobody
  Wall  Verdict     ELOS m  Limit m  Scanned  Blast design
  Back  OVER LIMIT   1.000    0.200       0%  Tight
  Back names "Tim", who isn't among the plan's bosses.

  """

pub const explanation = """
  Overbreak is the equivalent linear overbreak and slough (ELOS): the volume
  beyond the design divided by the wall's area. Underbreak is the same for rock
  left short of the design, and is never taken off the overbreak.

  """

const subject_for_ana = "Stope S1 overbreak: 1 of 2 walls over limit"
const text_for_ana = """
  Ana,

  These are your walls in stope S1.

  East: OVER LIMIT
    Overbreak 0.400 m (1.6 m3 over 4.0 m2)
    Limit 0.200 m, for blast design Tight
    Deepest 0.400 m, underbreak 0.000 m, 0% scanned

  West: within limit
    Overbreak 0.400 m (1.6 m3 over 4.0 m2)
    Limit 0.500 m, for blast design Loose
    Deepest 0.400 m, underbreak 0.000 m, 92% scanned

  """

const subject_for_tom = "Stope S1 overbreak: 0 of 2 walls over limit, 1 to rescan"
const text_for_tom = """
  Tom,

  These are your walls in stope S1.

  South: within limit
    Overbreak 0.300 m (1.2 m3 over 4.0 m2)
    Limit 0.500 m, for blast design Loose
    Deepest 0.600 m, underbreak 0.150 m, 99% scanned

  North: not scanned
    The scan has no points on this wall.
    Limit 0.500 m, for blast design Loose

  """

fn with_cube(scene: fn()) {
  settings: [Str] = ["SMTP={mail_relay_address("relay")}"]
  scenarios.run(
    main,
    autostart: false,
    settings: settings,
    files: [("plan", cube.text()), ("scan", points)],
    scene,
  )
}

fn write_plan(draft: Draft) { write_file("plan", draft.text()) }

// Runs `--dry-run` on a plan and the text of each scan, and passes its result to `check`.
pub fn dry_run(draft: Draft, scans: [Text], options: Str, check: fn(CommandResult)) {
  scenarios.run(main, autostart: false, files: [("plan", draft.text())], () => {
    var command = "--dry-run {options} plan"
    for i, scanned in scans {
      write_file("scan{i}", scanned)
      command.add(" scan{i}")
    }

    check(run_command(command))
  })
}

// Expects a dry run to print `expected`, and then the explanation that ends a mail.
pub fn expect_dry_run(draft: Draft, scans: [List<Vec3>], expected: Str, options: Str = "") {
  dry_run(draft, scans.map(scanned => veins.scan_text(scanned)), options, ran => {
    expect ran == CommandResult { stdout: "{expected}\n\n{explanation}" }
  })
}

// ---- The report ----

test "every wall is in the report, under its boss or as unassigned" with scenarios {
  with_cube(() => {
    expect run_command("plan scan") == CommandResult {
      stdout: cube_report,
      stderr: "overbreak: mailed Ana about East, West\noverbreak: mailed Tom about South, North\n",
    }
  })
}

test "a dry run prints each boss's mail" with scenarios {
  with_cube(() => {
    since = checkpoint()
    ana = "To: ana@mine.example\nSubject: {subject_for_ana}\n\n{text_for_ana}\n{explanation}"
    tom = "To: tom@mine.example\nSubject: {subject_for_tom}\n\n{text_for_tom}\n{explanation}"
    expect run_command("--dry-run plan scan")
      == CommandResult { stdout: "{cube_report}\n{ana}\n{tom}" }
    expect since.outgoing_calls("").is_empty()
  })
}

test "several scans are read as one, each in its own format" with scenarios {
  with_cube(() => {
    write_file("a", "\u{feff}z,y,x\r\n1,1,-0.4\r\n1,0.5,-0.4\r\n0.5,1,-0.4\r\n1,1,2.4\r\n9,9,9\r\n")
    write_file("b", "0.5 -0.6 1\n0.5 -0.6 0.5\n1.5 0.3 1\n1.5 0.3 0.5\n1 1 3")
    expect run_command("plan a b").stdout == cube_report
  })
}

test "hidden points are only counted as that, even outside the outlines" with scenarios {
  with_cube(() => {
    write_plan(Draft { ..cube, muck: level_muck(-0.5) })
    before = run_command("--dry-run plan scan").stdout
    expect before.starts_with(
      "Stope S1: 9 points on its walls, 1 outside their outlines, 0 hidden\n"
    )

    write_file("scan", points + "\n-3,1,0\n9,9,-9".repeat(600))
    expect run_command("--dry-run plan scan").stdout == before.replace("0 hidden", "1,200 hidden")
  })
}

test "an empty list of drives changes nothing" with scenarios {
  with_cube(() => {
    write_file("empty", Draft { ..cube, drives: [] }.text())
    expect run_command("--dry-run empty scan") == run_command("--dry-run plan scan")
  })
}

test "the help says once that --only can be repeated" with scenarios {
  with_cube(() => {
    expect run_command("--help").stdout
      .lines()
      .has("  --only BOSS  mail only this boss, as when their mail failed (can be repeated)")
  })
}

// ---- Who is mailed what ----

test "each boss with walls gets one mail, which has only their walls" with scenarios {
  with_cube(() => {
    since = checkpoint()
    _ = run_command("plan scan")
    expect since.outgoing_calls("").size == 2
    for (address, subject, text) in [
      ("ana@mine.example", subject_for_ana, text_for_ana),
      ("tom@mine.example", subject_for_tom, text_for_tom),
    ] {
      mails = since.outgoing_calls("MAIL {address}")
      expect mails.map(sent => sent.header("subject")) == [subject]
      expect mails[0].body.lines() == "{text}\n{explanation}".lines()
    }
  })
}

// Whose a wall is, and how the plan says so. Names must match exactly, so "ana" is a stranger.
table Owner | boss: Str? {
  ana       | "Ana"
  tom       | "Tom"
  stranger  | "ana"
  nobody    | none
}

type Millimetres = Int where 198 <= it <= 202

// One of the cube's walls. If `lost` says how deep, it has a point in its middle, and two more
// beside that if `is_spread`.
data Drawn { owner: Owner, is_tight: Bool, lost: Millimetres?, is_spread: Bool }

// Returns the cube's plan with each wall's design and boss as they were drawn.
fn drawn_plan(drawn: [Drawn; 5]) -> Draft {
  walls = List.filled_by(drawn.size, at => WallDraft {
    ..cube.walls[at],
    design: if drawn[at].is_tight { "Tight" } else { "Loose" },
    boss: drawn[at].owner.boss,
  })

  Draft { ..cube, walls }
}

// Returns what those who own `owners` should read, as each wall's name and verdict.
fn expected_list(walls: [Drawn; 5], owners: [Owner]) -> List<Text> {
  var over = List<Text>(), rest = List<Text>()
  for at, wall in walls {
    if not owners.has(wall.owner) { continue }
    name = cube.walls[at].name
    match wall.lost {
      none => rest.push("{name} not scanned")
      some(lost) if wall.is_tight and lost > 200 => over.push("{name} OVER LIMIT")
      some(_) if wall.is_spread => rest.push("{name} within limit")
      some(_) => rest.push("{name} needs rescan")
    }
  }

  over + rest
}

// Returns the first three words of each line of a mail or a table that begins with a wall's name.
fn walls_in(text: Str) -> List<Text> {
  var found = List<Text>()
  for line in text.replace(":", "").lines() {
    [name, first, second, ..] = line.words().list() else continue
    if cube.walls.any(wall => wall.name == name) and first != "names" {
      found.push("{name} {first} {second}")
    }
  }

  found
}

test "whoever has which wall, each reaches just its own reader with its own verdict" (
  walls: [Drawn; 5],
  copies_ground: Bool,
  copies_tom: Bool,
) with scenarios {
  var scanned = List<Vec3>()
  for at, wall in cube.walls {
    lost = walls[at].lost else continue
    outward = Vec3 { x: wall.outward[0], y: wall.outward[1], z: wall.outward[2] }
    middle = vector.of([1.0, 1.0, 1.0]) + outward * (1.0 + F64(lost) / 1000.0)
    aside = Vec3 { x: outward.y, y: outward.z, z: outward.x } * 0.5
    scanned.push(middle)
    if walls[at].is_spread {
      scanned.append([middle + aside, middle + outward.cross(aside)])
    }
  }

  var copy_to = List<Text>()
  if copies_ground { copy_to.push("ground@mine.example") }
  if copies_tom { copy_to.push("tom@mine.example") }
  with_cube(() => {
    write_plan(Draft { ..drawn_plan(walls), copy_to })
    write_file("scan", veins.scan_text(scanned))
    since = checkpoint()
    ran = run_command("plan scan")
    if scanned.is_empty() {
      expect ran.exit_code == 2 and since.outgoing_calls("").is_empty()
      return
    }

    expect ran.exit_code == 0
    (assigned, unassigned) = ran.stdout.cut_text("Unassigned")
    expect walls_in(unassigned else "") == expected_list(walls, [:stranger, :nobody])
    expect walls_in(assigned) == expected_list(walls, [:ana]) + expected_list(walls, [:tom])
    var due = 0, for_ground = List<List<Text>>()
    for boss in [Owner.ana, :tom] {
      expected = expected_list(walls, [boss])
      mails = since.outgoing_calls("MAIL {boss.name}@mine.example").map(sent => walls_in(sent.body))
      expect mails == if expected.is_empty() { [] } else { [expected] }
      due += mails.size
      if copies_ground and expected.any(wall => wall.ends_with("OVER LIMIT")) {
        for_ground.push(expected)
      }
    }

    copied = since.outgoing_calls("MAIL ground@mine.example").map(sent => walls_in(sent.body))
    expect copied == for_ground
    expect since.outgoing_calls("").size == due + for_ground.size
  })
}

test "mostly hidden walls reach their bosses, and aren't counted as to rescan" with scenarios {
  with_cube(() => {
    write_plan(Draft { ..cube, muck: level_muck(0.6) })
    write_file("scan", "-0.4,1,1.5\n2.4,1,1.5")
    since = checkpoint()
    expect run_command("plan scan").exit_code == 0
    [ana] = since.outgoing_calls("MAIL ana@mine.example") else panic("she has one mail")
    expect ana.header("subject") == "Stope S1 overbreak: 1 of 2 walls over limit, 1 mostly hidden"
    expect walls_in(ana.body) == ["East OVER LIMIT", "West mostly hidden"]
    [tom] = since.outgoing_calls("MAIL tom@mine.example") else panic("he has one mail")
    expect tom.header("subject") == "Stope S1 overbreak: 0 of 2 walls over limit, 2 mostly hidden"
    expect walls_in(tom.body) == ["South mostly hidden", "North mostly hidden"]
  })
}

test "one boss can be mailed again without the others getting a second copy" with scenarios {
  with_cube(() => {
    since = checkpoint()
    expect run_command("--only Tim plan scan")
      == stopped(`--only: the plan has no boss named "Tim"`)
    expect run_command("--only Tom plan scan")
      == CommandResult { stdout: cube_report, stderr: "overbreak: mailed Tom about South, North\n" }
    expect since.outgoing_calls("").size == 1
    expect since.outgoing_calls("MAIL tom@mine.example").size == 1
  })
}

// ---- Copies ----

// Returns the mailboxes at the mine that were sent something, once for each mail, sorted.
fn recipients(since: scenarios.Checkpoint) -> List<Text> {
  var names = List<Text>()
  for name in ["ana", "captain", "eve", "ground", "tom"] {
    for _ in since.outgoing_calls("MAIL {name}@mine.example") { names.push(name) }
  }

  expect since.outgoing_calls("").size == names.size
  names
}

test "a mail with a wall over its limit is copied, and no other is" with scenarios {
  with_cube(() => {
    write_plan(Draft { ..cube, copy_to: ground_and_captain })
    since = checkpoint()
    expect run_command("plan scan") == CommandResult {
      stdout: cube_report,
      stderr: "overbreak: mailed Ana about East, West\noverbreak: mailed Tom about South, North\n",
    }

    expect recipients(since) == ["ana", "captain", "ground", "tom"]
    sent = since.outgoing_calls("MAIL {each("ana", "ground", "captain")}@mine.example")[0]
    expect sent.header("cc") == "ground@mine.example, captain@mine.example"
    expect sent.header("subject") == subject_for_ana
    expect sent.body.lines() == "{text_for_ana}\n{explanation}".lines()
  })
}

test "a boss in copy_to is left off another boss's mail, and the engineer is told" with scenarios {
  with_cube(() => {
    // Eve is a boss with no wall.
    other = each("tom@mine.example", "Tom@MINE.example", "eve@mine.example")
    write_plan(Draft { ..cube, copy_to: [other, "ground@mine.example"] })
    told = "overbreak: left {other} off the mail to Ana, as a boss gets only their own walls\n"
    since = checkpoint()
    expect run_command("--only Ana plan scan") == CommandResult {
      stdout: cube_report,
      stderr: "overbreak: mailed Ana about East, West\n{told}",
    }

    expect recipients(since) == ["ana", "ground"]
    dry = run_command("--dry-run plan scan")
    expect dry.exit_code == 0 and dry.stderr == told
    expect dry.stdout.contains("To: ana@mine.example\nCc: ground@mine.example\nSubject: ")
  })
}

test "a boss in copy_to stays in the Cc of their own mail" with scenarios {
  with_cube(() => {
    write_plan(Draft { ..cube, copy_to: ["ana@mine.example"] })
    dry = run_command("--dry-run plan scan")
    expect dry.stderr == ""
    expect dry.stdout.contains("To: ana@mine.example\nCc: ana@mine.example\nSubject: ")
    expect run_command("plan scan").exit_code == 0
  })
}

// ---- Exit 1: a mail or a copy didn't go ----

test "when the relay is down, the walls that nobody was told of are named" with scenarios {
  with_cube(() => {
    set_peer("relay", :down)
    ran = run_command("plan scan")
    expect ran.exit_code == 1 and ran.stdout == cube_report
    expect ran.stderr.contains("overbreak: COULD NOT MAIL Ana about East, West: ")
    expect ran.stderr.contains("overbreak: COULD NOT MAIL Tom about South, North: ")
  })
}

test "when the relay is down, the copies that didn't go are named too" with scenarios {
  with_cube(() => {
    write_plan(Draft { ..cube, copy_to: ground_and_captain })
    set_peer("relay", :down)
    ran = run_command("plan scan")
    expect ran.exit_code == 1
    expect ran.stderr.lines().map(line => "{line.trim_prefix("overbreak: ").cut(':').0}") == [
      "COULD NOT MAIL Ana about East, West",
      "COULD NOT COPY ground@mine.example on the mail to Ana",
      "COULD NOT COPY captain@mine.example on the mail to Ana",
      "COULD NOT MAIL Tom about South, North",
    ]
  })
}

test "whatever the relay does, the engineer is told the truth about each mail" with scenarios {
  with_cube(() => {
    since = checkpoint()
    set_peer("relay", each(:status(451), :status(550), :stall, :drop, :slow(30s), :slow(11m)))
    ran = run_command("plan scan")
    for name in ["Ana", "Tom"] {
      copies = since.outgoing_calls("MAIL {name.lower_ascii()}@mine.example").size
      if ran.stderr.contains("overbreak: mailed {name} ") {
        expect copies == 1
      } else {
        expect copies <= 1 and ran.exit_code == 1
        expect ran.stderr.contains("COULD NOT MAIL {name} ")
          or ran.stderr.contains("MAY NOT HAVE MAILED {name} ")
      }
    }
  })
}

// ---- Exit 2: the run stops before anything is mailed ----

fn stopped(message: Str) -> CommandResult {
  CommandResult { exit_code: 2, stderr: "overbreak: {message}\n" }
}

test "a relay setting that can't be used stops the run" with scenarios {
  with_cube(() => {
    setting = each("SMTP=", "SMTP=log", "SMTP_LOGIN=ann", "SMTP=far.example:25 --no-tls")
    ran = run_command("{setting} plan scan")
    expect ran.exit_code == 2 and ran.stdout == "" and ran.stderr.contains("SMTP")
  })
}

test "a login that can't be used is named, and its password isn't" with scenarios {
  with_cube(() => {
    login = each("ann", "ann:shovel", "ann:@localhost", "ann:shovel@other.example", "ann:shovel@")
    option = each("", " --no-tls")
    ran = run_command("SMTP=localhost:25 SMTP_LOGIN={login}{option} plan scan")
    expect ran.exit_code == 2 and ran.stdout == ""
    expect ran.stderr.contains("SMTP_LOGIN") and not ran.stderr.contains("shovel")
  })
}

test "input that can't be trusted stops the run" with scenarios {
  with_cube(() => {
    since = checkpoint()
    write_file("cut", "1 1 3\n\n1 1")
    write_file("elsewhere", "5000 8000 1240")
    var revised = cube
    revised.designs[0].name = "Tight 2"
    write_file("revised", revised.text())
    expect run_command("gone scan") == stopped("gone: no such file or folder")
    expect run_command("plan scan gone") == stopped("gone: no such file or folder")
    expect run_command("plan cut")
      == stopped("cut: line 3: it doesn't have as many columns as the first line")
    expect run_command("plan scan elsewhere")
      == stopped("elsewhere: it has no point on any wall. Is it in the plan's grid?")
    expect run_command("revised scan")
      == stopped(`revised: wall "East": no blast design is named "Tight"`)
    expect run_command("plan").exit_code == 2
    expect since.outgoing_calls("").is_empty()
  })
}

test "a damaged line is named by its place in the file, counting blank lines" with scenarios {
  draft = drafts.plan_of([Vein { width: 6.0 }.side("Hanging wall", 6.0, 1)], 0.3)
  dry_run(draft, ["6.4,0.25,0.25\n\n6.4,0.75,0.25\n6.4,1.25\n6.4,1.75,0.25\n"], "", ran => {
    expect ran == stopped("scan0: line 4: it doesn't have as many columns as the first line")
  })
}

// Expects the plan to be refused because `other` is behind `wall`, in a dry run or a real one.
fn expect_wall_behind(draft: Draft, scans: [List<Vec3>], wall: Str, other: Str) {
  with_cube(() => {
    var command = each("plan", "--dry-run plan")
    write_plan(draft)
    for i, scanned in scans {
      write_file("scan{i}", veins.scan_text(scanned))
      command.add(" scan{i}")
    }

    since = checkpoint()
    expect run_command(command) == stopped(
      "plan: wall \"{wall}\": \"{other}\" is behind it. Check the \"outward\" of \"{wall}\", or, "
        + "if the two are sides of a pillar, give each its own plan and scan"
    )
    expect since.outgoing_calls("").is_empty()
  })
}

test "a plan is refused if an outward is backward, or if all of them are" with scenarios {
  (foot_outward, wall, other) =
    each((-1, "Hanging wall", "Footwall"), (1, "Footwall", "Hanging wall"))
  vein = Vein { width: 6.0 }
  draft = drafts.plan_of(
    [vein.side("Footwall", 0.0, foot_outward), vein.side("Hanging wall", 6.0, -1)],
    0.3,
  )
  scans = [vein.points(0.5, 0.25, (_, _) => 7.0) + vein.points(0.5, 0.25, (_, _) => -0.2)]
  expect_wall_behind(draft, scans, wall, other)
}

test "a plan with both sides of a thin pillar is refused" with scenarios {
  pillar = Vein { width: 2.0, length: 5.0 }
  scans = [
    pillar.points(0.5, 0.25, (along, _) => if along < 2.0 { 1.2 } else { 0.1 }),
    pillar.points(0.5, 0.25, (_, _) => 1.9),
  ]

  expect_wall_behind(pillar_plan(pillar), scans, "Pillar west", "Pillar east")
}

test "muck or a drive that can't be used stops the run" with scenarios {
  pass = DriveDraft { name: "Ore pass", from: [-1, 5, 0], to: [-1, 5, 4], width: 1, height: 1 }
  (draft, message) = each(
    (
      Draft { ..cube, muck: [[0, 0, 0], [6, 0, 0], [0, 1, 2]] },
      `muck: its plane must be no steeper than 60 degrees`,
    ),
    (
      Draft { ..cube, drives: [pass] },
      `drive "Ore pass": its ends must be at least 0.1 m apart, seen from above`,
    ),
  )

  with_cube(() => {
    since = checkpoint()
    write_plan(draft)
    expect run_command(each("plan scan", "--dry-run plan scan")) == stopped("plan: {message}")
    expect since.outgoing_calls("").is_empty()
  })
}

test "a mistake in copy_to stops the run" with scenarios {
  with_cube(() => {
    command = each("plan scan", "--dry-run plan scan")
    since = checkpoint()
    write_plan(Draft { ..cube, copy_to: ["ground@mine.example", "geotech"] })
    expect run_command(command) == stopped(`plan: "geotech" isn't an email address`)
    twice: List<Text> = ["Ground@mine.example", "captain@mine.example", "ground@mine.example"]
    write_plan(Draft { ..cube, copy_to: twice })
    expect run_command(command)
      == stopped(`plan: the copy_to address "ground@mine.example" is listed twice`)
    expect since.outgoing_calls("").is_empty()
  })
}

test "a scan whose points are all hidden stops the run" with scenarios {
  with_cube(() => {
    since = checkpoint()
    write_plan(Draft { ..cube, muck: level_muck(-0.5) })
    write_file("buried", "-0.4,1,0")
    expect run_command(each("plan buried", "plan scan buried"))
      == stopped("buried: it has no point left on any wall, with 1 point hidden by muck or drives")
    expect since.outgoing_calls("").is_empty()
  })
}

type Few = Int where 0 <= it <= 3

test "a refused scan's message counts its own hidden points, or else asks about the grid" (
  buried: Few,
  in_drive: Few,
  elsewhere: Few,
) with scenarios {
  drive = DriveDraft { name: "X1", from: [-9, 1, 1], to: [-5, 1, 1], width: 1, height: 1 }
  with_cube(() => {
    write_plan(Draft { ..cube, muck: level_muck(-0.5), drives: [drive] })
    write_file("scan", points + "\n1,1,-3")
    write_file(
      "bad",
      "-0.4,1,0\n".repeat(buried) + "-7,1,1.5\n".repeat(in_drive) + "9,9,9\n".repeat(elsewhere),
    )

    ran = run_command("plan scan bad")
    hidden = buried + in_drive
    expect ran.exit_code == 2 and ran.stdout == ""
    expect ran.stderr.contains("grid") == (hidden == 0)
    expect ran.stderr.contains("hidden") == (hidden > 0)
    expect ran.stderr.words().filter_map(word => word.to_int()).sum() == hidden
  })
}

test "a report that can't be written stops the run" with scenarios {
  with_cube(() => {
    process = start_command("plan scan")
    process.close_output()
    expect process.wait_for_exit(1m) == 2
  })
}
