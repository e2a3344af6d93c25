# Stope Overbreak Mailer

This command tells each shift boss how badly their walls broke in a blast. It compares a laser scan
of a stope with the designed walls, and works out each wall's overbreak. Then it emails each boss a
summary of their own walls. A wall that's over the limit of its blast design is flagged, and is
listed first.

Overbreak is given as the equivalent linear overbreak and slough (ELOS). That's the volume of rock
lost beyond the design, divided by the wall's area.

## Try it

Run these from the project's folder. They build the program, make up a scan of the example stope,
and measure it without sending any mail.

    stet build
    python3 example/make_scan.py > tmp/scan.csv
    tmp/main --dry-run example/plan.json tmp/scan.csv

The last command prints a report of every wall, and then each mail. Its output begins like this:

    Stope 1240-7: 10,076 points on its walls, 4 outside their outlines

    Ana Reyes <ana@mine.example>
    Wall          Verdict       ELOS m  Limit m  Scanned  Blast design
    Hanging wall  OVER LIMIT     0.442    0.300     100%  Smooth wall B
    Footwall      within limit   0.350    0.600     100%  Production 89

    Tom Okafor <tom@mine.example>
    Wall       Verdict       ELOS m  Limit m  Scanned  Blast design
    South end  within limit   0.200    0.600     100%  Production 89
    North end  within limit   0.350    0.600     100%  Production 89

    Unassigned, and mailed to nobody
    Wall  Verdict       ELOS m  Limit m  Scanned  Blast design
    Back  within limit   0.150    0.300     100%  Smooth wall B

    To: ana@mine.example
    Subject: Stope 1240-7 overbreak: 1 of 2 walls over limit

Each wall gets the first of these verdicts that fits it.

| Verdict | What it means |
|-|-|
| `OVER LIMIT` | Its ELOS is more than its limit, however little of it was seen. The wall is *flagged*. |
| `mostly hidden` | Muck or drives hide more than half of it, so a low ELOS says little. |
| `not scanned` | The scan has no point that can be trusted to be on this wall, so it has no ELOS. |
| `needs rescan` | Under half of it was scanned, so its ELOS is mostly a guess. |
| `within limit` | At least half of it was scanned, and its ELOS is at or under its limit. The wall is *cleared*. |

## Sending the mails

Leave out `--dry-run`, and name the mine's mail relay:

    SMTP=relay.mine.example:587 tmp/main example/plan.json tmp/scan.csv

- The relay must offer TLS. For one on this machine that doesn't, add `--no-tls`.
- If the mine issued the relay's certificate, set `SSL_CERT_FILE` to a file with the issuer's.
- If the relay needs a login, set `SMTP_LOGIN=user:password@relay.mine.example`.
- Every run mails every boss who has a wall. After a failure, `--only "Ana Reyes"` mails just her,
  and her mail is copied as usual.

Each mail is tried once. But if the relay takes a copied mail for nobody, at any step from its
sender on, it's tried once more, for the boss alone and with no Cc. A mail that the relay may have
taken is never tried again.

| Exit code | What it means |
|-|-|
| 0 | Each mail was accepted for its boss and for everyone else in its Cc, whatever was flagged. |
| 1 | A mail or a copy failed, or wasn't confirmed. |
| 2 | The run stopped before anything was mailed, as it does for a mistake in the input. |

If a mail fails, a line names its boss and its walls. If only a copy is refused, the boss's line
still begins with `mailed`. A further line, which begins with `COULD NOT COPY`, names that address
and the boss.

## Input

Lengths are in metres, and the plan and the scans must be in the same grid.

**The plan** is a JSON file for one stope, like [example/plan.json](example/plan.json). It names the
stope and the mail's sender, and lists the blast designs with their limits, the bosses and the
walls. Each wall has:

| Field | Meaning |
|-|-|
| `name` | What the mail calls it. |
| `design` | The blast design that it was fired under. |
| `boss` | Its shift boss. If this is left out, or isn't one of the bosses, the wall is unassigned. |
| `corners` | Three or more, in order around its outline, and in one plane to within 0.05 m. |
| `outward` | A direction that points roughly into the rock, away from the opening. |

A wall may be listed in several flat pieces, which this page calls *panels*. Each is measured and
reported as a wall.

**Copies.** `copy_to` is optional, and goes beside `walls`. An empty list is the same as none.

    "copy_to": ["ground@mine.example", "captain@mine.example"]

- A boss's mail that has a wall over its limit is copied to them, as Cc, in that order, and a dry
  run shows its `Cc:` line. No other mail is copied. The unassigned list is only printed, so nobody
  is copied on an unassigned wall, even one that's over its limit.
- Each entry must be an email address, and be listed once, ignoring case. The sender's may be one.
- A boss gets only their own walls, so one who's in the list is left off the other bosses' mails,
  whatever the case of their address. A line says so each time.

**Muck and drives** hide rock, and don't need to be cropped from a scan. Both fields are optional,
and go beside `walls`. A drive that's left out will count as its wall's overbreak.

    "muck": [[5000, 8000, 1243], [5006, 8000, 1243], [5000, 8012, 1241]],
    "drives": [
      {"name": "Cross-cut 2", "from": [4990, 8006, 1240], "to": [5003, 8006, 1240.5],
       "width": 4, "height": 4.5}
    ]

- `muck` is three points on top of the pile, which may slope by up to 60 degrees. It hides
  everything below their plane, and up to 0.5 m vertically above it.
- A drive's `from` and `to` are the ends of its floor's centre line, which may climb. They must be
  at least 0.1 m apart, seen from above. Its sides and ends are vertical, `width` is level, and
  `height` is vertically above the floor. Both must be more than 0. It hides everything inside it,
  with 0.5 m added at each side, at each end, above and below. A climbing drive goes on climbing in
  the 0.5 m at each end.
- Enter a raise as a short, level drive that's as high as the raise.

Those margins are rounded to a millimetre, and a place that's exactly on the edge is hidden.

**The walls are checked against each other.** Look square to a wall from a place on it, and count
the others that are within 30 degrees of parallel and over 0.05 m away. One that's met on the side
that `outward` names is *behind* that place, and one on the other side is *in front*. The plan is
refused if, over more than half of any wall's area:
- there's a wall behind and none in front, as when its `outward` is backward; or
- there's a wall less than 5 m behind, as in a thin pillar. Give each side its own plan and scan.

The message names the first such wall, and one that's behind it.

A wall with no parallel wall across from most of it, such as a back with no floor, can't be checked.
Nor can one with such walls 5 m or more away on both sides, as a side of a thick pillar may have.
Check those yourself, since with a backward `outward` a wall's overbreak reads as underbreak.

**A scan** has a point on each line, as `x,y,z` or `x y z`. If it has other columns or another
order, its first line must name the columns. Several scans of one stope are read as one.

## Getting a figure that you can trust

Follow these steps. The next section says what can go wrong without them, and which limits
remain.

1. **List every face that the scanner saw,** and enter any muck and drives. Points carry no wall's
   name, so each goes to the nearest wall in the plan.
2. **Scan all of every wall,** right out to its edges. In a narrow vein, scan both sides, even if
   you only want a figure for one. Scan the ends and the back too.
3. **Scan evenly,** with points at most 0.2 m apart if you can, and never more than 1.4 m. Use about
   the same spacing on walls that face each other.
4. **Clean the scan** of stray returns, dust, mesh and screens, and don't mix in an older scan.
5. **Give each side of a pillar its own plan and scan,** if the pillar is under 5 m thick or a
   slough may have gone halfway through it.
6. **Look at the scan yourself** wherever a wall has rock standing more than a third of the way
   across the opening, or has such rock across from it or beside it.

## How a wall is measured, and the limits of that

The wall is cut into equal *patches* of about 0.1 m. Each takes its depth, square to the design,
from the points on it, or else from the nearest patch that has some. Rock is *beyond* the design
where too much broke, and *short* of it where some was left standing. ELOS is the mean of the
depths, with short ones counted as zero. [NOTES.md](NOTES.md) has the details.

Two more terms are used below. A wall's *far wall* is the one across the opening from it. *The gap*
is a third of the designed width between the two, so in a vein that's 3 m wide it's 1 m. Points that
differ in depth by more than the gap are taken to be on different surfaces.

### What's hidden?

A hidden point is dropped before any wall sees it. A patch is hidden if its middle, on the designed
wall, is, and a point that would go to it is dropped too. A wall's overbreak, underbreak, deepest,
volume and area are those of its other patches. The report counts the dropped points and gives the
share of each wall that's hidden, rounded up. A mail gives the areas that muck and drives hide.

A wall that's over its limit is flagged, however much is hidden. Otherwise, **one with over half of
its patches hidden is "mostly hidden",** and is neither cleared nor counted as "to rescan". The
scanned share is still of the whole wall, and no hidden patch counts toward it. The limits in the
sections below treat what's hidden as not scanned, too.

**The limits.**
- We take the plan's word for muck and drives. A slough in what they hide isn't counted, even if the
  scan shows it.
- One plane only roughly fits a heaped pile. Muck that stands more than 0.5 m above it is read as
  rock left short of the design.
- A drive must be drawn through the wall that it opens into, and as far back as the scanner saw. If
  it stops short of the design, its mouth is measured as a part of the wall.

### Was it scanned?

Each point counts as scanning 1 m around it, and a wall that's under half scanned is never cleared.
It's listed as "needs rescan", or flagged if it's over its limit.

**One point, or one line of them, counts as 0% scanned.** That's when the points that count, from
all of the scans and each at the middle of its patch, fit in one straight strip 0.25 m wide, running
in any direction. So a wall that's no more than 0.3 m across can't be cleared.

**The limit.** Points that spread any wider count in full, so two lines 0.3 m apart clear an end
that's 2 m across, and three points can clear a wall 2 m square.

### A hole, or something in front?

A short point is *clutter*, and is left out, if the wall shows over 1 m behind it on every side.
That deals with a cable, or with a face that the plan leaves out.

But a point down a drill hole isn't the wall showing. **It's a hole if rock closes around it within
0.3 m, and within 1.5 m that rock has ten patches with points for each that's in a hole.** A hole
counts at its full depth, but only for its own patch and any empty ones that it's nearest to.

**The limits.**
- Holes are told apart in a scan at 0.2 m or closer, if they're under 0.2 m across and clear of any
  slough's edge. The ten are counted on the hole's own panel, so one under about 1 m2 may have too
  few. Otherwise, holes that are over 1 m deep, or deeper than the gap, can stand for the rock
  around them and flag a sound wall.
- So can holes in rock that's more than the gap short, unless the far wall was scanned too.
- The other way round, a screen or a thick tangle of cables in front of a broken wall passes for the
  wall if it has ten times as many points, and can clear it.

### Is it the far wall's rock?

**Scan both walls of a narrow vein, to their edges and at about the same spacing.** Rock that stands
more than halfway across is nearer the other wall's design, so its points go to the wrong wall.
There they would hide that wall's overbreak. To catch them, the program looks up to 2 m around each
short point, on whichever panels are there.

- The point is *doubtful* if its own wall shows more than the gap behind it, on every side, and at
  least as close by as the far wall shows across from it.
- It's trusted if the far wall is the closer, and shows on every side.
- Where the scan shows too little to tell, it's doubtful if it stands more than the gap short.

A doubtful point is used for neither wall, but the report still counts it.

**The far wall's rock takes nothing off a wall's overbreak if all of these hold:**
- That rock stays short of this wall's design.
- It's more than the gap in front of all of this wall's rock within 2 m.
- This wall was scanned around it, with points at most 1.4 m apart and about as dense as the far
  wall's. The rows may run any way, but there must be one on each side of it, both ways. Where that
  isn't so, as past a scan's last row, the rock may stand at most two thirds of the way across.

Either wall may be divided into panels of any size. But a panel that steps from the next by more
than the gap, or bends from it by over 30 degrees, is a wall by itself.

**A figure can be too low** in these cases:
- If those conditions don't hold, the far wall's rock can pass for this wall's own, even if the scan
  missed this wall.
- So can bumps or ledges on the far wall that are higher than the gap and under 3 m across, where
  this wall wasn't scanned, or was scanned more sparsely. Many of them can take a quarter or more
  off its ELOS.
- A wall that's short everywhere, by up to the gap, is cleared even if the far wall wasn't scanned.
  Yet that scan looks just like a missed wall, with the far wall's rock standing close to its
  design.

**A figure can be too high** if a wall's own standing rock is doubted:
- Where the far wall wasn't scanned, or was scanned more sparsely, a wall's own rock may be left out
  if it stands more than the gap short, or is a bump that's higher than the gap.
- Where both walls stand more than the gap short, neither is trusted.

### Is it rock from around a corner?

**Scan the ends and the back themselves, and scan the side walls right up to them.** Rock that
stands on a side wall runs into the end, and on past the end's design if the end has broken. Its
points land on the end, whether or not the end was scanned. The same goes for any two walls that
meet in a corner, such as a side and the back.

So a point on the end doesn't count toward the scanned share if it's level, to within 0.1 m, with a
side wall's rock. Nor does a point on a surface that slopes in from that wall. Such a point still
keeps its depth.

**A side wall's rock is recognized, however far short it stands, if all of these hold:**
- It slopes by at most 1 in 3 as it runs into the corner, and by under 0.05 m from one point to the
  next.
- Some of its points are nearer its own wall, or that wall's far wall, than any other. None is if an
  end or the back stands further short than half of the vein's width, or in a sparse scan, nearly
  that far.
- If a drive or a shadow in the scan interrupts it, for any distance, it shows again straight on
  from the corner. It must do so for over 0.25 m, and be level to within 0.1 m. The plan's walls
  must run on through that stretch, in line with each other.

**A missed wall can be cleared** if they don't hold, and the wall is only a few metres across. The
rock's points then pass for a scan of it if they spread wider than the strip of 0.25 m, as a line
from each side does.

**A scanned wall may be listed as "needs rescan"** in these cases:
- All but a strip of its points are within 0.2 m of a side wall's rock.
- That rock hides about half of it.
- It's narrow and has rock standing beside it, and it's rough or was scanned at 0.5 m or more.

**A wall that's partly hidden by standing rock can be overstated,** by as much again if half of it
is hidden. Rock that's recognized only takes overbreak off the patches that it crosses or hides. On
the side of it where the wall shows, a patch with no point is at least as deep as the nearest of the
wall's own. But what it hides is a guess, which can be as deep as the rock beside it. The other way
round, a wall that broke behind a muck pile that the plan leaves out can be understated.

### Pillars and steps

A slough goes to the nearest designed wall, so the wall that really lost it can be cleared in these
cases:
- It goes more than halfway through a pillar that's thick enough for both sides to be in the plan.
  It's then counted for the other side.
- It does the same in a thin pillar that isn't refused, because that's behind no more than half of
  either wall.
- The face of a step in the design is nearer to it than its own wall is.

### Other limits

- **No point is refused or left out for being far beyond the design.** So a stray return can flag a
  wall, and so can a scan that's cut off inside its last number.
- **Overlapping panels aren't refused.** In one plane, only the first in the plan gets the slough.
- **Clean the scan first.** One stray point in front of an unscanned part can clear a broken wall,
  and mesh or an older scan just in front of one waters it down. Dust can clear a missed wall.
- **A first line such as `# y,x,z` is a comment,** so the columns are read as x, y and z.
- **A bend of under 30 degrees isn't a corner,** and walls that taper by over 30 degrees aren't
  across from each other. In both, another wall's rock can clear a missed wall.
- **Half a scan can clear a wall,** whatever fell out of the rest.
- **A misspelled boss leaves a wall unassigned,** so it's mailed to nobody, even if it's flagged.

## Speed

These were measured on one core of a Linux machine, on made-up scans. The rough walls vary by 0.8 m
from point to point.

| Stope | Points | Time | Memory |
|-|-|-|-|
| 6 walls of up to 20 by 30 m | 1 million | 0.2 s | 30 MB |
| The same | 50 million | 7 s | 30 MB |
| The same, divided into 50 panels | 50 million | 1 minute | 30 MB |
| 2 smooth walls, 100 m square | 1 million | 0.4 s | 220 MB |
| 2 rough walls, 100 m square | 1 million | 0.8 s | 250 MB |
| The same | 50 million | 8 s | 250 MB |
| 6 rough walls, 100 m square | 1 million | 1.3 s | 730 MB |

Time grows with the number of points and the number of walls, and with the walls' area and
roughness. Memory grows with their area, and not with the number of points. Dust is slow too. In a
stope of 30 by 40 by 80 m, 200 points in the air made a run about 5 to 20 times slower. With
the walls scanned at 0.1 m, it went from 0.5 s to 11 s.

## What's proved, and what's tested

The compiler proves the statements in these three lists for all inputs, in any run that doesn't
crash. Everything else is only tested, which means that it's checked on chosen and generated inputs.

**The measurement**
- A point that's hidden, or would go to a hidden patch, is counted as hidden and changes no wall's
  figures or verdict. With no muck and no drives, nothing is hidden.
- Any other point goes to at most one wall, the nearest that it's square to. It's only left out if
  it's square to none, or another wall's edge is as near. For a point beyond the design, that edge
  must be at most half as far.
- A wall's ELOS is the mean depth of its patches that aren't hidden, with short ones as zero,
  rounded up to a millimetre. It's never negative. Each depth comes from points that went to that
  wall, though they may really be on another wall's rock.
- A patch with points beyond the design counts at their mean depth, and no point that's short of the
  design takes anything off that patch.
- A wall with a point beyond its design always has an ELOS, unless all of it is hidden. A wall with
  no points never does.

**It isn't proved that ELOS is close to the true overbreak.** A patch with no point borrows a
neighbour's depth, and in a sparse scan most patches do. If that neighbour is another wall's rock,
ELOS can be far too low. So "rock left short never cancels rock lost" is only proved for the patches
that have a point beyond the design.

The geometry is only tested: what the muck and the drives hide, where a point lies on a wall and how
far from it, which patches make up the wall, which points are clutter, down a hole, doubtful or in
a corner, and which neighbour lends its depth.

**The verdict**
- A measured wall is flagged exactly when its ELOS exceeds its limit, and rounding it up never
  changes that. The limit is that of the blast design that the plan names for it.
- A wall with more than half of its patches hidden is never called within its limit. It's "mostly
  hidden" unless it's flagged, and no other wall is.
- A wall is only called within its limit if its scanned share is at least 50%.
- That share is never more than the share that isn't hidden. It's 0% if the wall's points, apart
  from those in corners, are all on one patch, or on patches that are exactly in line.

The rest of the scanned share is only tested, including the strip of 0.25 m that catches a slanting
line. So "a missed wall is never cleared" isn't proved.

**Who is told**
- Every wall of the plan is listed exactly once: in its boss's list, or as unassigned if the plan
  doesn't have its boss. Each list has its flagged walls first.
- No two bosses have exactly the same address.
- Every mail that's sent is written from one boss's list, and is addressed to that boss and any
  copies. Its text has a paragraph for each wall of that list and for no other, with the wall's
  name, verdict, ELOS and limit.
- A mail with no wall over its limit is never copied. One with such a wall is written with all of
  `copy_to` as its Cc, in order, apart from the other bosses' addresses, ignoring case. Nobody else
  is ever copied. An alias or a group that leads to a boss's mailbox isn't recognized.
- Exit 0, apart from `--help` and a dry run, means that the relay accepted a mail for each boss
  who has a wall, and for everyone else in its Cc. With `--only`, that's just the bosses that it
  names.
- Exit 1 means that some mail or copy failed or wasn't confirmed. An unconfirmed one may still
  arrive. Exit 2 means that nothing was sent.
- The report is printed before any mail is sent. Each mail is followed by a line about that boss,
  which begins with "mailed" exactly when the relay confirmed it for them. Each copy that it didn't
  confirm has a line too, with that address and the boss, unless it's the boss's own address and
  their mail was confirmed.
- A mail is tried at most twice, and only a second time if it had copies and the relay took it for
  nobody. Such a mail is always tried again for the boss alone, unless the session ended before any
  address was sent.
- No report is printed and no mail is sent unless the plan was accepted.
- A dry run doesn't use the network.

The mail library's word is taken for what the relay accepted, and for how far a session got.

**These are only tested too:**
- reading the plan's JSON and the scans, and passing each point on;
- refusing two bosses whose addresses differ only in case;
- which plans are refused for a wall that's behind another, against a plain count on generated ones;
- which entries of `copy_to` are refused, and the line about a boss who's left off a mail;
- which muck and drives are refused, and how a wall's hidden area is split between them;
- the report's tables, including the printed unassigned list, and the mails that a dry run prints;
- a mail's subject, its other figures, such as volume and underbreak, and the rest of the wording;
- sending, against a simulated relay and a real socket, including when the relay fails, refuses
  some recipients, or hangs up on a copy, with or without holding its replies. A relay that stalls
  on one is in slow/stall.sh, which has to be run by hand;
- STARTTLS and the login, including a relay with a bad certificate or none. That test needs
  `openssl`. TLS on port 465, which starts differently, isn't tested.

Nothing has been compared with a real scan or with mine survey software.

## Finding your way in the code

Check a change with `stet prove --thorough`, and then `stet test --thorough --scripts`.
[NOTES.md](NOTES.md) has the rules that it must keep. Most modules in src/ have their tests beside
them, in a .tests file of the same name.

| To change | Look in src/ at |
|-|-|
| The command and its exit codes | main.stet |
| Reading the plan and the scans | plan.stet, sides.stet and scan.stet |
| Which wall a point goes to | survey.stet |
| What muck and drives hide | cover.stet, and hidden.tests |
| Which points are left out, or are in a corner | holes.stet, clutter.stet, doubt.stet and corners.stet |
| A wall's figures and verdict | surface.stet, overbreak.stet and finding.stet |
| Who is told, and in what words | routing.stet, report.stet, summary.stet and printouts/ |
| Sending | delivery.stet, which test/relay.py and test/tls.py try on a real socket |
