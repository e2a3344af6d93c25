# Stope Overbreak Mailer

Compares a stope's laser scan with its designed walls, and emails each shift boss the equivalent
linear overbreak and slough (ELOS) of their walls. That's the volume beyond the design divided by
the wall's area. A wall that's over the limit of its blast design is flagged, and listed first.

## Running it

    stet build                                   # writes tmp/main
    python3 example/make_scan.py > tmp/scan.csv  # a made-up scan to try it on
    tmp/main --dry-run example/plan.json tmp/scan.csv

That prints a report of every wall, including the unassigned ones, and then each mail. To send them:

    SMTP=relay.mine.example:587 tmp/main example/plan.json tmp/scan.csv

- The relay must offer TLS. For one on this machine that doesn't, add `--no-tls`.
- If the mine issued its certificate, set `SSL_CERT_FILE` to a file with the issuer's.
- If it needs a login, set `SMTP_LOGIN=user:password@relay.mine.example`.
- Every run mails every boss who has a wall. After a failure, `--only "Ana Reyes"` mails just her.

The exit code is 0 if the relay accepted every mail, whatever was flagged. It's 1 if a mail failed
or wasn't confirmed, and then its boss and walls are named. It's 2 if the run stopped before
anything was mailed, as it does for a mistake in the input.

## Input

Lengths are in metres, and the plan and the scans must be in the same grid.

**The plan** is a JSON file for one stope, like [example/plan.json](example/plan.json). It names the
stope and the mail's sender, and lists the blast designs with their limits, the bosses and the
walls. Each wall has:

| Field | Meaning |
|-|-|
| `name` | What the mail calls it. |
| `design` | The blast design that it was fired under. |
| `boss` | Its shift boss. If this is left out, or isn't one of the bosses, the wall is unassigned. |
| `corners` | Three or more, in order around its outline, and in one plane to within 0.05 m. |
| `outward` | A direction that points roughly into the rock, away from the opening. |

List every face that the scanner saw, since each point goes to the nearest one. Draw an outline
around any drive that opens into a wall, or the drive will count as overbreak.

**A scan** has a point on each line, as `x,y,z` or `x y z`. If it has other columns or another
order, its first line must name the columns. Several scans of one stope are read as one. Fifty
million points take about ten seconds, and memory doesn't grow with their number.

## How a wall is measured

The wall is cut into equal patches of about 0.1 m. Each takes its depth, square to the design, from
the points on it, or else from the nearest patch that has some. ELOS is the mean of those depths,
with rock that's short of the design counted as zero. [NOTES.md](NOTES.md) has the details.

### Whose rock is it?

Rock that stands more than halfway across a narrow vein is nearer the other wall's design. So a
point that's short of its design is checked against the wall across from it. Call a third of the
designed width there *the gap*, and look up to 1.5 m around the point.

**The point is doubtful if its own wall shows more than the gap behind it, on every side, and at
least as close as the far wall shows across from it.** It's trusted if the far wall is the closer
and shows on every side. Where the scan shows too little to tell, it's doubtful if it stands more
than the gap short. A doubtful point is used for neither wall, but the report still counts it.

**The limit.** The far wall's rock takes nothing off a wall's overbreak as long as:
- it leaves an opening that's wider than the gap, and stays short of this wall's design;
- this wall was scanned around it, with points at most 1.4 m apart and about as dense as the far
  wall's. Where it wasn't, the rock may stand at most two thirds of the way across.

Past that, the rock can pass for this wall's own, even if the scan missed this wall. So can bumps on
the far wall that are higher than the gap and under 3 m across, where this wall wasn't scanned.

Doubt has a cost too. Where the far wall wasn't scanned, a wall's own rock may be left out if it
stands more than the gap short, or is a bump higher than the gap, and that can overstate its
overbreak. So scan both walls of a narrow vein. If both stand more than the gap short, neither is
trusted there.

**In a corner,** rock standing on one wall lands on the next, such as an end or the back, and may
run on past that wall's design. So a point that's level, to within 0.1 m, with a wall around the
corner keeps its depth, but doesn't count toward the scanned share. Nor does a point on a surface
that slopes in from that wall. That holds however far short the rock stands, as long as:
- it slopes by at most 1 in 3 as it runs into the corner, and by under 0.05 m from one point to
  the next;
- its own wall, or the one across from it, was given some of it, as it may not be in a stope that's
  shorter than it's wide.

Past that, a line of its points can pass for a scan of a narrow end. The cost is that a scanned end
may be listed as "needs rescan" if the opening there is under 0.4 m wide, if it's rough and little
wider than the rock that stands beside it, or if that rock hides more than half of it.

## What's proved, and what's tested

Proved, for all inputs:
- Given the patches' depths, ELOS is the volume beyond the design over the area, rounded up to a
  millimetre. It's never negative, and a patch that stands short counts the same as a clean one.
- A measured wall is flagged exactly when its ELOS exceeds its design's limit, and rounding it up
  never changes that. A wall is only called within its limit if at least half of it was measured as
  scanned.
- The check against the far wall never doubts a patch that has lost rock.
- Looking up a wall's blast design gives the one that it names, and the survey's result for the wall
  keeps that design and its boss.
- The list of walls that's made for a boss has only their walls, with flagged ones first, and the
  mail that's written from it is addressed to that boss alone.
- Every wall's result is in a boss's list or the unassigned list, and is only unassigned if the plan
  doesn't have its boss.
- A dry run doesn't use the network.

Only tested: reading the files, the geometry that turns points into depths and a scanned share
(against shapes of known volume), whose rock a point is on (against generated veins), that no wall
is listed twice, the wording of the report and the mails, and sending them, including when the relay
fails. TLS and the login were only tried by hand.
Nothing has been compared with a real scan or with mine survey software.
