# Reviews

## 2027-01-07, of 8ca8055: two bugs

Tried on the built program:
- 300 generated stopes with chamfers, arches and bends, against their true overbreak. Scanned all
  over, no wall was wrongly flagged, or cleared at much less than it broke.
- Narrow veins that are cut into panels, and missed walls beside a bend or across a taper.
- Scans and plans with a byte order mark, CRLF, odd headers and numbers, repeated keys or points,
  and a last line that's cut short. Odd names and addresses.
- A real socket that gives a copy 17 kinds of answer, with and without pipelining, or stalls on it.
- 50 million points, walls 100 m square, 900 walls, and outlines with 2,000 corners.

### 1. The far wall's rock clears a narrow panel that's over its limit

**Input.** A vein that's 3 m wide, with a limit of 0.5 m. Every wall runs from z = 0 to 12. The
footwall is at x = 0, from y = 0 to 12, with `outward` [-1, 0, 0]. The hanging wall is at x = 3, with
`outward` [1, 0, 0], in three panels: y = 0 to 5, 5 to 7, and 7 to 12. The scan has:
- the hanging wall at x = 3.6, for every y and z in 0, 1.2, … 12;
- rock left on the footwall at x = 2.4, for every y and z in 0.6, 1.8, … 11.4.

**Right answer.** All three panels broke 0.600 m, and are over their limit (SPEC.md, and rules 2 and
3 in NOTES.md). This is inside README.md's limit for the far wall's rock: the opening of 1.2 m is
wider than the gap of 1 m, the rock stays short of the design, and both walls were scanned at 1.2 m.

**What it did.** The middle panel is `within limit`, at 0.184 m and 99% scanned, with no warning.
It's flagged at 0.600 m once the footwall's points are taken out of the scan. So is the hanging wall
if the plan gives it in one piece. With the points placed otherwise, it also cleared a 1 m panel
that was scanned at 0.5 m, a 2 m panel at 0.8 m, and a 3 m panel at 1.4 m.

### 2. A copy can keep a boss from getting their mail

**Input.** The example plan and scan, with `"copy_to": ["ground@mine.example",
"captain@mine.example"]`. The relay offers PIPELINING, and holds its replies until it has handled
the whole group of commands, as RFC 2920 allows. When it comes to `RCPT TO:<ground@mine.example>`,
it hangs up. Or it takes 65 s to check that address, and then answers 450.

**Right answer.** Ana gets her mail alone, and the copies get `COULD NOT COPY` lines. That's rule
13, and NOTES.md promises a second try if the relay hears who a mail is for and takes it for nobody.
The program does so when the same relay sends each reply at once.

**What it did.** Ana's mail, which has the flagged wall, was tried once and reached nobody. It exits
with 1, and says `COULD NOT MAIL Ana Reyes about Hanging wall, Footwall: the session with the relay
broke off at the sender stage`, which doesn't point to the copy. With the relay that hangs up,
`--only "Ana Reyes"` fails in the same way, and a plan with no `copy_to` gets her mail through.

### For the owner to decide

Each of these was seen, with exit 0. The limit is 0.5 m, unless it's the example's.

README.md doesn't spell these out:
- **A scan that's cut off inside its last number is accepted.** Give the example a floor that broke
  0.1 m, and end the file at `5005.8750,8011.8750,12`. The floor is `OVER LIMIT` at 1.635 m.
  Should a point 1,200 m away be refused?
- **A first line of `# y,x,z` is skipped as a comment.** In a 10 m cube at the grid's origin, a
  hanging wall that broke 1 m was cleared, and the north end was flagged in its place.
- **A bend of under 30 degrees isn't a corner.** A missed panel 3 m wide is cleared, as 80% scanned,
  if the panels beside it bend in by 25 degrees, stand 0.3 m short and were scanned at 0.05 m. At
  35 degrees it needs a rescan.
- **Walls that taper by over 30 degrees aren't across from each other.** At 31 degrees, a missed
  hanging wall is cleared, as 100% scanned, by footwall rock that stands 60% of the way across. At
  29 degrees it's "not scanned".
- **Points just in front of a broken wall water it down,** as mesh or an older scan would give. A
  wall that broke 0.6 m reads 0.323 m with as many points again 0.1 m short of its design.
- **Time grows with the number of walls.** Fifty million points took 8 s on 6 walls, and 66 s on 52.

README.md or NOTES.md gives these, and earlier tickets settled some of them:
- An unassigned wall that's over its limit is mailed to nobody, even with `copy_to`. Writing its
  boss as "ana" for "Ana" is enough. The report says so, but her subject says that none is over.
- A captain who's in `bosses`, even with no wall, gets no copies. That's NOTES.md's open question.
- A wall is cleared on half a scan. With only its lower 7 m of 15 m scanned, one is cleared at
  0.100 m, whatever fell out above. Three points clear a wall that's 2 m square.
- A back that broke 1 m is cleared at 0.000 m if its `outward` is backward and there's no floor.
- A slough 3 m deep in a 5 m pillar goes to the other side. Its own is cleared at 0.100 m, for 0.777.
- In a 3 m vein, footwall rock that stands 2.2 m across clears a missed hanging wall. If it runs
  0.05 m past that wall's design, and was scanned more densely, a break of 0.6 m reads 0.116 m.
- Muck that's drawn 6 m high over a scanned slough 2 m deep hides it, and the wall is cleared at
  0.200 m. With 6 m of real muck left out of the plan, a break of 0.6 m is cleared at 0.497 m.

## 2027-01-07, of c3cd55a: three more bugs

The code hasn't changed since the review above, so its two bugs still stand. Tried on the built
program, where that review didn't look:
- 1,500 generated stopes that dip and plunge, most with muck or a cross-cut, against their true
  overbreak. One wall was wrongly cleared, at 0.484 m for 0.503.
- 1,500 with a missed end or back, and 1,400 narrow veins of four outlines, scanned in four
  patterns. Some of their figures were off, which led to bugs 1 and 2.
- 200 stopes that were turned, mirrored, reordered and moved to seven-digit coordinates. No ELOS
  moved by more than 0.01 m, leaving aside the floors, which were under muck.
- TLS on port 465, AUTH LOGIN, a relay with no EHLO or with replies that aren't UTF-8, a cap on
  recipients, 1,200 copies, very long names, and a signal while sending. Nothing was wrong.
- Closed and full outputs, scans that are piped, doubled, zipped or in UTF-16, decimal commas, odd
  flags, and odd numbers and nulls in the plan. Nothing was wrong.

The limit is 0.5 m in all that follows, and each run exited with 0.

### 1. The far wall's rock clears a whole wall, if the scan's rows run diagonally

**Input.** A vein that's 3 m wide. Both walls run from 0 to 18 in y and z. The footwall is at x = 0,
with `outward` [-1, 0, 0], and the hanging wall is at x = 3, with [1, 0, 0]. The scan has:
- the hanging wall at (3.6, 0.9i, 0.9j), for every i and j from 0 to 20 whose sum is even. That's a
  square grid with points 1.27 m apart, turned by 45 degrees;
- rock left on the footwall at (2.4, 0.9i + 0.7, 0.9j + 0.2), for those with i and j up to 19.

**Right answer.** The hanging wall broke 0.600 m, and is over its limit (SPEC.md, and rules 2 and 3
in NOTES.md). This is inside README.md's limit for the far wall's rock: the opening of 1.2 m is
wider than the gap of 1 m, the rock stays short of the design, and both walls were scanned equally,
at under 1.4 m.

**What it did.** The hanging wall is `within limit`, at 0.384 m and 100% scanned, with no warning.
It's flagged at 0.600 m without the footwall's points, or with both grids upright at 1.3 m. Unlike
the narrow panel above, the wall's size doesn't help: one that's 36 m by 27 m reads 0.356 m. Of 200
scans at 1.3 or 1.4 m that were turned and shifted at random, 18 cleared it, the lowest at 0.289 m.
None of 300 at 1 to 1.2 m did.

### 2. A raise near an end clears that end, though the scan missed it

**Input.** A box with all six walls in the plan, from x = 0 to 3, and 0 to 12 in y and z. It has a
raise 1 m from the south end, which is at y = 0, entered as README.md says:

    "drives": [{"name": "Raise", "from": [1.5, 1, 0], "to": [1.5, 4, 0], "width": 3, "height": 12}]

The scan has only the side walls, which both stand 0.6 m short: x = 0.6 and x = 2.4, for every y and
z in 0.05, 0.15, … 11.95. No point is on either end.

**Right answer.** The south end isn't cleared (rule 6). This is inside README.md's limit for a
corner, even with what's hidden taken as not scanned: the side walls' rock is flat, and most of its
points are nearer their own wall than any other. NOTES.md says that such rock is only looked for
within 3 m, but README.md has no such limit.

**What it did.** The south end is `within limit`, at 0.000 m, 99% scanned and 0% hidden. The north
end `needs rescan`, at 0%, and so does the south end if the plan has no raise. With no raise, it's
also cleared if the scan has no points from y = 0.5 to 4.5.

### 3. A few narrow holes flag a wall that didn't break

**Input.** One wall at x = 10, from y = 0 to 12 and z = 0 to 15, with `outward` [1, 0, 0]. The scan
has a point at every y and z in 0.05, 0.15, and so on. The rock stands 0.05 m short, at x = 9.95.
But where y and z are both among 0.75, 2.25, 3.75, …, the point is down a drill hole, at x = 11.2.
That's 80 points of 18,000.

**Right answer.** The holes hold at most 0.96 m3, so ELOS is 0.006 m, and the wall is within its
limit (rules 1 and 3). NOTES.md warns that a far point is never left out, and its rule on clutter
allows this answer. But nothing warns that one point can stand for 2 m2 of a fully scanned wall.

**What it did.** The wall is `OVER LIMIT`, at 0.988 m and 100% scanned, which its mail gives as
177.8 m3. With the rock at x = 10.001, so that more of it is gone, it's cleared at 0.007 m.

### For the owner to decide

README.md doesn't spell these out:
- **One speck in front of a shadow can clear a wall.** A wall that broke 0.6 m, with its lower 9 m
  of 15 m scanned, is flagged. One more point, 1.5 m in front of its upper part, clears it at 0.495.
- **Dust can pass for a scan.** In a stope of 10 by 12 by 15 m, 400 points scattered through the air
  clear a missed wall, as 55% scanned.
- **Dust is slow.** 200 such points take a stope of 30 by 40 by 80 m from 0.8 s to 17 s, and one of
  60 by 100 by 100 m from 3 s to 77 s.
- **Where two panels overlap in one plane, the first in the plan gets the slough.** With 4 m shared
  and a slough there, both broke 0.670 m. The second is cleared at 0.100 m, whichever it is. Should
  such a plan be refused?

README.md or NOTES.md gives these, and the review above doesn't list them:
- A slough 3 m deep and 1.5 m wide, beside a step of 4 m, goes to the step's face. Its own wall is
  cleared at 0.225 m, for 0.79.
- In a 3 m vein, a missed hanging wall is cleared, as 85% scanned, by footwall bumps that are 1.5 m
  across and stand 1.8 m out.
- Muck that's drawn level, but is heaped 4.5 m higher against a wall that broke 0.6 m, clears that
  wall at 0.401 m.
- A footwall whose lower half stands 2 m across a 3 m vein is flagged at 0.600 m, for 0.300.
- A cross-cut that the plan leaves out flags a wall that broke 0.1 m, at 1.027 m.
