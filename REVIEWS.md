# Reviews

## 2027-01-07, of 8ca8055: two bugs

Tried on the built program:
- 300 generated stopes with chamfers, arches and bends, against their true overbreak. Scanned all
  over, no wall was wrongly flagged, or cleared at much less than it broke.
- Narrow veins that are cut into panels, and missed walls beside a bend or across a taper.
- Scans and plans with a byte order mark, CRLF, odd headers and numbers, repeated keys or points,
  and a last line that's cut short. Odd names and addresses.
- A real socket that gives a copy 17 kinds of answer, with and without pipelining, or stalls on it.
- 50 million points, walls 100 m square, 900 walls, and outlines with 2,000 corners.

### 1. The far wall's rock clears a narrow panel that's over its limit

**Input.** A vein that's 3 m wide, with a limit of 0.5 m. Every wall runs from z = 0 to 12. The
footwall is at x = 0, from y = 0 to 12, with `outward` [-1, 0, 0]. The hanging wall is at x = 3, with
`outward` [1, 0, 0], in three panels: y = 0 to 5, 5 to 7, and 7 to 12. The scan has:
- the hanging wall at x = 3.6, for every y and z in 0, 1.2, … 12;
- rock left on the footwall at x = 2.4, for every y and z in 0.6, 1.8, … 11.4.

**Right answer.** All three panels broke 0.600 m, and are over their limit (SPEC.md, and rules 2 and
3 in NOTES.md). This is inside README.md's limit for the far wall's rock: the opening of 1.2 m is
wider than the gap of 1 m, the rock stays short of the design, and both walls were scanned at 1.2 m.

**What it did.** The middle panel is `within limit`, at 0.184 m and 99% scanned, with no warning.
It's flagged at 0.600 m once the footwall's points are taken out of the scan. So is the hanging wall
if the plan gives it in one piece. With the points placed otherwise, it also cleared a 1 m panel
that was scanned at 0.5 m, a 2 m panel at 0.8 m, and a 3 m panel at 1.4 m.

### 2. A copy can keep a boss from getting their mail

**Input.** The example plan and scan, with `"copy_to": ["ground@mine.example",
"captain@mine.example"]`. The relay offers PIPELINING, and holds its replies until it has handled
the whole group of commands, as RFC 2920 allows. When it comes to `RCPT TO:<ground@mine.example>`,
it hangs up. Or it takes 65 s to check that address, and then answers 450.

**Right answer.** Ana gets her mail alone, and the copies get `COULD NOT COPY` lines. That's rule
13, and NOTES.md promises a second try if the relay hears who a mail is for and takes it for nobody.
The program does so when the same relay sends each reply at once.

**What it did.** Ana's mail, which has the flagged wall, was tried once and reached nobody. It exits
with 1, and says `COULD NOT MAIL Ana Reyes about Hanging wall, Footwall: the session with the relay
broke off at the sender stage`, which doesn't point to the copy. With the relay that hangs up,
`--only "Ana Reyes"` fails in the same way, and a plan with no `copy_to` gets her mail through.

### For the owner to decide

Each of these was seen, with exit 0. The limit is 0.5 m, unless it's the example's.

README.md doesn't spell these out:
- **A scan that's cut off inside its last number is accepted.** Give the example a floor that broke
  0.1 m, and end the file at `5005.8750,8011.8750,12`. The floor is `OVER LIMIT` at 1.635 m.
  Should a point 1,200 m away be refused?
- **A first line of `# y,x,z` is skipped as a comment.** In a 10 m cube at the grid's origin, a
  hanging wall that broke 1 m was cleared, and the north end was flagged in its place.
- **A bend of under 30 degrees isn't a corner.** A missed panel 3 m wide is cleared, as 80% scanned,
  if the panels beside it bend in by 25 degrees, stand 0.3 m short and were scanned at 0.05 m. At
  35 degrees it needs a rescan.
- **Walls that taper by over 30 degrees aren't across from each other.** At 31 degrees, a missed
  hanging wall is cleared, as 100% scanned, by footwall rock that stands 60% of the way across. At
  29 degrees it's "not scanned".
- **Points just in front of a broken wall water it down,** as mesh or an older scan would give. A
  wall that broke 0.6 m reads 0.323 m with as many points again 0.1 m short of its design.
- **Time grows with the number of walls.** Fifty million points took 8 s on 6 walls, and 66 s on 52.

README.md or NOTES.md gives these, and earlier tickets settled some of them:
- An unassigned wall that's over its limit is mailed to nobody, even with `copy_to`. Writing its
  boss as "ana" for "Ana" is enough. The report says so, but her subject says that none is over.
- A captain who's in `bosses`, even with no wall, gets no copies. That's NOTES.md's open question.
- A wall is cleared on half a scan. With only its lower 7 m of 15 m scanned, one is cleared at
  0.100 m, whatever fell out above. Three points clear a wall that's 2 m square.
- A back that broke 1 m is cleared at 0.000 m if its `outward` is backward and there's no floor.
- A slough 3 m deep in a 5 m pillar goes to the other side. Its own is cleared at 0.100 m, for 0.777.
- In a 3 m vein, footwall rock that stands 2.2 m across clears a missed hanging wall. If it runs
  0.05 m past that wall's design, and was scanned more densely, a break of 0.6 m reads 0.116 m.
- Muck that's drawn 6 m high over a scanned slough 2 m deep hides it, and the wall is cleared at
  0.200 m. With 6 m of real muck left out of the plan, a break of 0.6 m is cleared at 0.497 m.
