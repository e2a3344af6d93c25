# Notes

## Open questions
None.

## Rules that must always hold
1. A wall's overbreak is the volume beyond its design divided by its area, and is never negative.
   Both leave out the patches that muck or a drive hides.
2. Rock left short of the design never cancels rock lost beyond it, even from across the opening,
   within the limits that README.md gives, however the walls are divided or the scan's rows run.
3. A wall is flagged exactly when its overbreak exceeds the limit of the blast design that it was
   fired under.
4. A wall is never cleared if more than half of it is hidden, if its scan is only a point or a line,
   or if the scan missed it, as far as README.md says that a miss can be told.
5. Adding or removing hidden points never changes any wall's figures or verdict.
6. A few points down holes never stand for the densely scanned rock around them, within the limits
   that README.md gives.
7. A shift boss receives only the walls assigned to them, with those over their limit first. That
   holds even for one who's in `copy_to`, or has no wall.
8. Every surveyed wall reaches its boss or the unassigned list, whatever its verdict. Whoever runs
   the program is told of each mail and each copy that didn't go.
9. A mail with no wall over its limit is never copied.
10. Whatever the relay does over a copy's address, the boss gets their mail once, if it would take
    that mail alone.
11. A plan that's refused mails nobody.

## Other rules
These are the rules that neither SPEC.md nor README.md gives. They use README.md's terms.

### The plan
- Each plan carries its own limits, so a revised blast design needs a new name, and an old plan
  keeps the limits that it was fired under. A limit can't be finer than a millimetre.
- Names must match exactly. A plan is refused if it has no walls, an unknown field or blast design,
  a blank or repeated name, two bosses with one address, or a wall too thin to hold a patch. So a
  wall with no boss leaves `boss` out, and doesn't make it "". A drive may share a wall's name.
- `outward` must be within 60 degrees of square to its wall. It's never turned around.
- In checking what's behind a wall, distances are rounded to a millimetre, and areas are exact.
  The wall that's named as behind is the one that's met first over the most of the refused area.
  The two reasons to refuse a plan add up, so 30% of a wall for each is enough. Hidden parts count.
- Muck's points make no plane if they're within a thousandth of a millimetre of one line.

### Scans and points
- A scan is refused if any line is damaged, or if none of its points is left on a wall once the
  hidden ones are dropped. Then the message counts that scan's hidden points, if it has any. Blank
  lines, and those that begin with `#`, are skipped.
- A coordinate over 100,000,000 m is refused, since no grid has one.
- A point that lies outside the outline of its nearest wall, as in a corner, is left out, and the
  report counts those. But a point beyond the nearest wall that it's square to counts for that wall,
  unless the outline is at most half as far. So a slough beside a step in the design is counted, if
  it's wider than the step is high.
- A point that muck or a drive hides is counted as hidden even if it's outside every outline.

### Patches
- A point's depth is rounded to a millimetre. A patch with no point beyond the design takes the
  depth of its outermost one.
- On a wall that's over 100 m across, patches grow so that 1,000 span it.
- The 1 m that a point scans is measured from the middle of its patch to the middles of the others.
- Clutter, doubtful points and those in a corner don't make a strip of points any wider. A spread of
  exactly 0.25 m still fits it. Patches that one straight line runs through count as a line too,
  even on a wall so large that their middles spread wider.
- A patch that both muck and a drive hide is the muck's. Each area in a mail is the wall's area
  times that share of its patches.
- A wall whose patches are all hidden has no figures, even if a point on its very rim isn't hidden.

### Clutter and holes
- For a point to be clutter, the wall behind it must show within about 1 m, in all four diagonal
  directions. Points in its own row or column of patches don't count. Short points that are near
  clutter, and at its depth, are clutter too.
- A hole is over 0.1 m behind the rock that closes around it, on each side that has any points. It
  isn't one if, within 1.5 m, a point that's at least half as deep has no other within 0.3 m.

### Doubtful points
- A point's far wall is the nearest one that faces its own wall, to within 30 degrees.
- A wall shows on every side of a point if it has points in all four quarters around it, within
  1.5 m. For the point's own wall, it's also enough that the six nearest points behind it, within
  2 m, enclose it.
- On a scan's edge, neither wall shows on every side. A short point there is judged like the nearest
  point, on any panel, that a wall does surround, provided that:
  - their depths differ by no more than the gap;
  - that wall shows near both of them; and
  - they're at most 3 m apart if the other point is trusted, or 4 m if it's doubtful.
- If that doesn't settle it, and both walls show near the point, it's trusted only if the far wall
  shows at most half as far from it as its own wall does.

### Corners
Two walls make a corner if they're more than 30 degrees from parallel. These rules call them the end
and the side, and decide whether a point that went to the end is really on the side's rock.
- Draw a line from the point, parallel to the side and straight out of the corner. Its *start* is
  the place on it that's as far from the end's design as from the side's.
- The point is the side's rock if the side has a point within 3 m of the start that's level with the
  line. The start must be within 1.5 m of the side's outline.
- Level means within 0.1 m. If a neighbouring point on the end is over 0.075 m further into the
  opening, the rock is taken to slope, and half of the distance to the start is allowed as well.
- A patch of the side may also hold a point that's over 0.1 m in front of its own rock. Such a point
  only counts from 0.3 m to 3.3 m past the start.
- Further out, the line is followed through whatever is hidden or in shadow. The search ends where
  the scan shows the side all around the line.

### The report and the mails
- Apart from flagged walls coming first, walls keep the plan's order.
- Nothing is sent if the report can't be printed. A mail that fails doesn't hold up the rest.
- `--only` with a boss who has no walls sends nothing, and exits with 0.
- A boss's address in `copy_to` is still in the Cc of their own mail, whatever its case. Once that
  mail is confirmed for them, the copy counts as sent, for the exit code too. Leaving the address
  off another boss's mail doesn't change the exit code.
- If the relay refuses a boss, the copies still go. Each copy that didn't go has its own line, even
  if the boss's mail didn't either. One that wasn't confirmed begins with `MAY NOT HAVE COPIED`.
