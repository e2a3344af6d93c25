# Notes

## Open questions
None.

## Rules that must always hold
1. A wall's overbreak is the volume beyond its design divided by its area, and is never negative.
   Both leave out the patches that muck or a drive hides.
2. Rock left short of the design never cancels rock lost beyond it, even from across the opening,
   within the limit that README.md gives, however the walls are divided or the scan's rows run.
3. A wall is flagged exactly when its overbreak exceeds the limit of the blast design that it was
   fired under.
4. A shift boss receives only the walls assigned to them, with those over their limit first. That
   holds even for one who's in `copy_to`, or has no wall.
5. Every surveyed wall reaches its boss or the unassigned list. If its mail didn't go, I'm told.
6. A wall that the scan missed is never reported as being within its limit, as far as README.md
   says that a miss can be told.
7. A wall whose scan is only a point or a line is never reported as being within its limit.
8. A plan that's refused mails nobody.
9. Adding or removing hidden points never changes any wall's figures or verdict.
10. A wall that's more than half hidden is never cleared, and still reaches its boss or the
    unassigned list.
11. A plan with no muck and no drives has nothing about hiding in its report or its mails, and is
    measured over its whole walls.
12. A mail with no wall over its limit is never copied.
13. Whatever the relay does over a copy's address, the boss gets their mail once, if it would take
    that mail alone. I'm told of each copy that didn't go.
14. A plan with nobody to copy has nothing about copies in its report or its mails.
15. A few points down holes never stand for the densely scanned rock around them, within the limit
    that README.md gives.

## Other rules
- Each plan carries its own limits, so a revised blast design needs a new name, and an old plan
  keeps the limits that it was fired under.
- The unassigned list is printed, and not mailed.
- Points carry no wall's name. Each goes to the nearest designed wall.
- A point's depth is rounded to a millimetre, and a limit can't be finer than that. A wall that's
  exactly on its limit isn't flagged.
- A point that lies outside the outline of its nearest wall, as in a corner, is left out, and the
  report counts those. But a point beyond the nearest wall that it's square to counts for that wall,
  unless the outline is at most half as far. So a slough beside a step in the design is counted, if
  it's wider than the step is high.
- No point is left out for being far beyond the design, so clean a scan of stray returns first.
- A patch with points beyond the design takes their mean, whatever else is on it. Otherwise it takes
  its outermost point. On a wall that's over 100 m across, patches grow so that 1,000 span it.
- A point short of the design is ignored as clutter, such as a cable bolt, if within about 1 m on
  every side the wall shows more than 1 m behind it. So are the short points near it at its depth.
- A hole is over 0.1 m behind the rock that closes around it, on each side that has any points. It
  isn't one if, within 1.5 m, a point that's at least half as deep has no other within 0.3 m.
- The wall across from a point is the nearest that faces its own, to within 30 degrees. One at more
  of an angle is around a corner. Its rock is looked for within 3 m of where that rock, if it ran on
  from the point, would be as far from both designs. That place must be within 1.5 m of its outline.
  If a point beside the one in question is over 0.075 m in front of it, "level" allows a further
  half of the distance run. Rock over 0.1 m in front of that wall's own only counts from 0.3 m past
  that place, and for 3 m on. Past that, it's followed for as long as the scan doesn't show that
  wall on every side of its line.
- A wall shows on every side of a point if it does in all four quarters, within 1.5 m. Behind the
  point, it's also enough that its six nearest points within 2 m enclose it.
- A short point that neither wall surrounds, as on a scan's edge, goes with the nearest point that
  one does, on any panel, if that's level to within README.md's gap and that wall shows near both.
  That point must be within 3 m if it's trusted, and 4 m if it's doubtful. Failing that, where both
  walls show, it's trusted only if the far wall is at most half as far off.
- A patch counts as scanned if a patch with a point is within 1 m. A wall that's under half scanned
  is still flagged if it's over its limit, and is otherwise listed as "needs rescan".
- Clutter, doubtful points and those in a corner don't make a strip of points any wider. A spread of
  exactly 0.25 m still fits it. Patches that one straight line runs through count as a line too,
  even on a wall so large that their middles spread wider.
- A wall with no points, or only doubtful ones, is listed to its boss as "not scanned", unless it's
  "mostly hidden".
- A point that muck or a drive hides is counted as hidden even if it's outside every outline. One
  that would go to a hidden patch is too, and no other wall gets it.
- A patch that both muck and a drive hide is the muck's. Each area in a mail is the wall's area
  times that share of its patches.
- A wall whose patches are all hidden has no figures, even if a point on its very rim isn't hidden.
- Muck's points make no plane if they're within a thousandth of a millimetre of one line.
- Apart from flagged walls coming first, walls keep the plan's order.
- Names must match exactly. A plan is refused if it has no walls, an unknown field or blast design,
  a blank or repeated name, two bosses with one address, or a wall too thin to hold a patch. So a
  wall with no boss leaves `boss` out, and doesn't make it "". A drive may share a wall's name.
- `--only` with a boss who has no walls sends nothing, and exits with 0.
- `outward` must be within 60 degrees of square to its wall. It's never turned around.
- In checking what's behind a wall, distances are rounded to a millimetre, and areas are exact.
  The wall that's named as behind is the one that's met first over the most of the refused area.
  The two reasons to refuse a plan add up, so 30% of a wall for each is enough. Hidden parts count.
- A scan is refused if any line is damaged, or if none of its points is left on a wall once the
  hidden ones are dropped. Then the message counts that scan's hidden points, if it has any. Blank
  lines, and those that begin with `#`, are skipped.
- A coordinate over 100,000,000 m is refused, since no grid has one.
- A boss's address in `copy_to` is known whatever its case, and is still in the Cc of their own
  mail. Once that mail is confirmed for them, the copy counts as sent, for the exit code too.
  Leaving the address off another boss's mail doesn't change the exit code.
- Each mail is tried once, and one that fails doesn't hold up the rest. But if the relay takes a
  copied mail for nobody, at any step from its sender on, it's tried once more, for the boss alone
  and with no Cc. A mail that the relay may have taken is never tried again.
- If the relay refuses a boss, the copies still go. Each copy that didn't go has its own line, even
  if the boss's mail didn't either. One that wasn't confirmed begins with `MAY NOT HAVE COPIED`.
- The report is printed before any mail is sent, and nothing is sent if it can't be printed.
