# Notes

## Open questions
- **Does a blast design's limit change over time?** The spec speaks of the limit that a wall "was
  blasted under". Each stope's plan carries its own list of designs, and a design has one limit. So
  a revised design needs a new name, and an old plan keeps the limits that it was fired under.
- **Should the unassigned list be mailed to someone?** The spec names nobody, so it's printed for
  the engineer who runs the command.
- **Do the scanned points say which wall they're on?** A laser doesn't know, so they're taken to be
  bare coordinates, and each goes to the nearest designed wall.

## Rules that must always hold
1. A wall's overbreak is the volume beyond its design divided by its area, and is never negative.
2. Rock left short of the design never cancels rock lost beyond it.
3. A wall is flagged exactly when its overbreak exceeds the limit of the blast design that it was
   fired under.
4. A shift boss receives only the walls assigned to them, with those over their limit first.
5. Every surveyed wall reaches its boss or the unassigned list. If its mail didn't go, I'm told.
6. A wall that the scan missed is never reported as being within its limit.
