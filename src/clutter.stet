// Finds the scanned points that stand in front of a wall and aren't part of it.
//
// A cable bolt, or a floor or far wall that the plan leaves out, gives points that look like rock
// left short of the design. Mixed in with the wall's own points, they would hide its overbreak.
// They can be told from a ledge of real rock because the wall shows behind them on every side.
import ./grid { Grid }
import ./holes
import ./overbreak { Depth }
import ./window { Window }

const reach = 1.0        // How far around a patch to look, in metres.
const min_gap_mm = 1000  // The wall has to be more than this far behind a point of clutter.

// Takes the depth of each patch that has one, and leaves out those that are clutter.
pub fn without_clutter(grid: Grid, depths: [Depth?]) -> List<Depth?> {
  require depths.size == grid.size()

  // Lost rock is never taken for clutter, and no depth is changed.
  claim result.size == depths.size
  claim every patch, depth in depths {
    result[patch] == depth or (result[patch] is none and depth is some(short) and short <= 0)
  }

  wall = holes.without_holes(grid, depths)
  is_surrounded = List.filled_by(depths.size, patch => {
    depths[patch] is some(depth) and depth <= 0 and diagonals(grid, patch)
      .all(diagonal => { diagonal.any(near => is_behind(wall[near.patch], depth)) })
  })

  // At the wall's rim nothing can be surrounded, so there it's enough to be level with clutter.
  List.filled_by(depths.size, patch => {
    depth = try depths[patch]
    is_clutter = depth <= 0
      and (is_surrounded[patch] or diagonals(grid, patch).any(diagonal => {
        diagonal.any(near => is_surrounded[near.patch] and is_level(depths[near.patch], depth))
      }))

    if is_clutter { none } else { depth }
  })
}

// Unlike the other rules, this one doesn't look along the patch's own row and column. window.stet
// shows the difference.
fn diagonals(grid: Grid, patch: Int) -> [Window; 4] { grid.around(patch, reach).diagonals() }

fn is_behind(other: Depth?, depth: Depth) -> Bool {
  other is some(found) and found - depth > min_gap_mm
}

fn is_level(other: Depth?, depth: Depth) -> Bool {
  other is some(found) and (found - depth).abs() <= min_gap_mm / 2
}
