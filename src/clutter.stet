// Finds the scanned points that stand in front of a wall and aren't part of it.
//
// A cable bolt, or a floor or far wall that the plan leaves out, gives points that look like rock
// left short of the design. Mixed in with the wall's own points, they would hide its overbreak.
// They can be told from a ledge of real rock because the wall shows behind them on every side.
import ./grid { Grid }
import ./overbreak { Depth }
import ./window { Window }

const reach = 1.0        // How far around a patch to look, in metres.
const min_gap_mm = 1000  // The wall has to be more than this far behind a point of clutter.

// Returns the patches that are clutter. `depths` has the depth of each patch that has one, and
// `rock` is the same without those that are down holes.
pub fn clutter_patches(grid: Grid, depths: [Depth?], rock: [Depth?]) -> List<Int> {
  require depths.size == grid.size(), rock.size == grid.size()

  // Lost rock is never taken for clutter.
  claim every patch in result { depths.get(patch) is some(some(depth)) and depth <= 0 }

  is_surrounded = List.filled_by(depths.size, patch => {
    depths[patch] is some(depth) and depth <= 0 and diagonals(grid, patch)
      .all(diagonal => { diagonal.any(near => is_behind(rock[near.patch], depth)) })
  })

  var clutter = List<Int>()
  for patch, found in depths {
    depth = found else continue
    if depth > 0 { continue }

    // At the wall's rim nothing can be surrounded, so there it's enough to be level with clutter.
    is_clutter = is_surrounded[patch] or diagonals(grid, patch).any(diagonal => {
      diagonal.any(near => is_surrounded[near.patch] and is_level(depths[near.patch], depth))
    })

    if is_clutter { clutter.push(patch) }
  }

  clutter
}

// Unlike the other rules, this one doesn't look along the patch's own row and column. window.stet
// shows the difference.
fn diagonals(grid: Grid, patch: Int) -> [Window; 4] { grid.around(patch, reach).diagonals() }

fn is_behind(other: Depth?, depth: Depth) -> Bool {
  other is some(found) and found - depth > min_gap_mm
}

fn is_level(other: Depth?, depth: Depth) -> Bool {
  other is some(found) and (found - depth).abs() <= min_gap_mm / 2
}
