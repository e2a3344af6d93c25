// Finds the scanned points that stand in front of a wall and aren't part of it.
//
// A cable bolt, or a floor or far wall that the plan leaves out, gives points that look like rock
// left short of the design. Mixed in with the wall's own points, they would hide its overbreak.
// They can be told from a ledge of real rock because the wall shows behind them on every side.
import ./grid { Grid }
import ./holes
import ./overbreak { Depth }

const reach = 1.0        // How far around a patch to look, in metres.
const min_gap_mm = 1000  // The wall has to be more than this far behind a point of clutter.

// Takes the depth of each patch that has one, and leaves out those that are clutter.
pub fn without_clutter(grid: Grid, depths: [Depth?]) -> List<Depth?> {
  require depths.size == grid.size()

  // Lost rock is never taken for clutter, and no depth is changed.
  claim result.size == depths.size
  claim every patch, depth in depths {
    result[patch] == depth or (result[patch] is none and depth is some(short) and short <= 0)
  }

  wall = holes.without_holes(grid, depths)
  is_surrounded = List.filled_by(depths.size, patch => {
    depths[patch] is some(depth) and depth <= 0 and quarters.all(quarter => {
      any_near(grid, patch, quarter, other => is_behind(wall[other], depth))
    })
  })

  // At the wall's rim nothing can be surrounded, so there it's enough to be level with clutter.
  List.filled_by(depths.size, patch => {
    depth = try depths[patch]
    is_clutter = depth <= 0
      and (is_surrounded[patch] or quarters.any(quarter => {
        any_near(
          grid,
          patch,
          quarter,
          other => is_surrounded[other] and is_level(depths[other], depth),
        )
      }))

    if is_clutter { none } else { depth }
  })
}

fn is_behind(other: Depth?, depth: Depth) -> Bool {
  other is some(found) and found - depth > min_gap_mm
}

fn is_level(other: Depth?, depth: Depth) -> Bool {
  other is some(found) and (found - depth).abs() <= min_gap_mm / 2
}

// The directions from a patch, as the signs of a step across the columns and along the rows.
const quarters = [(1, 1), (1, -1), (-1, 1), (-1, -1)]

fn any_near(grid: Grid, patch: Int, quarter: (Int, Int), matches: fn(Int) -> Bool) -> Bool {
  for up in 1..=(reach / grid.patch_height).round().to_int_clamped(0, grid.rows) {
    row = patch / grid.columns + up * quarter.1
    if not (0 <= row < grid.rows) { break }
    for across in 1..=(reach / grid.patch_width).round().to_int_clamped(0, grid.columns) {
      column = patch % grid.columns + across * quarter.0
      if not (0 <= column < grid.columns) { break }
      if matches(row * grid.columns + column) { return true }
    }
  }

  false
}
