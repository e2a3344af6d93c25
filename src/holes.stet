// Finds the patches whose points went down a narrow hole in a wall, such as a drill hole.
//
// A wall that shows behind a point is what gives away clutter and the far wall's rock. The bottom
// of a hole isn't the wall, though. It can be told from a sparse scan of one because rock closes
// tightly around it, and has many more points.
import ./grid { Grid, quarter_of }
import ./overbreak { Depth }

const collar_reach = 0.3  // Rock closes around a hole within this many metres.
const min_drop_mm = 100   // A hole is more than this far behind that rock.
const reach = 1.5         // How far around a hole to count points, in metres.
const rock_per_hole = 10  // There, the rock has at least this many patches for each of a hole's.

// About 31 by 31 patches are within `reach`. Past this many holes, they can't include enough rock.
const max_holes = 31 * 31 / (rock_per_hole + 1)

// Takes the depth of each patch that has one, and leaves out those that are down holes.
pub fn without_holes(grid: Grid, depths: [Depth?]) -> List<Depth?> {
  require depths.size == grid.size()

  drops = List.filled_by(depths.size, patch => drop_at(grid, depths, patch))
  List.filled_by(depths.size, patch => {
    depth = try depths[patch]
    drop = drops[patch] else return depth
    if drop <= min_drop_mm { return depth }

    // Holes and rock are both judged from halfway down this one.
    half = drop / 2
    var holes = 0, rock = 0
    is_wall = grid.any_near(patch, reach, (other, _, _) => {
      found = depths[other] else return false
      is_rock = depth - found > half
      if is_rock { rock += 1 }

      // A deep point with nothing near it shows that the wall itself is back there.
      other_drop = drops[other] else return not is_rock
      if other_drop > half { holes += 1 }
      holes > max_holes
    })

    if is_wall or rock < holes * rock_per_hole { depth } else { none }
  })
}

// Returns how many millimetres the patch is behind the rock that closes around it, or 0 if none
// does. A side that has no points at all, as at the wall's rim, is passed over. Returns none unless
// the patch has a point, and another within `collar_reach`.
fn drop_at(grid: Grid, depths: [Depth?], patch: Int) -> Int? {
  depth = try depths[patch]
  var drops: [Int?; 4] = [none; 4]
  grid.for_each_near(patch, collar_reach, (other, across, up) => {
    found = depths[other] else return
    if other == patch { return }
    quarter = quarter_of(across, up)
    drops[quarter] = max(drops[quarter] else 0, depth - found)
  })

  var least: Int? = none
  for each in drops {
    if each is some(drop) { least = min(least else drop, drop) }
  }

  drop = try least
  is_open = drop > 0 and drops.has(none) and grid.any_near(patch, reach, (other, across, up) => {
    other != patch and depths[other] is not none and drops[quarter_of(across, up)] is none
  })

  if is_open { 0 } else { drop }
}
