// Finds the patches whose points went down a narrow hole in a wall, such as a drill hole.
//
// A wall that shows behind a point is what gives away clutter and the far wall's rock. The bottom
// of a hole isn't the wall, though. It can be told from a sparse scan of one because rock closes
// tightly around it, and has many more points.
import ./grid { Grid, patch_size }
import ./overbreak { Depth }
import ./window { quarter_of }

const collar_reach = 0.3  // Rock closes around a hole within this many metres.
const min_drop_mm = 100   // A hole is more than this far behind that rock.
const reach = 1.5         // How far around a hole to count points, in metres.
const rock_per_hole = 10  // There, the rock has at least this many patches for each of a hole's.

// How many patches the square within `reach` of a hole has along each side, at most.
const square_side = 2 * (reach / patch_size).round().to_int_clamped(0, 1000) + 1

// With more holes than this, the rest of that square is too small to have enough rock. This isn't
// only a shortcut, since the bottom of a shallower hole can count as rock too.
const max_holes = square_side * square_side / (rock_per_hole + 1)

// Takes the depth of each patch that has one, and leaves out those that are down holes.
pub fn without_holes(grid: Grid, depths: [Depth?]) -> List<Depth?> {
  require depths.size == grid.size()

  drops = List.filled_by(depths.size, patch => drop_at(grid, depths, patch))
  List.filled_by(depths.size, patch => {
    if is_hole(grid, depths, drops, patch) { none } else { depths[patch] }
  })
}

// `drops` has what `drop_at` returns for each patch.
fn is_hole(grid: Grid, depths: [Depth?], drops: [Int?], patch: Int) -> Bool {
  (some(depth), some(drop)) = (depths[patch], drops[patch]) else return false
  if drop <= min_drop_mm { return false }

  // Holes and rock are both judged from halfway down this one.
  half = drop / 2
  var holes = 0, rock = 0
  near = grid.around(patch, reach)
  for up in near.bottom..near.top {
    for across in near.left..near.right {
      other = near.patch_at(across, up)
      found = depths[other] else continue
      is_rock = depth - found > half
      if is_rock { rock += 1 }
      match drops[other] {
        some(other_drop) => if other_drop > half { holes += 1 }

        // A deep point with nothing near it shows that the wall itself is back there.
        none => if not is_rock { return false }
      }

      if holes > max_holes { return false }
    }
  }

  rock >= holes * rock_per_hole
}

// Returns how many millimetres the patch is behind the rock that closes around it, or 0 if none
// does. A side that has no points at all, as at the wall's rim, is passed over. Returns none unless
// the patch has a point, and another within `collar_reach`.
fn drop_at(grid: Grid, depths: [Depth?], patch: Int) -> Int? {
  depth = try depths[patch]
  var drops: [Int?; 4] = [none; 4]
  collar = grid.around(patch, collar_reach)
  for up in collar.bottom..collar.top {
    for across in collar.left..collar.right {
      other = collar.patch_at(across, up)
      found = depths[other] else continue
      if other == patch { continue }
      quarter = quarter_of(across, up)
      drops[quarter] = max(drops[quarter] else 0, depth - found)
    }
  }

  var least: Int? = none
  for each in drops {
    if each is some(drop) { least = min(least else drop, drop) }
  }

  drop = try least
  is_open = drop > 0 and drops.has(none) and grid.around(patch, reach).any(near => {
    near.patch != patch
      and depths[near.patch] is not none
      and drops[quarter_of(near.across, near.up)] is none
  })

  if is_open { 0 } else { drop }
}
