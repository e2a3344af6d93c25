// What the scan shows of a wall, for the rules that compare its points with other walls'.
import ./face { Face }
import ./grid { Grid }
import ./holes
import ./overbreak { Depth }
import ./surface { Surface }
import ./vector { Vec3 }

// No search from a point finds anything on a panel that's further off than this many metres.
const panel_reach = 4.0

// A designed wall, with the depth of each patch that was given a point, and of its innermost one.
pub type Sheet {
  pub readonly face: Face,
  pub readonly grid: Grid,
  pub readonly depths: List<Depth?>,
  pub readonly rock: List<Depth?>,  // The same, without those that are down holes.
  pub readonly innermost: List<Depth?>,
  pub readonly least_depth: Depth?,  // That of the wall's innermost point.
}

pub fn Sheet.new(face: Face, surface: Surface) -> Sheet {
  claim result.depths == surface.depths()

  depths = surface.depths()
  Sheet {
    face,
    grid: surface.grid,
    rock: holes.without_holes(surface.grid, depths),
    depths,
    innermost: surface.innermost,
    least_depth: surface.innermost.filter_map(depth => depth).min(),
  }
}

// Returns where the patch's rock is, if it has any.
pub fn Sheet.point(self, patch: Int) -> Vec3? {
  @face.point_at(@grid.middle_of(patch), F64(try @depths[patch]) / 1000.0)
}

// Returns the other walls near the point that look the same way as this one, and whose design steps
// from its own by at most `max_step` millimetres there.
pub fn panels_beside(sheets: [Sheet], wall: Int, point: Vec3, max_step: F64) -> List<Int> {
  face = sheets[wall].face
  var panels = List<Int>()
  for index, other in sheets {
    if index == wall or not other.face.looks_with(face) { continue }
    spot = other.face.spot_of(point)
    if not other.face.is_near(spot, panel_reach) { continue }
    nearest = other.grid.middle_of(other.grid.patch_at(spot))
    step = face.depth_of(other.face.point_at(nearest, 0.0))
    if step.abs() * 1000.0 <= max_step { panels.push(index) }
  }

  panels
}
