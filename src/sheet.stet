// What the scan shows of a wall, for the rules that compare its points with other walls'.
import ./face { Face }
import ./grid { Grid }
import ./holes
import ./overbreak { Depth }
import ./surface { Surface }
import ./vector { Vec3 }

// No search from a point goes on to a panel that's further off than this many metres.
const panel_reach = 4.0

// A length that's compared with patches' depths. Any length that's a plain F64 is in metres.
pub type Millimetres = distinct F64

pub fn millimetres(metres: F64) -> Millimetres { Millimetres(metres * 1000.0) }

pub fn Millimetres.is_within(self, margin: Millimetres, other: Millimetres) -> Bool {
  F64(self - other).abs() <= F64(margin)
}

// A designed wall, with the depth of each patch that was given a point, and of its innermost one.
pub type Sheet {
  pub readonly face: Face,
  pub readonly grid: Grid,
  pub readonly depths: List<Depth?>,
  pub readonly rock: List<Depth?>,  // The same, without those that are down holes.
  pub readonly innermost: List<Depth?>,
  pub readonly least_depth: Depth?,  // That of the wall's innermost point.
}

pub fn Sheet.new(face: Face, surface: Surface) -> Sheet {
  claim result.depths == surface.depths()

  depths = surface.depths()
  Sheet {
    face,
    grid: surface.grid,
    rock: holes.without_holes(surface.grid, depths),
    depths,
    innermost: surface.innermost,
    least_depth: surface.innermost.filter_map(depth => depth).min(),
  }
}

// Returns where the patch's rock is, if it has any.
pub fn Sheet.point(self, patch: Int) -> Vec3? {
  @face.point_at(@grid.middle_of(patch), F64(try @depths[patch]) / 1000.0)
}

// Returns how far the point lies beyond the design, or short of it if that's negative.
pub fn Sheet.depth_of(self, point: Vec3) -> Millimetres { millimetres(@face.depth_of(point)) }

// Returns the patch that the point is square to, or else the nearest.
pub fn Sheet.patch_under(self, point: Vec3) -> Int { @grid.patch_at(@face.spot_of(point)) }

// Moves the point along the wall to the middle of a patch, keeping its depth.
pub fn Sheet.moved_to(self, point: Vec3, patch: Int) -> Vec3 {
  @face.point_at(@grid.middle_of(patch), @face.depth_of(point))
}

// Returns the other walls near the point that look the same way as this one, and whose design steps
// from its own by at most `max_step` there.
pub fn panels_beside(sheets: [Sheet], wall: Int, point: Vec3, max_step: Millimetres) -> List<Int> {
  face = sheets[wall].face
  var panels = List<Int>()
  for index, other in sheets {
    if index == wall or not other.face.looks_with(face) { continue }
    spot = other.face.spot_of(point)
    if not other.face.is_near(spot, panel_reach) { continue }
    nearest = other.grid.middle_of(other.grid.patch_at(spot))
    step = face.depth_of(other.face.point_at(nearest, 0.0))
    if millimetres(step.abs()) <= max_step { panels.push(index) }
  }

  panels
}
