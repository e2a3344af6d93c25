// The designed shape of a wall: a flat polygon in the mine grid, and the side that the rock is on.
import ./vector { Vec3 }

const max_warp = 0.05              // How far a corner may be from the wall's plane, in metres.
const min_outward_cosine = 0.5     // `outward` may be up to 60 degrees from square to the wall.
const min_parallel_cosine = 0.866  // Walls within 30 degrees of each other count as parallel.
const tolerance = 0.001            // A point this close to the outline, in metres, is on it.

pub table Problem | message: Str {
  no_area         | "its corners must enclose an area, and be listed in order around it"
  not_flat        | "its corners must be within 0.05 m of one plane"
  edges_cross     | "its edges cross, so list its corners in order around it"
  bad_outward     | "\"outward\" must point into the rock, within 60 degrees of square to the wall"
}

// A position in a wall's plane, in metres from a corner of the rectangle that encloses the wall.
pub data Spot { u: F64, v: F64 }
pub Spot is vector

pub data Edge { from: Spot, to: Spot }

pub type Face {
  origin: Vec3,
  u_axis: Vec3,
  v_axis: Vec3,
  normal: Vec3,  // It points into the rock.
  edges: List<Edge>,
  pub readonly width: F64,
  pub readonly height: F64,
  pub readonly area: F64,
}

// `corners` go around the wall in either direction. `outward` points roughly into the rock.
pub fn Face.new(corners: [Vec3], outward: Vec3) -> Face {
  // Working from one corner keeps the grid's large coordinates from swamping the wall's own size.
  first = corners.first() else fail Problem.no_area
  offsets = corners.map(corner => corner - first)
  var area_vector = vector.zero, centre = vector.zero, longest_edge = vector.zero
  for i, offset in offsets {
    next = offsets[(i + 1) % offsets.size]
    area_vector = area_vector + offset.cross(next) / 2.0
    centre = centre + offset / F64(offsets.size)
    if (next - offset).length() > longest_edge.length() { longest_edge = next - offset }
  }

  square = area_vector.unit() else fail Problem.no_area
  if offsets.any(offset => (offset - centre).dot(square).abs() > max_warp) { fail Problem.not_flat }
  cosine = square.dot(outward.unit() else fail Problem.bad_outward)
  if cosine.abs() < min_outward_cosine { fail Problem.bad_outward }
  normal = if cosine > 0.0 { square } else { -square }

  v_axis = normal.cross(longest_edge).unit() else fail Problem.no_area
  u_axis = v_axis.cross(normal)
  spots = offsets.map(offset => {
    Spot { u: (offset - centre).dot(u_axis), v: (offset - centre).dot(v_axis) }
  })

  (low, high) = bounds(spots)
  edges = edges_of(spots.map(spot => spot - low))
  if edges.any(a => edges.any(b => a.separates(b) and b.separates(a))) { fail Problem.edges_cross }

  Face {
    origin: first + centre + u_axis * low.u + v_axis * low.v,
    u_axis,
    v_axis,
    normal,
    edges,
    width: high.u - low.u,
    height: high.v - low.v,
    area: area_vector.length(),
  }
}

// Returns how far the point lies beyond the wall's plane, or short of it if that's negative.
pub fn Face.depth_of(self, point: Vec3) -> F64 { (point - @origin).dot(@normal) }

// Returns the spot in the wall's plane that the point is square to.
pub fn Face.spot_of(self, point: Vec3) -> Spot {
  Spot { u: (point - @origin).dot(@u_axis), v: (point - @origin).dot(@v_axis) }
}

// Returns the point that lies `depth` metres beyond the spot.
pub fn Face.point_at(self, spot: Spot, depth: F64) -> Vec3 {
  @origin + @u_axis * spot.u + @v_axis * spot.v + @normal * depth
}

pub fn Face.distance_to(self, point: Vec3) -> F64 {
  @depth_of(point).hypot(@gap_to(@spot_of(point)) else 0.0)
}

// Returns the other wall's outline, as it's seen square to this one.
pub fn Face.outline_of(self, other: Face) -> List<Spot> {
  other.edges.map(edge => @spot_of(other.point_at(edge.from, 0.0)))
}

// Returns how far beyond the spot the other wall's plane is. The walls mustn't be at an angle.
pub fn Face.depth_to(self, other: Face, spot: Spot) -> F64 {
  -other.depth_of(@point_at(spot, 0.0)) / @normal.dot(other.normal)
}

// Says whether the other wall's outline may overlap this one's, as it's seen square to this one.
pub fn Face.may_overlap(self, other: Face) -> Bool {
  half = Spot { u: other.width, v: other.height } / 2.0
  @is_near(@spot_of(other.point_at(half, 0.0)), half.dot(half).sqrt())
}

// Says whether the spot is within `metres` of the rectangle that encloses the wall, across and up.
pub fn Face.is_near(self, spot: Spot, metres: F64) -> Bool {
  -metres < spot.u < @width + metres and -metres < spot.v < @height + metres
}

// Says whether the walls look opposite ways, as a footwall and its hanging wall do.
pub fn Face.opposes(self, other: Face) -> Bool { @normal.dot(other.normal) < -min_parallel_cosine }

// Says whether the walls look the same way, as two panels of a hanging wall do.
pub fn Face.looks_with(self, other: Face) -> Bool {
  @normal.dot(other.normal) > min_parallel_cosine
}

// Says whether the walls are at an angle, as a footwall and an end are.
pub fn Face.is_angled_to(self, other: Face) -> Bool {
  @normal.dot(other.normal).abs() <= min_parallel_cosine
}

// Slides the point along this wall, straight away from one that's at an angle to it, until it's as
// far from that wall's plane as from this one's, and then `further` metres more.
pub fn Face.slide_from(self, other: Face, point: Vec3, further: F64 = 0.0) -> Vec3 {
  away = @normal * @normal.dot(other.normal) - other.normal
  metres = (@depth_of(point).abs() + other.depth_of(point)) / away.length() + further
  point + away * (metres / away.length())
}

// Returns the direction along this wall that leads into the rock of one that's at an angle to it.
pub fn Face.way_into(self, other: Face) -> Spot {
  Spot { u: other.normal.dot(@u_axis), v: other.normal.dot(@v_axis) }
}

// Says whether the spot is inside the wall's outline. One that's right on it may go either way.
pub fn Face.encloses(self, spot: Spot) -> Bool { is_inside(spot, @edges) }

// Returns how far outside the wall's outline the spot is, or none if it's inside or on it.
pub fn Face.gap_to(self, spot: Spot) -> F64? {
  if @encloses(spot) { return none }
  var gap = F64.infinity()
  for edge in @edges { gap = min(gap, edge.distance_to(spot)) }
  if gap > tolerance { gap } else { none }
}

pub fn edges_of(corners: [Spot]) -> List<Edge> {
  List.filled_by(corners.size, i => Edge { from: corners[i], to: corners[(i + 1) % corners.size] })
}

pub fn is_inside(spot: Spot, edges: [Edge]) -> Bool {
  edges.count(edge => edge.passes_right_of(spot)) % 2 == 1
}

// Returns two opposite corners of the rectangle that encloses the spots.
pub fn bounds(spots: [Spot]) -> (Spot, Spot) {
  var low = spots[0], high = spots[0]
  for spot in spots {
    low = Spot { u: min(low.u, spot.u), v: min(low.v, spot.v) }
    high = Spot { u: max(high.u, spot.u), v: max(high.v, spot.v) }
  }

  (low, high)
}

pub fn Spot.dot(self, other: Spot) -> F64 { @u * other.u + @v * other.v }
pub fn Spot.cross(self, other: Spot) -> F64 { @u * other.v - @v * other.u }

fn Edge.passes_right_of(self, spot: Spot) -> Bool {
  if (@from.v > spot.v) == (@to.v > spot.v) { return false }
  spot.u < @from.u + (spot.v - @from.v) / (@to.v - @from.v) * (@to.u - @from.u)
}

fn Edge.distance_to(self, spot: Spot) -> F64 {
  along = @to - @from
  offset = spot - @from
  reach = offset.dot(along)
  share = if reach <= 0.0 { 0.0 } else { min(reach / along.dot(along), 1.0) }
  gap = offset - along * share
  gap.dot(gap).sqrt()
}

// Says whether the other edge's ends are clearly on opposite sides of this edge's line.
fn Edge.separates(self, other: Edge) -> Bool {
  along = @to - @from
  margin = tolerance * along.dot(along).sqrt()
  a = along.cross(other.from - @from)
  b = along.cross(other.to - @from)
  min(a, b) < -margin and max(a, b) > margin
}
