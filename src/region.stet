// A part of a wall's plane, from which outlines of any shape can be cut, with their exact areas.
import ./face { Edge, Spot }

// A piece that reaches less than this many metres past an edge isn't worth splitting.
const sliver = 1e-7

pub type Region { pieces: List<Piece> }

// A convex polygon, with two opposite corners of the rectangle around it.
data Piece { corners: List<Spot>, low: Spot, high: Spot }

// Returns what's inside the outline.
pub fn Region.new(outline: [Spot]) -> Region {
  (low, high) = face.bounds(outline)
  corners = [low, Spot { u: high.u, v: low.v }, high, Spot { u: low.u, v: high.v }]
  var rectangle = Region { pieces: [Piece.new(corners)] }
  rectangle.cut_out(outline)
}

pub fn Region.area(self) -> F64 { @pieces.sum(piece => piece.area()) }

// Removes the part that's inside the outline, and returns it.
pub fn Region.cut_out(edit self, outline: [Spot]) -> Region {
  edges = face.edges_of(outline)
  for edge in edges { @split_along(edge) }

  // No edge runs through a piece now, so each is all inside the outline or all outside it.
  inside = @pieces.filter(piece => face.is_inside(piece.middle(), edges))
  @pieces.retain(piece => not face.is_inside(piece.middle(), edges))
  Region { pieces: inside }
}

fn Region.split_along(edit self, edge: Edge) {
  (low, high) = face.bounds([edge.from, edge.to])
  along = edge.to - edge.from
  margin = sliver * along.dot(along).sqrt()
  count = @pieces.size
  for at in 0..count {
    if not @pieces[at].is_near(low, high) { continue }
    corners = @pieces[at].corners
    has_both_sides = corners.any(corner => along.cross(corner - edge.from) > margin)
      and corners.any(corner => along.cross(corner - edge.from) < -margin)
    if not has_both_sides { continue }
    left = clip(corners, corner => along.cross(corner - edge.from))
    right = clip(corners, corner => -along.cross(corner - edge.from))
    @pieces[at] = Piece.new(left)
    @pieces.push(Piece.new(right))
  }
}

// Returns the part of an outline where `height` isn't negative. That has to vary as a plane's does.
pub fn clip(outline: [Spot], height: fn(Spot) -> F64) -> List<Spot> {
  var kept = List<Spot>()
  for edge in face.edges_of(outline) {
    (from, to) = (height(edge.from), height(edge.to))
    if from >= 0.0 { kept.push(edge.from) }
    if min(from, to) < 0.0 < max(from, to) {
      kept.push(edge.from + (edge.to - edge.from) * (from / (from - to)))
    }
  }

  kept
}

fn Piece.new(corners: [Spot]) -> Piece {
  (low, high) = face.bounds(corners)
  Piece { corners: copy corners, low, high }
}

// Says whether the rectangle around the piece overlaps the one from `low` to `high`.
fn Piece.is_near(self, low: Spot, high: Spot) -> Bool {
  @low.u < high.u and low.u < @high.u and @low.v < high.v and low.v < @high.v
}

fn Piece.middle(self) -> Spot {
  Spot { u: @corners.sum(corner => corner.u), v: @corners.sum(corner => corner.v) }
    / F64(@corners.size)
}

fn Piece.area(self) -> F64 {
  face.edges_of(@corners).sum(edge => (edge.from - @low).cross(edge.to - @low)).abs() / 2.0
}
