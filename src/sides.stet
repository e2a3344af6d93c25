// Checks which side of a wall the plan's other walls are on, looking square to it from each place.
//
// The opening is in front of a wall, and its rock is behind. So a wall with another behind it and
// none in front has its `outward` backward. One with another close behind is a side of a thin
// pillar, where a point can't say which side it was seen from.
import ./face { Face, Spot }
import ./region { Region }

// A wall only counts if it's over this many metres away. That leaves out the wall itself.
const min_distance = 0.05

// Both sides of a pillar can only be in one plan if it's at least this many metres thick.
const min_pillar = 5.0

// Distances are rounded to a millimetre, so that a wall that's exactly on a limit stays on it.
const rounding = 0.0005

// Keeps exactly half of a wall from being rounded up to more.
const slack = 1e-6

// A part of another wall, as it's seen square to this one. `nearest` is its least distance.
data Shadow { wall: Int, outline: List<Spot>, nearest: F64 }

// Returns a wall that's behind `face`, if more than half of it has either a wall close behind, or a
// wall behind and none in front. It's the one that's first met over the most of that area.
pub fn wall_behind(face: Face, faces: [Face]) -> Int? {
  var parallel = List<Int>()
  for wall, other in faces {
    if not face.is_angled_to(other) and face.may_overlap(other) { parallel.push(wall) }
  }

  behind = shadows(face, faces, parallel, min_distance + rounding, F64.infinity())
  if behind.is_empty() { return none }
  close = shadows(face, faces, parallel, min_distance + rounding, min_pillar - rounding)
  in_front = shadows(face, faces, parallel, -F64.infinity(), -min_distance - rounding)

  var rest = Region.new(face.outline_of(face)), areas = List.filled(faces.size, 0.0)
  half = rest.area() * (0.5 + slack)
  for shadow in close { areas[shadow.wall] += rest.cut_out(shadow.outline).area() }
  for shadow in in_front { _ = rest.cut_out(shadow.outline) }
  for shadow in behind { areas[shadow.wall] += rest.cut_out(shadow.outline).area() }
  if areas.sum() > half { areas.find_max_by(area => area) } else { none }
}

// Returns the parts of `walls` that are between two depths beyond `face`, with the nearest first.
fn shadows(face: Face, faces: [Face], walls: [Int], from: F64, to: F64) -> List<Shadow> {
  found = walls.filter_map(wall => {
    other = faces[wall]
    far_enough = region.clip(face.outline_of(other), spot => face.depth_to(other, spot) - from)
    outline = region.clip(far_enough, spot => to - face.depth_to(other, spot))
    nearest = try outline.map(spot => face.depth_to(other, spot).abs()).min_by(metres => metres)
    Shadow { wall, outline, nearest }
  })

  found.sorted_by(shadow => shadow.nearest)
}
