// Makes plans and scans of a vein, for the tests of other modules.
import ./cover { Cover, Drive }
import ./drafts { Draft, Place, WallDraft }
import ./vector { Vec3 }

pub data Vein {
  width: F64,
  length: F64 = 4.0,
  height: F64 = 3.0,
  is_dipping: Bool = false,
  has_end: Bool = false,
  is_closed: Bool = false,  // It has both ends and a back.
}

// A stope that's wide enough for its walls not to be taken for each other.
pub const short_stope = Vein { width: 6.0, height: 4.0 }

// Returns the point that's `across` metres from the designed footwall, toward the hanging wall.
pub fn Vein.point(self, across: F64, along: F64, up: F64) -> Vec3 {
  if not @is_dipping { return Vec3 { x: across, y: along, z: up } }
  Vec3 {
    x: 5000.0 + 0.8 * across + 0.6 * up,
    y: 8000.0 + along,
    z: 1240.0 - 0.6 * across + 0.8 * up,
  }
}

// Says whether a spot, given as its distances along and up, is clear of a side wall's rim.
pub fn Vein.has(self, spot: (F64, F64)) -> Bool {
  0.01 < spot.0 < @length - 0.01 and 0.01 < spot.1 < @height - 0.01
}

// Returns a square grid of points that starts `first` metres along the vein and as far up it.
// `across` is given the distances along and up, and says where the rock is there.
pub fn Vein.points(self, spacing: F64, first: F64, across: fn(F64, F64) -> F64) -> List<Vec3> {
  var points = List<Vec3>()
  for i in 0..((@length - first) / spacing).ceil().to_int_clamped(0, 1000) {
    for j in 0..((@height - first) / spacing).ceil().to_int_clamped(0, 1000) {
      (along, up) = (first + F64(i) * spacing, first + F64(j) * spacing)
      points.push(@point(across(along, up), along, up))
    }
  }

  points
}

// Returns the points of an end whose rock is `along` the vein, at each distance across and up.
pub fn Vein.end_points(self, along: F64, across: [F64], up: [F64]) -> List<Vec3> {
  across.flat_map(x => up.map(z => @point(x, along, z)))
}

// Returns `count` distances that are `spacing` apart.
pub fn spaced(first: F64, spacing: F64, count: Int) -> List<F64> {
  List.filled_by(count, i => first + F64(i) * spacing)
}

// The walls are the footwall, the hanging wall, and then any end, which is where `along` is 0.
// A closed vein's other end and its back come last.
pub fn Vein.plan(self, limit: F64) -> Draft {
  var walls: List<WallDraft> = [@side("Footwall", 0.0, -1), @side("Hanging wall", @width, 1)]
  if @has_end or @is_closed { walls.push(@end("End", 0.0, -1)) }
  if @is_closed { walls.append([@end("Far end", @length, 1), @back()]) }
  drafts.plan_of(walls, limit)
}

// A wall that's as large as the footwall and parallel to it. It starts `from` metres along, and
// `base` metres up.
pub fn Vein.side(
  self,
  name: Str,
  across: F64,
  outward_x: Int,
  from: F64 = 0.0,
  base: F64 = 0.0,
) -> WallDraft {
  spots = [(0.0, base), (@length, base), (@length, base + @height), (0.0, base + @height)]
  wall(name, [F64(outward_x), 0, 0], spots.map(((along, up)) => @point(across, from + along, up)))
}

// Returns a wall's panels, which meet at the `cuts` along the vein and the `lifts` up it.
pub fn Vein.panels(
  self,
  name: Str,
  across: F64,
  outward_x: Int,
  cuts: [F64],
  lifts: [F64] = [],
) -> List<WallDraft> {
  (ends, floors) = ([0.0] + cuts + [@length], [0.0] + lifts + [@height])
  var panels = List<WallDraft>()
  for i in 1..ends.size {
    for j in 1..floors.size {
      panel = Vein { ..self, length: ends[i] - ends[i - 1], height: floors[j] - floors[j - 1] }
      panels.push(panel.side("{name} {i}.{j}", across, outward_x, ends[i - 1], floors[j - 1]))
    }
  }

  panels
}

pub fn Vein.end(self, name: Str, along: F64, outward_y: Int) -> WallDraft {
  spots = [(0.0, 0.0), (@width, 0.0), (@width, @height), (0.0, @height)]
  wall(name, [0, F64(outward_y), 0], spots.map(((across, up)) => @point(across, along, up)))
}

fn Vein.back(self) -> WallDraft {
  spots = [(0.0, 0.0), (@width, 0.0), (@width, @length), (0.0, @length)]
  wall("Back", [0, 0, 1], spots.map(((across, along)) => @point(across, along, @height)))
}

// A raise that's as wide and high as an upright vein, and runs along it between two distances.
pub fn Vein.raise(self, from: F64, to: F64) -> Cover {
  (start, end) = (@point(@width / 2.0, from, 0.0), @point(@width / 2.0, to, 0.0))
  Cover { drives: [Drive.new(start, end, @width, @height)] }
}

fn wall(name: Str, outward: Place, corners: [Vec3]) -> WallDraft {
  drafts.wall(name, outward, corners.map(place_of))
}

// A plan gives its corners to a millimetre.
fn place_of(point: Vec3) -> Place {
  mm = point * 1000.0
  [mm.x.round() / 1000.0, mm.y.round() / 1000.0, mm.z.round() / 1000.0]
}

fn coordinates(point: Vec3) -> Text {
  "{point.x.to_fixed(3)},{point.y.to_fixed(3)},{point.z.to_fixed(3)}"
}

pub fn scan_text(points: [Vec3]) -> Text { points.map(coordinates).join("\n") }

// A stope with a pillar in it, and 6 m of opening on each side.
pub fn pillar_plan(pillar: Vein) -> Draft {
  walls = [
    pillar.side("Footwall", -6.0, -1),
    pillar.side("Pillar west", 0.0, 1),
    pillar.side("Pillar east", pillar.width, -1),
    pillar.side("Hanging wall", pillar.width + 6.0, 1),
  ]

  drafts.plan_of(walls, 0.3)
}
