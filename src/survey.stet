// Gives each scanned point to the wall that it belongs to, and reports on every wall.
import ./doubt { Sheet }
import ./finding { Finding }
import ./plan { Wall }
import ./surface { Surface }
import ./vector { Vec3 }

// A point that's square to one wall's very edge is just as near the wall around the corner. Adding
// this many metres to the distance of a wall that it isn't square to settles that tie.
const corner_margin = 0.001

pub type Survey {
  pub readonly walls: List<Wall>,
  surfaces: List<Surface>,
  pub readonly points_used: Int = 0,
  pub readonly points_left_out: Int = 0,
} where surfaces.size == walls.size

pub fn Survey.new(walls: [Wall]) -> Survey {
  claim if succeeds { identical(result.walls, walls) }

  surfaces = walls.map(wall => Surface.new(wall.face)
    else fail plan.Invalid { message: "wall \"{wall.name}\": it's too thin to measure" })

  Survey { walls: copy walls, surfaces }
}

pub fn Survey.add(edit self, point: Vec3) {
  claim identical(@walls, old @walls)

  index = wall_under(point, @walls) else {
    @points_left_out += 1
    return
  }

  face = @walls[index].face
  @surfaces[index].add(face.spot_of(point), face.depth_of(point))
  @points_used += 1
}

// Returns the index of the nearest wall, or none if the point lies outside that wall's outline, as
// one in a corner or down a drive does. Such a point isn't passed on to a wall that's farther away.
fn wall_under(point: Vec3, walls: [Wall]) -> Size? {
  var found: Size? = none, least = F64.infinity()
  for index, wall in walls {
    depth = wall.face.depth_of(point).abs()
    if depth >= least { continue }
    gap = wall.face.gap_to(wall.face.spot_of(point))
    distance = if gap is some(aside) { depth.hypot(aside) + corner_margin } else { depth }
    if distance < least {
      least = distance
      found = if gap is none { index } else { none }
    }
  }

  found
}

pub fn Survey.findings(self) -> List<Finding> {
  // Every wall is reported once, with its own boss and its own design.
  claim result.size == @walls.size
  claim every i, wall in @walls {
    result[i].wall == wall.name and result[i].boss == wall.boss and result[i].design == wall.design
  }

  sheets = List.filled_by(@walls.size, i => {
    Sheet {
      face: @walls[i].face,
      grid: @surfaces[i].grid,
      depths: @surfaces[i].depths(),
      innermost: @surfaces[i].innermost,
    }
  })

  List.filled_by(@walls.size, i => Finding {
    wall: @walls[i].name,
    boss: @walls[i].boss,
    design: @walls[i].design,
    area: @walls[i].face.area,
    measurement: @surfaces[i].measure(
      doubt.doubtful_patches(sheets[i], sheets),
      doubt.corner_patches(sheets[i], sheets),
    ),
  })
}
