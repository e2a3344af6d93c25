// Gives each scanned point to the wall that it belongs to, and reports on every wall.
import ./doubt { Sheet }
import ./finding { Finding }
import ./plan { Wall }
import ./surface { Surface }
import ./vector { Vec3 }

// A point that's square to one wall's very edge is just as near the wall around the corner. Adding
// this many metres to the distance of a wall that it isn't square to settles that tie.
const corner_margin = 0.001

pub type Survey {
  pub readonly walls: List<Wall>,
  surfaces: List<Surface>,
  pub readonly points_used: Int = 0,
  pub readonly points_left_out: Int = 0,
} where surfaces.size == walls.size

pub fn Survey.new(walls: [Wall]) -> Survey {
  claim if succeeds { identical(result.walls, walls) }
  claim if succeeds {
    every blank in result.surfaces { blank.hits.is_empty() }
  }

  surfaces = walls.map(wall => Surface.new(wall.face)
    else fail plan.Invalid { message: "wall \"{wall.name}\": it's too thin to measure" })

  Survey { walls: copy walls, surfaces }
}

pub fn Survey.add(edit self, point: Vec3) {
  claim identical(@walls, old @walls)

  // The point is added to the wall that it's on, at its own spot and depth, and to no other.
  claim every i, wall in @walls {
    if wall_under(point, @walls) == i {
      @surfaces[i].adds_to((old @surfaces)[i], wall.face.spot_of(point), wall.face.depth_of(point))
    } else {
      identical(@surfaces[i], (old @surfaces)[i])
    }
  }

  index = wall_under(point, @walls) else {
    @points_left_out += 1
    return
  }

  face = @walls[index].face
  @surfaces[index].add(face.spot_of(point), face.depth_of(point))
  @points_used += 1
}

spec fn is_square_to(point: Vec3, wall: Wall) -> Bool {
  wall.face.gap_to(wall.face.spot_of(point)) is none
}

spec fn height_over(point: Vec3, wall: Wall) -> F64 { wall.face.depth_of(point).abs() }

// Says whether the point is outside the wall's outline, and at most `metres` from the wall.
spec fn passes_within(point: Vec3, wall: Wall, metres: F64) -> Bool {
  wall.face.gap_to(wall.face.spot_of(point)) is some(aside)
    and height_over(point, wall).hypot(aside) + corner_margin <= metres
}

// Returns the index of the nearest wall, or none if the point lies outside that wall's outline, as
// one in a corner or down a drive does. Such a point isn't passed on to a wall that's farther away.
fn wall_under(point: Vec3, walls: [Wall]) -> Size? {
  // The point is square to the wall that it's given, and to none that's nearer.
  claim if result is some(index) {
    index < walls.size and is_square_to(point, walls[index]) and every other in walls {
      not (is_square_to(point, other)
        and height_over(point, other) < height_over(point, walls[index]))
    }
  }

  // It's only left out for a wall whose outline it's outside, and that's at least as near.
  claim every wall in walls {
    if result is none and is_square_to(point, wall) and height_over(point, wall) < F64.infinity() {
      any other in walls { passes_within(point, other, height_over(point, wall)) }
    }
  }

  var found: Size? = none, least = F64.infinity()
  for index, wall in walls {
    invariant if found is some(at) {
      at < index and is_square_to(point, walls[at]) and least == height_over(point, walls[at])
    }

    invariant found is not none
      or least == F64.infinity()
      or any other in walls { passes_within(point, other, least) }
    invariant every other in walls[..index] {
      not (is_square_to(point, other) and height_over(point, other) < least)
    }

    depth = wall.face.depth_of(point).abs()
    if depth >= least { continue }
    gap = wall.face.gap_to(wall.face.spot_of(point))
    distance = if gap is some(aside) { depth.hypot(aside) + corner_margin } else { depth }
    if distance < least {
      least = distance
      found = if gap is none { index } else { none }
    }
  }

  found
}

pub fn Survey.findings(self) -> List<Finding> {
  // Every wall is reported once, with its own boss and its own design.
  claim result.size == @walls.size
  claim every i, wall in @walls {
    result[i].wall == wall.name and result[i].boss == wall.boss and result[i].design == wall.design
  }

  // Each is measured from its own points, and no other wall's points take any lost rock off it.
  claim every i, own in @surfaces { own.bears_out(result[i].measurement) }

  sheets = List.filled_by(@walls.size, i => {
    Sheet {
      face: @walls[i].face,
      grid: @surfaces[i].grid,
      depths: @surfaces[i].depths(),
      innermost: @surfaces[i].innermost,
    }
  })

  List.filled_by(@walls.size, i => Finding {
    wall: @walls[i].name,
    boss: @walls[i].boss,
    design: @walls[i].design,
    area: @walls[i].face.area,
    measurement: @surfaces[i].measure(
      doubt.doubtful_patches(sheets[i], sheets),
      doubt.corner_patches(sheets[i], sheets),
    ),
  })
}
