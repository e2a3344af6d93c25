// Gives each scanned point to the wall that it belongs to, and reports on every wall.
import ./clutter
import ./corners
import ./cover { Cover }
import ./doubt
import ./finding { Finding }
import ./plan { Wall }
import ./sheet { Sheet }
import ./surface { Surface }
import ./vector { Vec3 }

// A point that's square to one wall's very edge is just as near the wall around the corner. Adding
// this many metres to the distance of a wall that it isn't square to settles that tie.
const corner_margin = 0.001

// Beside a step in the design, a slough is nearer the next wall's edge than its own wall. So lost
// rock is only left out for an edge within this share of its depth. Then it's taken for a broken
// corner that happens to be square to a distant wall.
const lost_rock_share = 0.5

pub type Survey {
  pub readonly walls: List<Wall>,
  pub readonly cover: Cover,
  surfaces: List<Surface>,
  pub readonly points_used: Int = 0,
  pub readonly points_left_out: Int = 0,
  pub readonly points_hidden: Int = 0,
} where surfaces.size == walls.size

pub fn Survey.new(walls: [Wall], cover: Cover = Cover {}) -> Survey {
  claim if succeeds {
    identical(result.walls, walls) and identical(result.cover, cover)
  }

  claim if succeeds {
    every blank in result.surfaces { blank.hits.is_empty() }
  }

  claim if succeeds {
    every i, wall in walls { result.surfaces[i].is_cut_from(wall.face, cover) }
  }

  surfaces = walls.map(wall => Surface.new(wall.face, cover)
    else fail plan.Invalid { message: "wall \"{wall.name}\": it's too thin to measure" })

  Survey { walls: copy walls, cover, surfaces }
}

pub fn Survey.add(edit self, point: Vec3) {
  claim identical(@walls, old @walls) and identical(@cover, old @cover)

  // A hidden point is counted as that, and changes nothing else.
  claim if (old self).hides(point) {
    identical(self, Survey { ..old self, points_hidden: old @points_hidden + 1 })
  }

  claim if not (old self).hides(point) { @points_hidden == old @points_hidden }

  // No point changes which others are hidden.
  claim every i, own in @surfaces { own.has_patches_of((old @surfaces)[i]) }

  // One that isn't hidden is added to the wall that it's on, at its own spot and depth, and to no
  // other.
  claim every i, wall in @walls {
    if not (old self).hides(point) and wall_under(point, @walls) == i {
      @surfaces[i].adds_to((old @surfaces)[i], wall.face.spot_of(point), wall.face.depth_of(point))
    } else {
      identical(@surfaces[i], (old @surfaces)[i])
    }
  }

  if @cover.hides(point) {
    @points_hidden += 1
    return
  }

  index = wall_under(point, @walls) else {
    @points_left_out += 1
    return
  }

  face = @walls[index].face
  spot = face.spot_of(point)
  if @surfaces[index].hides(spot) {
    @points_hidden += 1
    return
  }

  @surfaces[index].add(spot, face.depth_of(point))
  @points_used += 1
}

// Says whether the point is hidden itself, or would go to a patch that is.
spec fn Survey.hides(self, point: Vec3) -> Bool {
  @cover.hides(point)
    or (wall_under(point, @walls) is some(i) and @surfaces[i].hides(@walls[i].face.spot_of(point)))
}

spec fn is_square_to(point: Vec3, wall: Wall) -> Bool {
  wall.face.gap_to(wall.face.spot_of(point)) is none
}

spec fn height_over(point: Vec3, wall: Wall) -> F64 { wall.face.depth_of(point).abs() }

// Says whether the point is outside the outline of `other`, but too near it to be on `wall`.
spec fn keeps_from(point: Vec3, other: Wall, wall: Wall) -> Bool {
  share = if wall.face.depth_of(point) > 0.0 { 0.5 } else { 1.0 }
  distance_past(point, other) is some(metres) and metres <= height_over(point, wall) * share
}

// How far the point is from a wall whose outline it's outside.
spec fn distance_past(point: Vec3, wall: Wall) -> F64? {
  height_over(point, wall).hypot(try wall.face.gap_to(wall.face.spot_of(point))) + corner_margin
}

spec fn is_nearest_square(point: Vec3, wall: Wall, walls: [Wall]) -> Bool {
  is_square_to(point, wall) and every other in walls {
    not (is_square_to(point, other) and height_over(point, other) < height_over(point, wall))
  }
}

// Returns the index of the nearest wall that the point is square to, or none if it's too near the
// edge of another, as one in a corner or down a drive is.
fn wall_under(point: Vec3, walls: [Wall]) -> Size? {
  claim if result is some(index) {
    index < walls.size and is_nearest_square(point, walls[index], walls)
  }

  // It's only left out for a wall whose outline it's outside, and that's at least as near. For lost
  // rock, that wall must be at most half as far.
  claim if result is none and any wall in walls {
    is_square_to(point, wall) and height_over(point, wall) < F64.infinity()
  } {
    any wall in walls {
      is_nearest_square(point, wall, walls)
        and any other in walls { keeps_from(point, other, wall) }
    }
  }

  var found: Size? = none, least = F64.infinity(), nearest_edge = F64.infinity()
  for index, wall in walls {
    invariant if found is some(at) {
      at < index and is_square_to(point, walls[at]) and least == height_over(point, walls[at])
    }

    invariant (found is none) == (least == F64.infinity())
    invariant nearest_edge == F64.infinity()
      or any other in walls { distance_past(point, other) == nearest_edge }
    invariant every other in walls[..index] {
      not (is_square_to(point, other) and height_over(point, other) < least)
    }

    depth = wall.face.depth_of(point).abs()
    if not (depth < least) { continue }
    if wall.face.gap_to(wall.face.spot_of(point)) is some(aside) {
      distance = depth.hypot(aside) + corner_margin
      if distance < nearest_edge { nearest_edge = distance }
    } else {
      least = depth
      found = index
    }
  }

  nearest = walls[try found]
  prove is_nearest_square(point, nearest, walls)

  share = if nearest.face.depth_of(point) > 0.0 { lost_rock_share } else { 1.0 }
  if nearest_edge <= least * share {
    prove nearest_edge != F64.infinity()
    prove any other in walls { keeps_from(point, other, nearest) }

    return none
  }

  found
}

pub fn Survey.findings(self) -> List<Finding> {
  // Every wall is reported once, with its own boss and its own design.
  claim result.size == @walls.size
  claim every i, wall in @walls {
    result[i].wall == wall.name and result[i].boss == wall.boss and result[i].design == wall.design
  }

  // Each is measured from its own points, and no other wall's points take any lost rock off it.
  claim every i, own in @surfaces {
    own.bears_out(result[i].measurement) and result[i].hidden == own.hidden
  }

  sheets = @sheets()
  ignored = ignored_patches(sheets)
  List.filled_by(@walls.size, i => Finding {
    wall: @walls[i].name,
    boss: @walls[i].boss,
    design: @walls[i].design,
    area: @walls[i].face.area,
    hidden: @surfaces[i].hidden,
    measurement: @surfaces[i].measure(ignored[i], corners.corner_patches(sheets[i], sheets)),
  })
}

// The findings don't depend on the counts, which are all that a hidden point changes.
pub proof fn counts_are_ignored(survey: Survey, other: Survey) {
  require identical(survey.walls, other.walls) and identical(survey.surfaces, other.surfaces)
  claim identical(survey.findings(), other.findings())
}

fn Survey.sheets(self) -> List<Sheet> {
  List.filled_by(@walls.size, i => Sheet.new(@walls[i].face, @surfaces[i]))
}

// Returns, for each wall, the patches that are doubtful or are clutter.
fn ignored_patches(sheets: [Sheet]) -> List<List<Int>> {
  doubtful = doubt.doubtful_patches(sheets)
  List.filled_by(sheets.size, i => {
    doubtful[i] + clutter.clutter_patches(sheets[i].grid, sheets[i].depths, sheets[i].rock)
  })
}
