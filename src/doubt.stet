// Finds the points on a wall that may be rock left standing on the wall across from it.
//
// Each point goes to the nearest designed wall, so rock that stands more than halfway across goes
// to the wrong one. But an opening has two sides. If this wall shows behind such a point, the point
// is on the far wall, and if the far wall shows across from it, it's on this one. The rock doesn't
// end where the plan divides a side into panels, so neither does the search for it.
//
// A length that's a plain F64 is in metres.
import ./face { Face, Spot }
import ./grid { Around, Nearest }
import ./sheet { Millimetres, Sheet, millimetres, panels_beside }
import ./vector { Vec3 }

// Rock is on another surface if it's more than this share of the designed width away. That distance
// is called the gap.
const gap_share = 1.0 / 3.0

// How far around a point to look for each wall. A scan that covers a wall has no wider spacing.
const sight_reach = 1.5

// In such a scan, the corners of the square of points that a spot is in are all this close to it.
const square_reach = 2.0

// A spot that's among a scan's points is enclosed by this many of the nearest, however its rows
// run. The corner of a block of rock isn't enclosed by so few of the points behind it.
const enclosing_count = 6

// In a dense scan, they're all within this distance of being as near as the first.
const dense_margin = 0.3

// Keeps floating-point error from settling a tie.
const slack = 1e-6

// Whose rock a patch is on. A sighting at a scan's edge goes with a sure one, which is at most
// `max_distance` away. In a wall's corner, a square of that wall's points can lie between the two.
table Owner | max_distance: F64 {
  this_wall | 2.0 * sight_reach
  far_wall  | 2.0 * square_reach
}

// What the scan shows around a patch that's short of its design.
data Sighting {
  depth: Millimetres,
  gap: Millimetres,
  takes_holes: Bool,  // Whether points down holes count as this wall's rock behind it.
  behind: F64?,       // How far aside this wall shows, more than the gap behind the patch.
  across: F64?,       // How far aside the far wall shows, more than the gap across from it.
  owner: Owner?,      // It's none unless the sighting is sure.
}

// A wall's sightings, and the nearest sure one to each patch, if it has any.
data Sightings { at: List<Sighting?>, nearest_sure: List<Nearest>? }

// A search for rock that's more than `gap` behind a point.
data Search { point: Vec3, gap: Millimetres, takes_holes: Bool = false }

// Returns, for each wall, the patches that can't be trusted to be its own.
pub fn doubtful_patches(sheets: [Sheet]) -> List<List<Int>> {
  // Lost rock is never doubted.
  claim result.size == sheets.size
  claim every wall, patches in result {
    every patch in patches {
      sheets[wall].depths.get(patch) is some(some(depth)) and depth <= 0
    }
  }

  seen = List.filled_by(sheets.size, wall => {
    at = List.filled_by(sheets[wall].depths.size, patch => sighting_at(sheets, wall, patch))
    is_sure = at.map(each => each?.owner is not none)
    Sightings { nearest_sure: sheets[wall].grid.nearest_marked(is_sure), at }
  })

  List.filled_by(sheets.size, wall => doubtful_on(sheets, wall, seen))
}

fn doubtful_on(sheets: [Sheet], wall: Int, seen: [Sightings]) -> List<Int> {
  claim every patch in result {
    sheets[wall].depths.get(patch) is some(some(depth)) and depth <= 0
  }

  var doubtful = List<Int>()
  for patch, depth in sheets[wall].depths {
    if depth is some(short) and short <= 0 and is_doubtful(sheets, wall, patch, seen) {
      doubtful.push(patch)
    }
  }

  doubtful
}

fn is_doubtful(sheets: [Sheet], wall: Int, patch: Int, seen: [Sightings]) -> Bool {
  own = seen[wall].at[patch] else return false
  owner = own.owner else owner_at_edge(sheets, wall, patch, own, seen)
  if owner is some(known) { return known is :far_wall }

  // At a scan's edge, either wall can be a little nearer just because its points reach further.
  if own.behind is some(behind) and own.across is some(across) { return across > behind / 2.0 }

  // With too little in sight to decide, a patch is only trusted if it's close to its design.
  -own.depth > own.gap
}

// Nothing surrounds a scan's outer row or two, so they go with the surface that they're on. The
// wall that settled whose that is has to show near this patch too.
fn owner_at_edge(
  sheets: [Sheet],
  wall: Int,
  patch: Int,
  own: Sighting,
  seen: [Sightings],
) -> Owner? {
  point = sheets[wall].point(patch) else panic("it was sighted")
  sure = try nearest_sure(sheets, wall, point, own.gap, seen)
  if not own.depth.is_within(own.gap, sure.depth) { return none }
  search = Search { point, gap: own.gap, takes_holes: own.takes_holes }
  shows_here = match try sure.owner {
    :this_wall => own.across is not none
    :far_wall =>
      own.behind is not none or not all_rock_behind(sheets, wall, search, square_reach).is_empty()
  }

  if shows_here { sure.owner } else { none }
}

// Returns the sure sighting that's nearest to the point, if it's near enough to speak for it.
fn nearest_sure(
  sheets: [Sheet],
  wall: Int,
  point: Vec3,
  gap: Millimetres,
  seen: [Sightings],
) -> Sighting? {
  var found: Sighting? = none, least = F64.infinity()
  for panel in [wall] + panels_beside(sheets, wall, point, gap) {
    nearest = seen[panel].nearest_sure else continue
    (cut, spot) = (sheets[panel].grid, sheets[panel].face.spot_of(point))
    patch = nearest[cut.patch_at(spot)].patch
    way = cut.middle_of(patch) - spot
    if way.dot(way) < least {
      least = way.dot(way)
      found = seen[panel].at[patch]
    }
  }

  owner = try found?.owner
  if least.sqrt() <= owner.max_distance + slack { found } else { none }
}

// Returns none unless the patch is short of its design and has a wall across from it.
fn sighting_at(sheets: [Sheet], wall: Int, patch: Int) -> Sighting? {
  sheet = sheets[wall]
  depth = Millimetres(try sheet.depths[patch])
  if depth > 0 { return none }
  point = try sheet.point(patch)
  far = try far_wall(sheet.face, point, sheets)
  gap = (millimetres(sheets[far].face.distance_to(point)) - depth) * gap_share
  across = look_behind(sheets, far, Search { point, gap })

  // Rock that's more than the gap short is likely the far wall's, unless that shows all around it.
  // So what look like holes in it count as this wall.
  takes_holes = -depth > gap and not (across?.is_surrounded else false)
  search = Search { point, gap, takes_holes }

  // In a dense scan the far wall is right across from most patches, which saves a long search.
  behind = if across?.distance == 0.0 { none } else { look_behind(sheets, wall, search) }
  owner = sure_owner(sheets, wall, search, behind, across)
  Sighting { depth, gap, takes_holes, behind: behind?.distance, across: across?.distance, owner }
}

// Whichever wall shows nearer a point settles whose rock it's on, if it shows on every side. The
// edge of a ledge has its own wall behind it too, but never on every side.
fn sure_owner(
  sheets: [Sheet],
  wall: Int,
  search: Search,
  behind: Around?,
  across: Around?,
) -> Owner? {
  if across is some(far) and far.distance < (behind?.distance else F64.infinity()) {
    return if far.is_surrounded { :this_wall } else { none }
  }

  // A sparse scan's rows can run so that they leave one of the four quarters empty.
  own = try behind
  is_enclosed =
    own.is_surrounded or is_among(nearest_rock_behind(sheets, wall, search, own.distance))
  if is_enclosed { :far_wall } else { none }
}

// Says whether a spot is enclosed by some points, given the way to each.
fn is_among(ways: [Spot]) -> Bool {
  not ways.is_empty() and ways.all(way => ways.any(other => way.cross(other) > slack))
}

// Returns the nearest wall that looks back at `face` with the point in front of it.
fn far_wall(face: Face, point: Vec3, sheets: [Sheet]) -> Int? {
  var found: Int? = none, least = F64.infinity()
  for index, other in sheets {
    if not other.face.opposes(face) or other.face.depth_of(point) > 0.0 { continue }
    distance = other.face.distance_to(point)
    if distance < least {
      least = distance
      found = index
    }
  }

  found
}

// Sums up what the search finds within sight of its point, on a wall and the panels beside it.
fn look_behind(sheets: [Sheet], wall: Int, search: Search) -> Around? {
  sheet = sheets[wall]
  (patch, from) = (sheet.patch_under(search.point), sheet.depth_of(search.point))

  // Nothing is nearer than rock that's right behind the point, which saves finding the panels.
  beside = if search.finds(sheet, patch, from) {
    []
  } else {
    panels_beside(sheets, wall, search.point, search.gap)
  }

  beyond = beside.flat_map(panel => rock_behind(sheets[panel], search, sight_reach, sheet.face))
  sheet.grid.look_around(patch, sight_reach, other => search.finds(sheet, other, from), beyond)
}

// Returns the way to all that the search finds within `reach`, on a wall and the panels beside it.
fn all_rock_behind(sheets: [Sheet], wall: Int, search: Search, reach: F64) -> List<Spot> {
  panels = [wall] + panels_beside(sheets, wall, search.point, search.gap)
  panels.flat_map(panel => rock_behind(sheets[panel], search, reach, sheets[wall].face))
}

// Returns the way to the nearest few patches of that, of which the first is `distance` away.
fn nearest_rock_behind(sheets: [Sheet], wall: Int, search: Search, distance: F64) -> List<Spot> {
  // Looking close by first saves sorting hundreds.
  close = min(distance + dense_margin, square_reach)
  var ways = all_rock_behind(sheets, wall, search, close)
  ways.retain(way => way.dot(way) <= close * close)
  if ways.size < enclosing_count { ways = all_rock_behind(sheets, wall, search, square_reach) }
  ways.sort_by(way => way.dot(way))
  ways.truncate(enclosing_count)
  ways
}

// Returns the way to each patch that the search finds within `reach`, as seen square to `viewer`.
fn rock_behind(sheet: Sheet, search: Search, reach: F64, viewer: Face) -> List<Spot> {
  (spot, from) = (viewer.spot_of(search.point), sheet.depth_of(search.point))
  window = sheet.grid.around_spot(sheet.face.spot_of(search.point), reach)
  window
    .filter(near => search.finds(sheet, near.patch, from))
    .map(patch => viewer.spot_of(sheet.moved_to(search.point, patch)) - spot)
}

// Says whether the search finds the patch. `from` is the depth of its point on that wall.
fn Search.finds(self, sheet: Sheet, patch: Int, from: Millimetres) -> Bool {
  found = if @takes_holes { sheet.depths[patch] } else { sheet.rock[patch] }
  found is some(depth) and Millimetres(depth) > from + @gap
}
