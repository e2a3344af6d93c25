// Finds the points on a wall that may be rock left standing on the wall across from it.
//
// Each point goes to the nearest designed wall, so rock that stands more than halfway across goes
// to the wrong one. But an opening has two sides. If this wall shows behind such a point, the point
// is on the far wall, and if the far wall shows across from it, it's on this one. The rock doesn't
// end where the plan divides a side into panels, so neither does the search for it.
import ./face { Face, Spot }
import ./grid { Around, Nearest }
import ./sheet { Millimetres, Sheet, panels_beside }
import ./vector { Vec3 }

// How far along a wall to look, in metres. A scan that covers the wall has no wider spacing.
const reach = 1.5

// In such a scan, the corners of the square of points that a spot is in are all this close to it.
const square_reach = 2.0

// A spot that's among a scan's points is enclosed by this many of the nearest, however its rows
// run. The corner of a block of rock isn't enclosed by so few of the points behind it.
const enclosing_count = 6

// Rock is on another surface if it's more than this share of the designed width away.
const min_gap_share = 1.0 / 3.0

// Keeps floating-point error from settling a tie.
const slack = 1e-6

// What the scan shows around a patch that's short of its design. Lengths are in millimetres.
data Sighting {
  depth: F64,
  min_gap: F64,
  behind: Around?,  // This wall's rock, more than `min_gap` behind the patch.
  across: Around?,  // The far wall's rock, more than `min_gap` across from it.
}

// A search for rock that's more than `min_gap` millimetres behind a point.
data Search { point: Vec3, min_gap: F64, takes_holes: Bool = false }

// A wall's sightings, and the nearest sure one to each patch, if it has any.
data Sightings { at: List<Sighting?>, nearest_sure: List<Nearest>? }

// Returns, for each wall, the patches that can't be trusted to be its own.
pub fn doubtful_patches(sheets: [Sheet]) -> List<List<Int>> {
  // Lost rock is never doubted.
  claim result.size == sheets.size
  claim every wall, patches in result {
    every patch in patches {
      sheets[wall].depths.get(patch) is some(some(depth)) and depth <= 0
    }
  }

  seen = List.filled_by(sheets.size, wall => {
    at = List.filled_by(sheets[wall].depths.size, patch => sighting_at(sheets, wall, patch))
    is_sure = at.map(each => each?.is_sure() else false)
    Sightings { nearest_sure: sheets[wall].grid.nearest_marked(is_sure), at }
  })

  List.filled_by(sheets.size, wall => doubtful_on(sheets, wall, seen))
}

fn doubtful_on(sheets: [Sheet], wall: Int, seen: [Sightings]) -> List<Int> {
  claim every patch in result {
    sheets[wall].depths.get(patch) is some(some(depth)) and depth <= 0
  }

  var doubtful = List<Int>()
  for patch, depth in sheets[wall].depths {
    if depth is some(short) and short <= 0 and is_doubtful(sheets, wall, patch, seen) {
      doubtful.push(patch)
    }
  }

  doubtful
}

fn is_doubtful(sheets: [Sheet], wall: Int, patch: Int, seen: [Sightings]) -> Bool {
  own = seen[wall].at[patch] else return false
  if own.is_sure() { return not own.is_across_nearer() }

  // Nothing surrounds a scan's outer row or two, so they go with the surface that they're on.
  point = sheets[wall].point(patch) else panic("it was sighted")
  if nearest_sure(sheets, wall, point, own.min_gap, seen) is some(sure)
      and own.is_level_with(sure) {
    if sure.is_across_nearer() {
      if own.across is not none { return false }
    } else if own.behind is not none
        or not all_rock_behind(sheets, wall, own.search(point), square_reach).is_empty() {
      return true
    }
  }

  // At a scan's edge, either wall can be a little nearer just because its points reach further.
  if own.behind is some(behind) and own.across is some(across) {
    return across.distance > behind.distance / 2.0
  }

  // With too little in sight to decide, a patch is only trusted if it's close to its design.
  -own.depth > own.min_gap
}

// Returns the sure sighting that's nearest to the point, if it's near enough to speak for it. In a
// wall's corner, a square of each wall's points can lie between the two.
fn nearest_sure(
  sheets: [Sheet],
  wall: Int,
  point: Vec3,
  min_gap: F64,
  seen: [Sightings],
) -> Sighting? {
  var found: Sighting? = none, least = F64.infinity()
  for panel in [wall] + panels_beside(sheets, wall, point, Millimetres(min_gap)) {
    nearest = seen[panel].nearest_sure else continue
    (cut, spot) = (sheets[panel].grid, sheets[panel].face.spot_of(point))
    patch = nearest[cut.patch_at(spot)].patch
    way = cut.middle_of(patch) - spot
    if way.dot(way) < least {
      least = way.dot(way)
      found = seen[panel].at[patch]
    }
  }

  sure = try found
  furthest = 2.0 * if sure.is_across_nearer() { reach } else { square_reach }
  if least.sqrt() <= furthest + slack { sure } else { none }
}

// Returns none unless the patch is short of its design and has a wall across from it.
fn sighting_at(sheets: [Sheet], wall: Int, patch: Int) -> Sighting? {
  sheet = sheets[wall]
  depth = try sheet.depths[patch]
  if depth > 0 { return none }
  point = try sheet.point(patch)
  far = try far_wall(sheet.face, point, sheets)
  min_gap = (sheets[far].face.distance_to(point) * 1000.0 - F64(depth)) * min_gap_share
  across = look_behind(sheets, far, Search { point, min_gap })
  var sighting = Sighting { depth: F64(depth), min_gap, behind: none, across }

  // In a dense scan the far wall is right across from most patches, which saves a long search.
  if across?.distance == 0.0 { return sighting }
  search = sighting.search(point)
  behind = look_behind(sheets, wall, search) else return sighting
  sighting.behind = behind
  if sighting.is_sure() or sighting.is_across_nearer() { return sighting }

  // A sparse scan's rows can run so that they leave one of the four sides empty.
  is_surrounded = is_among(nearest_rock_behind(sheets, wall, search, behind.distance))
  Sighting { ..sighting, behind: Around { ..behind, is_surrounded } }
}

// Says whether a spot is enclosed by some points, given the way to each.
fn is_among(ways: [Spot]) -> Bool {
  not ways.is_empty() and ways.all(way => ways.any(other => way.cross(other) > slack))
}

// Returns the nearest wall that looks back at `face` with the point in front of it.
fn far_wall(face: Face, point: Vec3, sheets: [Sheet]) -> Int? {
  var found: Int? = none, least = F64.infinity()
  for index, other in sheets {
    if not other.face.opposes(face) or other.face.depth_of(point) > 0.0 { continue }
    distance = other.face.distance_to(point)
    if distance < least {
      least = distance
      found = index
    }
  }

  found
}

// Looks within `reach` of the point, on a wall and the panels beside it.
fn look_behind(sheets: [Sheet], wall: Int, search: Search) -> Around? {
  sheet = sheets[wall]
  past = sheet.face.depth_of(search.point) * 1000.0 + search.min_gap
  patch = sheet.grid.patch_at(sheet.face.spot_of(search.point))
  beside = if shows_past(sheet, patch, past, search) {
    []
  } else {
    panels_beside(sheets, wall, search.point, Millimetres(search.min_gap))
  }

  beyond = beside.flat_map(panel => rock_behind(sheets[panel], search, reach, sheet.face))
  sheet.grid.look_around(patch, reach, other => shows_past(sheet, other, past, search), beyond)
}

// Returns the way to all that the search finds on them within `metres`, across and up.
fn all_rock_behind(sheets: [Sheet], wall: Int, search: Search, metres: F64) -> List<Spot> {
  panels = [wall] + panels_beside(sheets, wall, search.point, Millimetres(search.min_gap))
  panels.flat_map(panel => rock_behind(sheets[panel], search, metres, sheets[wall].face))
}

// Returns the way to the nearest few patches of that, of which the first is `distance` away.
fn nearest_rock_behind(sheets: [Sheet], wall: Int, search: Search, distance: F64) -> List<Spot> {
  // In a dense scan the rest are hardly any further, which saves sorting hundreds.
  close = min(distance + 0.3, square_reach)
  var ways = all_rock_behind(sheets, wall, search, close)
  ways.retain(way => way.dot(way) <= close * close)
  if ways.size < enclosing_count { ways = all_rock_behind(sheets, wall, search, square_reach) }
  ways.sort_by(way => way.dot(way))
  ways.truncate(enclosing_count)
  ways
}

// Returns the way to each patch that the search finds within `metres`, as seen square to `viewer`.
fn rock_behind(sheet: Sheet, search: Search, metres: F64, viewer: Face) -> List<Spot> {
  depth = sheet.face.depth_of(search.point)
  past = depth * 1000.0 + search.min_gap
  from = viewer.spot_of(search.point)
  sheet.grid.around_spot(sheet.face.spot_of(search.point), metres)
    .filter(near => shows_past(sheet, near.patch, past, search))
    .map(patch => viewer.spot_of(sheet.face.point_at(sheet.grid.middle_of(patch), depth)) - from)
}

// Says whether the search finds the patch, given how many millimetres beyond the design it begins.
fn shows_past(sheet: Sheet, patch: Int, past: F64, search: Search) -> Bool {
  found = if search.takes_holes { sheet.depths[patch] } else { sheet.rock[patch] }
  found is some(depth) and F64(depth) > past
}

// Returns the search for this wall behind the patch. Rock that's more than the gap short is likely
// the far wall's, unless that shows all around it, so what look like holes in it count as this
// wall.
fn Sighting.search(self, point: Vec3) -> Search {
  takes_holes = -@depth > @min_gap and not (@across?.is_surrounded else false)
  Search { point, min_gap: @min_gap, takes_holes }
}

fn Sighting.is_across_nearer(self) -> Bool {
  (@across?.distance else F64.infinity()) < (@behind?.distance else F64.infinity())
}

// The edge of a ledge has its own wall behind it too, but never on every side.
fn Sighting.is_sure(self) -> Bool {
  nearer = if @is_across_nearer() { @across } else { @behind }
  nearer?.is_surrounded else false
}

fn Sighting.is_level_with(self, other: Sighting) -> Bool {
  (@depth - other.depth).abs() <= @min_gap
}
