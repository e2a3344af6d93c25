// Finds the points on a wall that may be rock left standing on another wall.
//
// Each point goes to the nearest designed wall, so rock that stands more than halfway across goes
// to the wrong one. But an opening has two sides. If this wall shows behind such a point, the point
// is on the far wall, and if the far wall shows across from it, it's on this one. The rock doesn't
// end where the plan divides a side into panels, so neither does the search for it.
import ./face { Face, Spot }
import ./grid { Around, Grid, Nearest }
import ./holes
import ./overbreak { Depth }
import ./surface { Corner, Surface }
import ./vector { Vec3 }

// How far along a wall to look, in metres. A scan that covers the wall has no wider spacing.
const reach = 1.5

// In such a scan, the corners of the square of points that a spot is in are all this close to it.
const square_reach = 2.0

// A spot that's among a scan's points is enclosed by this many of the nearest, however its rows
// run. The corner of a block of rock isn't enclosed by so few of the points behind it.
const enclosing_count = 6

// Rock is on another surface if it's more than this share of the designed width away.
const min_gap_share = 1.0 / 3.0

// A point in a corner is part of a surface if it's level with it to within this many millimetres.
const level_mm = 100.0

// A patch is seen edge-on if there's rock right beside it that's more than this far in front. Over
// a shorter run, rock that slopes at 1 in 3 still counts as level.
const edge_on_mm = 75

// Rock that's seen edge-on may drift from level by this share of its run into the corner.
const max_drift = 0.5

// This many metres out from the line that divides a corner, no point is on the wrong side of it.
const corner_clearance = 0.3

// Past a shadow, rock must run on for more than this many metres. Another wall's only crosses.
const min_run = 0.25

// Keeps floating-point error from settling a tie.
const slack = 1e-6

// A designed wall, with the depth of each patch that was given a point, and of its innermost one.
pub type Sheet {
  face: Face,
  pub readonly grid: Grid,
  pub readonly depths: List<Depth?>,
  rock: List<Depth?>,  // The same, without those that are down holes.
  innermost: List<Depth?>,
  least_depth: Depth?,  // That of the wall's innermost point.
}

pub fn Sheet.new(face: Face, surface: Surface) -> Sheet {
  claim result.depths == surface.depths()

  depths = surface.depths()
  Sheet {
    face,
    grid: surface.grid,
    rock: holes.without_holes(surface.grid, depths),
    depths,
    innermost: surface.innermost,
    least_depth: surface.innermost.filter_map(depth => depth).min(),
  }
}

// What the scan shows around a patch that's short of its design. Lengths are in millimetres.
data Sighting {
  depth: F64,
  min_gap: F64,
  behind: Around?,  // This wall's rock, more than `min_gap` behind the patch.
  across: Around?,  // The far wall's rock, more than `min_gap` across from it.
}

// A search for rock that's more than `min_gap` millimetres behind a point.
data Search { point: Vec3, min_gap: F64, takes_holes: Bool = false }

// A wall's sightings, and the nearest sure one to each patch, if it has any.
data Sightings { at: List<Sighting?>, nearest_sure: List<Nearest>? }

// Returns, for each wall, the patches that can't be trusted to be its own.
pub fn doubtful_patches(sheets: [Sheet]) -> List<List<Int>> {
  // Lost rock is never doubted.
  claim result.size == sheets.size
  claim every wall, patches in result {
    every patch in patches {
      sheets[wall].depths.get(patch) is some(some(depth)) and depth <= 0
    }
  }

  seen = List.filled_by(sheets.size, wall => {
    at = List.filled_by(sheets[wall].depths.size, patch => sighting_at(sheets, wall, patch))
    is_sure = at.map(each => each?.is_sure() else false)
    Sightings { nearest_sure: sheets[wall].grid.nearest_marked(is_sure), at }
  })

  List.filled_by(sheets.size, wall => doubtful_on(sheets, wall, seen))
}

fn doubtful_on(sheets: [Sheet], wall: Int, seen: [Sightings]) -> List<Int> {
  claim every patch in result {
    sheets[wall].depths.get(patch) is some(some(depth)) and depth <= 0
  }

  var doubtful = List<Int>()
  for patch, depth in sheets[wall].depths {
    if depth is some(short) and short <= 0 and is_doubtful(sheets, wall, patch, seen) {
      doubtful.push(patch)
    }
  }

  doubtful
}

fn is_doubtful(sheets: [Sheet], wall: Int, patch: Int, seen: [Sightings]) -> Bool {
  own = seen[wall].at[patch] else return false
  if own.is_sure() { return not own.is_across_nearer() }

  // Nothing surrounds a scan's outer row or two, so they go with the surface that they're on.
  point = sheets[wall].point(patch) else panic("it was sighted")
  if nearest_sure(sheets, wall, point, own.min_gap, seen) is some(sure)
      and own.is_level_with(sure) {
    if sure.is_across_nearer() {
      if own.across is not none { return false }
    } else if own.behind is not none
        or not all_rock_behind(sheets, wall, own.search(point), square_reach).is_empty() {
      return true
    }
  }

  // At a scan's edge, either wall can be a little nearer just because its points reach further.
  if own.behind is some(behind) and own.across is some(across) {
    return across.distance > behind.distance / 2.0
  }

  // With too little in sight to decide, a patch is only trusted if it's close to its design.
  -own.depth > own.min_gap
}

// Returns the sure sighting that's nearest to the point, if it's near enough to speak for it. In a
// wall's corner, a square of each wall's points can lie between the two.
fn nearest_sure(
  sheets: [Sheet],
  wall: Int,
  point: Vec3,
  min_gap: F64,
  seen: [Sightings],
) -> Sighting? {
  var found: Sighting? = none, least = F64.infinity()
  for panel in [wall] + panels_beside(sheets, wall, point, min_gap) {
    nearest = seen[panel].nearest_sure else continue
    (cut, spot) = (sheets[panel].grid, sheets[panel].face.spot_of(point))
    patch = nearest[cut.patch_at(spot)].patch
    way = cut.middle_of(patch) - spot
    if way.dot(way) < least {
      least = way.dot(way)
      found = seen[panel].at[patch]
    }
  }

  sure = try found
  furthest = 2.0 * if sure.is_across_nearer() { reach } else { square_reach }
  if least.sqrt() <= furthest + slack { sure } else { none }
}

// Returns the patches of `sheet` that are level with the rock of a wall around the corner.
// That rock runs up to this wall, so its points land here whether or not this wall was scanned.
// If this wall has broken, the rock runs on past its design, so even lost rock may be in a corner.
pub fn corner_patches(sheet: Sheet, sheets: [Sheet]) -> List<Corner> {
  var corners = List<Corner>()
  for wall, other in sheets {
    if not other.face.is_angled_to(sheet.face) { continue }
    least_depth = least_depth_along(other.face, sheets) else continue
    for patch in 0..sheet.depths.size {
      point = sheet.point(patch) else continue

      // The other wall only keeps its points from as far out of the corner as they stand short.
      start = other.face.slide_from(sheet.face, point)
      drift = if sheet.is_edge_on(patch) { (start - point).length() * max_drift } else { 0.0 }
      margin = level_mm + drift * 1000.0

      // This saves a search for all but the patches along the corner.
      if other.face.depth_of(start) * 1000.0 < F64(least_depth) - margin { continue }

      // Rock that stands past halfway may only show in front of the far wall's own points. But so
      // does every other wall's along the corner itself, so it's only looked for further out.
      way = other.face.slide_from(sheet.face, point, further: 1.0) - start
      further = start + way * (corner_clearance + reach)
      is_level = other.is_level_with(start, 2.0 * reach, margin, level_mm)
        or other.is_level_with(further, reach, margin, F64.infinity())
        or (other.reaches(further) and runs_on_level(sheets, wall, further, way))

      if is_level {
        corners.push(Corner { patch, across: sheet.face.way_into(other.face) })
      }
    }
  }

  corners
}

// Returns the depth of the innermost point on any wall that looks the same way as `face`. A panel
// that's all out of sight has no points, but its rock may show on the next.
fn least_depth_along(face: Face, sheets: [Sheet]) -> Depth? {
  depths = sheets.filter_map(panel => {
    if panel.face.looks_with(face) { panel.least_depth } else { none }
  })

  depths.min()
}

// Says whether the rock of a wall, or of the panels after it, runs along a line out of the corner.
// The line is followed from `first` through whatever is hidden or in shadow, until the scan shows
// the wall all around it.
fn runs_on_level(sheets: [Sheet], wall: Int, first: Vec3, way: Vec3) -> Bool {
  stride = max(2.0 * reach, max(sheets[wall].grid.patch_width, sheets[wall].grid.patch_height))
  var place = first, nearest = F64.infinity(), furthest = -F64.infinity()
  loop {
    var panels = [wall] + panels_beside(sheets, wall, place, reach * 1000.0)
    panels.retain(panel => sheets[panel].reaches(place))
    for rock in panels.flat_map(panel => sheets[panel].rock_level_with(place)) {
      nearest = min(nearest, (rock - first).dot(way))
      furthest = max(furthest, (rock - first).dot(way))
    }

    if furthest - nearest > min_run { return true }
    if panels.is_empty() or panels.any(panel => sheets[panel].shows_around(place)) { return false }
    place = place + way * stride
  }
}

// Returns the places within `reach` of the point where this wall has rock that's level with it.
fn Sheet.rock_level_with(self, point: Vec3) -> List<Vec3> {
  depth = @face.depth_of(point)
  @grid.around_spot(@face.spot_of(point), reach)
    .filter(near => @has_rock_at(near.patch, depth * 1000.0, level_mm, F64.infinity()))
    .map(patch => @face.point_at(@grid.middle_of(patch), depth))
}

// Says whether the point is square to this wall, or to somewhere within `reach` of its outline.
fn Sheet.reaches(self, point: Vec3) -> Bool {
  (@face.gap_to(@face.spot_of(point)) else 0.0) <= reach
}

// Says whether the point is square to this wall, and the scan shows it on every side of there.
fn Sheet.shows_around(self, point: Vec3) -> Bool {
  spot = @face.spot_of(point)
  @face.encloses(spot)
    and @grid.look_around(@grid.patch_at(spot), reach, patch => @depths[patch] is not none)
      is some(found)
    and found.is_surrounded
}

// Says whether the patch is on a surface that runs toward this wall, and not along it.
fn Sheet.is_edge_on(self, patch: Int) -> Bool {
  depth = @depths[patch] else return false
  beside = @grid.look_around(patch, max(@grid.patch_width, @grid.patch_height), other => {
    @innermost[other] is some(inner) and depth - inner > edge_on_mm
  })

  beside is not none
}

// Says whether a patch within `metres` of the point has rock at its depth.
fn Sheet.is_level_with(self, point: Vec3, metres: F64, margin: F64, spread: F64) -> Bool {
  if not @reaches(point) { return false }
  from = @face.depth_of(point) * 1000.0
  found = @grid.look_around(@grid.patch_at(@face.spot_of(point)), metres, patch => {
    @has_rock_at(patch, from, margin, spread)
  })

  found is not none
}

// Says whether the patch has rock within `margin` of the depth `from`. Its innermost point counts
// if that's at most `spread` in front. All three are in millimetres.
fn Sheet.has_rock_at(self, patch: Int, from: F64, margin: F64, spread: F64) -> Bool {
  (some(depth), some(inner)) = (@depths[patch], @innermost[patch]) else return false
  (F64(depth) - from).abs() <= margin
    or (F64(depth - inner) <= spread and (F64(inner) - from).abs() <= margin)
}

// Returns where the patch's rock is, if it has any.
fn Sheet.point(self, patch: Int) -> Vec3? {
  @face.point_at(@grid.middle_of(patch), F64(try @depths[patch]) / 1000.0)
}

// Returns none unless the patch is short of its design and has a wall across from it.
fn sighting_at(sheets: [Sheet], wall: Int, patch: Int) -> Sighting? {
  sheet = sheets[wall]
  depth = try sheet.depths[patch]
  if depth > 0 { return none }
  point = try sheet.point(patch)
  far = try far_wall(sheet.face, point, sheets)
  min_gap = (sheets[far].face.distance_to(point) * 1000.0 - F64(depth)) * min_gap_share
  across = look_behind(sheets, far, Search { point, min_gap })
  var sighting = Sighting { depth: F64(depth), min_gap, behind: none, across }

  // In a dense scan the far wall is right across from most patches, which saves a long search.
  if across?.distance == 0.0 { return sighting }
  search = sighting.search(point)
  behind = look_behind(sheets, wall, search) else return sighting
  sighting.behind = behind
  if sighting.is_sure() or sighting.is_across_nearer() { return sighting }

  // A sparse scan's rows can run so that they leave one of the four sides empty.
  is_surrounded = is_among(nearest_rock_behind(sheets, wall, search, behind.distance))
  Sighting { ..sighting, behind: Around { ..behind, is_surrounded } }
}

// Says whether a spot is enclosed by some points, given the way to each.
fn is_among(ways: [Spot]) -> Bool {
  not ways.is_empty() and ways.all(way => ways.any(other => way.cross(other) > slack))
}

// Returns the nearest wall that looks back at `face` with the point in front of it.
fn far_wall(face: Face, point: Vec3, sheets: [Sheet]) -> Int? {
  var found: Int? = none, least = F64.infinity()
  for index, other in sheets {
    if not other.face.opposes(face) or other.face.depth_of(point) > 0.0 { continue }
    distance = other.face.distance_to(point)
    if distance < least {
      least = distance
      found = index
    }
  }

  found
}

// Returns the other walls near the point that look the same way as this one, and whose design steps
// from its own by at most `max_step` millimetres there.
fn panels_beside(sheets: [Sheet], wall: Int, point: Vec3, max_step: F64) -> List<Int> {
  face = sheets[wall].face
  var panels = List<Int>()
  for index, other in sheets {
    if index == wall or not other.face.looks_with(face) { continue }
    spot = other.face.spot_of(point)
    if not other.face.is_near(spot, 2.0 * square_reach) { continue }
    nearest = other.grid.middle_of(other.grid.patch_at(spot))
    step = face.depth_of(other.face.point_at(nearest, 0.0))
    if step.abs() * 1000.0 <= max_step { panels.push(index) }
  }

  panels
}

// Looks within `reach` of the point, on a wall and the panels beside it.
fn look_behind(sheets: [Sheet], wall: Int, search: Search) -> Around? {
  sheet = sheets[wall]
  past = sheet.face.depth_of(search.point) * 1000.0 + search.min_gap
  patch = sheet.grid.patch_at(sheet.face.spot_of(search.point))
  beside = if sheet.shows_past(patch, past, search) {
    []
  } else {
    panels_beside(sheets, wall, search.point, search.min_gap)
  }

  beyond = beside.flat_map(panel => sheets[panel].rock_behind(search, reach, sheet.face))
  sheet.grid.look_around(patch, reach, other => sheet.shows_past(other, past, search), beyond)
}

// Returns the way to all that the search finds on them within `metres`, across and up.
fn all_rock_behind(sheets: [Sheet], wall: Int, search: Search, metres: F64) -> List<Spot> {
  panels = [wall] + panels_beside(sheets, wall, search.point, search.min_gap)
  panels.flat_map(panel => sheets[panel].rock_behind(search, metres, sheets[wall].face))
}

// Returns the way to the nearest few patches of that, of which the first is `distance` away.
fn nearest_rock_behind(sheets: [Sheet], wall: Int, search: Search, distance: F64) -> List<Spot> {
  // In a dense scan the rest are hardly any further, which saves sorting hundreds.
  close = min(distance + 0.3, square_reach)
  var ways = all_rock_behind(sheets, wall, search, close)
  ways.retain(way => way.dot(way) <= close * close)
  if ways.size < enclosing_count { ways = all_rock_behind(sheets, wall, search, square_reach) }
  ways.sort_by(way => way.dot(way))
  ways.truncate(enclosing_count)
  ways
}

// Returns the way to each patch that the search finds within `metres`, as seen square to `viewer`.
fn Sheet.rock_behind(self, search: Search, metres: F64, viewer: Face) -> List<Spot> {
  depth = @face.depth_of(search.point)
  past = depth * 1000.0 + search.min_gap
  from = viewer.spot_of(search.point)
  @grid.around_spot(@face.spot_of(search.point), metres)
    .filter(near => @shows_past(near.patch, past, search))
    .map(patch => viewer.spot_of(@face.point_at(@grid.middle_of(patch), depth)) - from)
}

// Says whether the search finds the patch, given how many millimetres beyond the design it begins.
fn Sheet.shows_past(self, patch: Int, past: F64, search: Search) -> Bool {
  found = if search.takes_holes { @depths[patch] } else { @rock[patch] }
  found is some(depth) and F64(depth) > past
}

// Returns the search for this wall behind the patch. Rock that's more than the gap short is likely
// the far wall's, unless that shows all around it, so what look like holes in it count as this
// wall.
fn Sighting.search(self, point: Vec3) -> Search {
  takes_holes = -@depth > @min_gap and not (@across?.is_surrounded else false)
  Search { point, min_gap: @min_gap, takes_holes }
}

fn Sighting.is_across_nearer(self) -> Bool {
  (@across?.distance else F64.infinity()) < (@behind?.distance else F64.infinity())
}

// The edge of a ledge has its own wall behind it too, but never on every side.
fn Sighting.is_sure(self) -> Bool {
  nearer = if @is_across_nearer() { @across } else { @behind }
  nearer?.is_surrounded else false
}

fn Sighting.is_level_with(self, other: Sighting) -> Bool {
  (@depth - other.depth).abs() <= @min_gap
}
