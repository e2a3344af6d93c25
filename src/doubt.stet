// Finds the points on a wall that may be rock left standing on another wall.
//
// Each point goes to the nearest designed wall, so rock that stands more than halfway across goes
// to the wrong one. But an opening has two sides. If this wall shows behind such a point, the point
// is on the far wall, and if the far wall shows across from it, it's on this one.
import ./face { Face }
import ./grid { Around, Grid }
import ./overbreak { Depth }
import ./surface { Corner }
import ./vector { Vec3 }

// How far along a wall to look, in metres. A scan that covers the wall has no wider spacing.
const reach = 1.5

// Rock is on another surface if it's more than this share of the designed width away.
const min_gap_share = 1.0 / 3.0

// A point in a corner is part of a surface if it's level with it to within this many millimetres.
const level_mm = 100.0

// A patch is seen edge-on if there's rock right beside it that's more than this far in front. Over
// a shorter run, rock that slopes at 1 in 3 still counts as level.
const edge_on_mm = 75

// Rock that's seen edge-on may drift from level by this share of its run into the corner.
const max_drift = 0.5

// This many metres out from the line that divides a corner, no point is on the wrong side of it.
const corner_clearance = 0.3

// A designed wall, with the depth of each patch that was given a point, and of its innermost one.
pub data Sheet { face: Face, grid: Grid, depths: List<Depth?>, innermost: List<Depth?> }

// What the scan shows around a patch that's short of its design. Lengths are in millimetres.
data Sighting {
  depth: F64,
  min_gap: F64,
  behind: Around?,  // This wall's rock, more than `min_gap` behind the patch.
  across: Around?,  // The far wall's rock, more than `min_gap` across from it.
}

// Returns the patches of `sheet` that can't be trusted to be its own. `sheets` has every wall.
pub fn doubtful_patches(sheet: Sheet, sheets: [Sheet]) -> List<Int> {
  // Lost rock is never doubted.
  claim every patch in result { sheet.depths.get(patch) is some(some(depth)) and depth <= 0 }

  sightings = List.filled_by(sheet.depths.size, patch => sighting_at(sheet, patch, sheets))
  nearest_sure = sheet.grid.nearest_marked(sightings.map(each => each?.is_sure() else false))
  var doubtful = List<Int>()
  for patch, each in sightings {
    own = each else continue

    // Nothing surrounds a scan's outer row or two, so they go with the surface that they're on.
    var deciding = own
    if nearest_sure is some(nearest) and nearest[patch].distance <= 2.0 * reach {
      sure = sightings[nearest[patch].patch] else panic("only sightings are marked")
      if own.continues(sure) { deciding = sure }
    }

    if deciding.is_doubtful() { doubtful.push(patch) }
  }

  doubtful
}

// Returns the patches of `sheet` that are level with the rock of a wall around the corner.
// That rock runs up to this wall, so its points land here whether or not this wall was scanned.
// If this wall has broken, the rock runs on past its design, so even lost rock may be in a corner.
pub fn corner_patches(sheet: Sheet, sheets: [Sheet]) -> List<Corner> {
  var corners = List<Corner>()
  for other in sheets {
    if not other.face.is_angled_to(sheet.face) { continue }
    least_depth = other.innermost.filter_map(depth => depth).min() else continue
    for patch in 0..sheet.depths.size {
      point = sheet.point(patch) else continue

      // The other wall only keeps its points from as far out of the corner as they stand short.
      start = other.face.slide_from(sheet.face, point)
      drift = if sheet.is_edge_on(patch) { (start - point).length() * max_drift } else { 0.0 }
      margin = level_mm + drift * 1000.0

      // This saves a search for all but the patches along the corner.
      if other.face.depth_of(start) * 1000.0 < F64(least_depth) - margin { continue }

      // Rock that stands past halfway may only show in front of the far wall's own points. But so
      // does every other wall's along the corner itself, so it's only looked for further out.
      further = other.face.slide_from(sheet.face, point, further: corner_clearance + reach)
      is_level = other.is_level_with(start, 2.0 * reach, margin, level_mm)
        or other.is_level_with(further, reach, margin, F64.infinity())

      if is_level {
        corners.push(Corner { patch, across: sheet.face.way_into(other.face) })
      }
    }
  }

  corners
}

// Says whether the patch is on a surface that runs toward this wall, and not along it.
fn Sheet.is_edge_on(self, patch: Int) -> Bool {
  depth = @depths[patch] else return false
  beside = @grid.look_around(patch, max(@grid.patch_width, @grid.patch_height), other => {
    @innermost[other] is some(inner) and depth - inner > edge_on_mm
  })

  beside is not none
}

// Says whether there's rock within `metres` of the point, and within `margin` of its depth. A
// patch's innermost point counts if it's at most `spread` in front. Those two are in millimetres.
fn Sheet.is_level_with(self, point: Vec3, metres: F64, margin: F64, spread: F64) -> Bool {
  spot = @face.spot_of(point)
  if @face.gap_to(spot) is some(aside) and aside > reach { return false }
  from = @face.depth_of(point) * 1000.0
  found = @grid.look_around(@grid.patch_at(spot), metres, patch => {
    (some(depth), some(inner)) = (@depths[patch], @innermost[patch]) else return false
    (F64(depth) - from).abs() <= margin
      or (F64(depth - inner) <= spread and (F64(inner) - from).abs() <= margin)
  })

  found is not none
}

// Returns where the patch's rock is, if it has any.
fn Sheet.point(self, patch: Int) -> Vec3? {
  @face.point_at(@grid.middle_of(patch), F64(try @depths[patch]) / 1000.0)
}

// Returns none unless the patch is short of its design and has a wall across from it.
fn sighting_at(sheet: Sheet, patch: Int, sheets: [Sheet]) -> Sighting? {
  depth = try sheet.depths[patch]
  if depth > 0 { return none }
  point = try sheet.point(patch)
  far = try far_wall(sheet.face, point, sheets)
  min_gap = (far.face.distance_to(point) * 1000.0 - F64(depth)) * min_gap_share
  across = far.look_around(point, reach, gap => gap > min_gap)

  // In a dense scan the far wall is right across from most patches, which saves a long search.
  behind = if across?.distance == 0.0 {
    none
  } else {
    sheet.look_around(point, reach, gap => gap > min_gap)
  }

  Sighting { depth: F64(depth), min_gap, behind, across }
}

// Returns the nearest wall that looks back at `face` with the point in front of it.
fn far_wall(face: Face, point: Vec3, sheets: [Sheet]) -> read Sheet? {
  var found: Int? = none, least = F64.infinity()
  for index, other in sheets {
    if not other.face.opposes(face) or other.face.depth_of(point) > 0.0 { continue }
    distance = other.face.distance_to(point)
    if distance < least {
      least = distance
      found = index
    }
  }

  sheets[try found]
}

// Looks for this wall's rock near the point. `matches` is told how many millimetres behind it is.
fn Sheet.look_around(self, point: Vec3, metres: F64, matches: fn(F64) -> Bool) -> Around? {
  from = @face.depth_of(point) * 1000.0
  @grid.look_around(@grid.patch_at(@face.spot_of(point)), metres, patch => {
    @depths[patch] is some(depth) and matches(F64(depth) - from)
  })
}

fn Sighting.is_across_nearer(self) -> Bool {
  (@across?.distance else F64.infinity()) < (@behind?.distance else F64.infinity())
}

// The edge of a ledge has its own wall behind it too, but never on every side.
fn Sighting.is_sure(self) -> Bool {
  nearer = if @is_across_nearer() { @across } else { @behind }
  nearer?.is_surrounded else false
}

// Says whether this patch is level with a sure one, and has the same wall showing near it.
fn Sighting.continues(self, sure: Sighting) -> Bool {
  same_wall = if sure.is_across_nearer() { @across } else { @behind }
  same_wall is not none and (@depth - sure.depth).abs() <= @min_gap
}

fn Sighting.is_doubtful(self) -> Bool {
  if @is_sure() { return not @is_across_nearer() }

  // At a scan's edge, either wall can be a little nearer just because its points reach further.
  if @behind is some(behind) and @across is some(across) {
    return across.distance > behind.distance / 2.0
  }

  // With too little in sight to decide, a patch is only trusted if it's close to its design.
  -@depth > @min_gap
}
