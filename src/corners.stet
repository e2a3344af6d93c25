// Finds the points on a wall that may be the rock of a wall around the corner.
import ./face { Face }
import ./overbreak { Depth }
import ./sheet { Sheet, panels_beside }
import ./surface { Corner }
import ./vector { Vec3 }

// How far along a wall to look, in metres. A scan that covers the wall has no wider spacing.
const reach = 1.5

// A point in a corner is part of a surface if it's level with it to within this many millimetres.
const level_mm = 100.0

// A patch is seen edge-on if there's rock right beside it that's more than this far in front. Over
// a shorter run, rock that slopes at 1 in 3 still counts as level.
const edge_on_mm = 75

// Rock that's seen edge-on may drift from level by this share of its run into the corner.
const max_drift = 0.5

// This many metres out from the line that divides a corner, no point is on the wrong side of it.
const corner_clearance = 0.3

// Past a shadow, rock must run on for more than this many metres. Another wall's only crosses.
const min_run = 0.25

// Returns the patches of `sheet` that are level with the rock of a wall around the corner.
// That rock runs up to this wall, so its points land here whether or not this wall was scanned.
// If this wall has broken, the rock runs on past its design, so even lost rock may be in a corner.
pub fn corner_patches(sheet: Sheet, sheets: [Sheet]) -> List<Corner> {
  var corners = List<Corner>()
  for wall, other in sheets {
    if not other.face.is_angled_to(sheet.face) { continue }
    least_depth = least_depth_along(other.face, sheets) else continue
    for patch in 0..sheet.depths.size {
      point = sheet.point(patch) else continue

      // The other wall only keeps its points from as far out of the corner as they stand short.
      start = other.face.slide_from(sheet.face, point)
      drift = if is_edge_on(sheet, patch) { (start - point).length() * max_drift } else { 0.0 }
      margin = level_mm + drift * 1000.0

      // This saves a search for all but the patches along the corner.
      if other.face.depth_of(start) * 1000.0 < F64(least_depth) - margin { continue }

      // Rock that stands past halfway may only show in front of the far wall's own points. But so
      // does every other wall's along the corner itself, so it's only looked for further out.
      way = other.face.slide_from(sheet.face, point, further: 1.0) - start
      further = start + way * (corner_clearance + reach)
      is_level = is_level_with(other, start, 2.0 * reach, margin, level_mm)
        or is_level_with(other, further, reach, margin, F64.infinity())
        or (reaches(other, further) and runs_on_level(sheets, wall, further, way))

      if is_level {
        corners.push(Corner { patch, across: sheet.face.way_into(other.face) })
      }
    }
  }

  corners
}

// Returns the depth of the innermost point on any wall that looks the same way as `face`. A panel
// that's all out of sight has no points, but its rock may show on the next.
fn least_depth_along(face: Face, sheets: [Sheet]) -> Depth? {
  depths = sheets.filter_map(panel => {
    if panel.face.looks_with(face) { panel.least_depth } else { none }
  })

  depths.min()
}

// Says whether the rock of a wall, or of the panels after it, runs along a line out of the corner.
// The line is followed from `first` through whatever is hidden or in shadow, until the scan shows
// the wall all around it.
fn runs_on_level(sheets: [Sheet], wall: Int, first: Vec3, way: Vec3) -> Bool {
  stride = max(2.0 * reach, max(sheets[wall].grid.patch_width, sheets[wall].grid.patch_height))
  var place = first, nearest = F64.infinity(), furthest = -F64.infinity()
  loop {
    var panels = [wall] + panels_beside(sheets, wall, place, reach * 1000.0)
    panels.retain(panel => reaches(sheets[panel], place))
    for rock in panels.flat_map(panel => rock_level_with(sheets[panel], place)) {
      nearest = min(nearest, (rock - first).dot(way))
      furthest = max(furthest, (rock - first).dot(way))
    }

    if furthest - nearest > min_run { return true }
    if panels.is_empty() or panels.any(panel => shows_around(sheets[panel], place)) { return false }
    place = place + way * stride
  }
}

// Returns the places within `reach` of the point where this wall has rock that's level with it.
fn rock_level_with(sheet: Sheet, point: Vec3) -> List<Vec3> {
  depth = sheet.face.depth_of(point)
  sheet.grid.around_spot(sheet.face.spot_of(point), reach)
    .filter(near => has_rock_at(sheet, near.patch, depth * 1000.0, level_mm, F64.infinity()))
    .map(patch => sheet.face.point_at(sheet.grid.middle_of(patch), depth))
}

// Says whether the point is square to this wall, or to somewhere within `reach` of its outline.
fn reaches(sheet: Sheet, point: Vec3) -> Bool {
  (sheet.face.gap_to(sheet.face.spot_of(point)) else 0.0) <= reach
}

// Says whether the point is square to this wall, and the scan shows it on every side of there.
fn shows_around(sheet: Sheet, point: Vec3) -> Bool {
  spot = sheet.face.spot_of(point)
  sheet.face.encloses(spot)
    and sheet.grid.look_around(
      sheet.grid.patch_at(spot),
      reach,
      patch => sheet.depths[patch] is not none,
    ) is some(found)
    and found.is_surrounded
}

// Says whether the patch is on a surface that runs toward this wall, and not along it.
fn is_edge_on(sheet: Sheet, patch: Int) -> Bool {
  depth = sheet.depths[patch] else return false
  beside = sheet.grid.look_around(
    patch,
    max(sheet.grid.patch_width, sheet.grid.patch_height),
    other => {
      sheet.innermost[other] is some(inner) and depth - inner > edge_on_mm
    },
  )

  beside is not none
}

// Says whether a patch within `metres` of the point has rock at its depth.
fn is_level_with(sheet: Sheet, point: Vec3, metres: F64, margin: F64, spread: F64) -> Bool {
  if not reaches(sheet, point) { return false }
  from = sheet.face.depth_of(point) * 1000.0
  found = sheet.grid.look_around(sheet.grid.patch_at(sheet.face.spot_of(point)), metres, patch => {
    has_rock_at(sheet, patch, from, margin, spread)
  })

  found is not none
}

// Says whether the patch has rock within `margin` of the depth `from`. Its innermost point counts
// if that's at most `spread` in front. All three are in millimetres.
fn has_rock_at(sheet: Sheet, patch: Int, from: F64, margin: F64, spread: F64) -> Bool {
  (some(depth), some(inner)) = (sheet.depths[patch], sheet.innermost[patch]) else return false
  (F64(depth) - from).abs() <= margin
    or (F64(depth - inner) <= spread and (F64(inner) - from).abs() <= margin)
}
