// Finds the points on a wall that may be the rock of a wall around the corner.
//
// Call the wall that's being measured the end, and the one around the corner the side. Rock that
// stands on the side runs up to the end, so its points land there whether or not the end was
// scanned. To tell them from the end's own, a line is drawn from each point along the side,
// straight out of the corner. The point is the side's if the side has rock that's level with that
// line.
//
// A length that's a plain F64 is in metres.
import ./face { Face }
import ./overbreak { Depth }
import ./sheet { Millimetres, Sheet, millimetres, panels_beside }
import ./surface { Corner }
import ./vector { Vec3 }

// Rock is level with the line if their depths differ by no more than this.
const level_margin: Millimetres = 100

// A patch is seen edge-on if there's rock right beside it that's more than this far in front. Over
// a shorter run, rock that slopes at 1 in 3 still counts as level.
const edge_on_step: Millimetres = 75

// Rock that's seen edge-on may drift from level by this share of its run into the corner.
const max_drift = 0.5

// How far to look for level rock around the line's start, and around each place further along it.
const start_reach = 3.0
const line_reach = 1.5

// This far out from the line's start, no point is on the wrong side of the corner.
const corner_clearance = 0.3

// A place on the line is only compared with a wall whose outline it's within this distance of.
const outline_margin = 1.5

// The line is followed onto a panel whose design steps from the side's by at most this much.
const max_panel_step: Millimetres = 1500

// Past a shadow, rock must run on for more than this. Another wall's only crosses the line.
const min_run = 0.25

// The scan shows a wall all around a place if each quarter has a point within this distance.
const surround_reach = 1.5

// Which of a patch's points are compared with the line. Its innermost one may be far in front of
// the wall's own rock, as when the far wall stands past halfway.
type Counted = own_rock | any_rock

// A search of a side for rock that's within `margin` of a depth.
data Level { depth: Millimetres, margin: Millimetres, counted: Counted }

// Returns the patches of `end` that are level with the rock of a wall around the corner. If the end
// has broken, that rock runs on past its design, so even lost rock may be in a corner.
pub fn corner_patches(end: Sheet, sheets: [Sheet]) -> List<Corner> {
  var corners = List<Corner>()
  for wall, side in sheets {
    if not side.face.is_angled_to(end.face) { continue }
    least_depth = least_depth_along(side.face, sheets) else continue
    for patch in 0..end.depths.size {
      point = end.point(patch) else continue

      // The side only keeps its points from as far out of the corner as they stand short, so that's
      // where the line starts.
      start = side.face.slide_from(end.face, point)
      drift = if is_edge_on(end, patch) { (start - point).length() * max_drift } else { 0.0 }
      margin = level_margin + millimetres(drift)

      // This saves a search for all but the patches along the corner.
      if side.depth_of(start) < Millimetres(least_depth) - margin { continue }

      way = side.face.slide_from(end.face, point, further: 1.0) - start
      if has_rock_along(sheets, wall, start, way, margin) {
        corners.push(Corner { patch, across: end.face.way_into(side.face) })
      }
    }
  }

  corners
}

// Returns the depth of the innermost point on any wall that looks the same way as `face`. A panel
// that's all out of sight has no points, but its rock may show on the next.
fn least_depth_along(face: Face, sheets: [Sheet]) -> Depth? {
  depths = sheets.filter_map(panel => {
    if panel.face.looks_with(face) { panel.least_depth } else { none }
  })

  depths.min()
}

// Says whether the patch is on a surface that runs toward its wall, and not along it.
fn is_edge_on(end: Sheet, patch: Int) -> Bool {
  depth = end.depths[patch] else return false
  end.grid.around(patch, max(end.grid.patch_width, end.grid.patch_height)).any(near => {
    end.innermost[near.patch] is some(inner) and Millimetres(depth - inner) > edge_on_step
  })
}

// Says whether a side has rock that's level with the line that runs from `start` in a direction.
fn has_rock_along(sheets: [Sheet], wall: Int, start: Vec3, way: Vec3, margin: Millimetres) -> Bool {
  side = sheets[wall]
  if has_rock_near(side, start, start_reach, margin, :own_rock) { return true }

  // Rock that stands past halfway may only show in front of the far wall's own points. But so does
  // every other wall's along the corner itself, so it's only looked for further out.
  further = start + way * (corner_clearance + line_reach)
  has_rock_near(side, further, line_reach, margin, :any_rock)
    or (is_alongside(side, further) and shows_again(sheets, wall, further, way))
}

// Says whether the rock of a side, or of the panels after it, runs along the line further out. The
// line is followed from `first` through whatever is hidden or in shadow, until the scan shows the
// side all around it.
fn shows_again(sheets: [Sheet], wall: Int, first: Vec3, way: Vec3) -> Bool {
  stride = max(2.0 * line_reach, max(sheets[wall].grid.patch_width, sheets[wall].grid.patch_height))
  var place = first, nearest = F64.infinity(), furthest = -F64.infinity()
  loop {
    var panels = [wall] + panels_beside(sheets, wall, place, max_panel_step)
    panels.retain(panel => is_alongside(sheets[panel], place))
    for rock in panels.flat_map(panel => rock_level_with(sheets[panel], place)) {
      nearest = min(nearest, (rock - first).dot(way))
      furthest = max(furthest, (rock - first).dot(way))
    }

    if furthest - nearest > min_run { return true }
    if panels.is_empty() or panels.any(panel => shows_around(sheets[panel], place)) { return false }
    place = place + way * stride
  }
}

// Says whether the side has rock within `reach` of the place that's level with it.
fn has_rock_near(
  side: Sheet,
  place: Vec3,
  reach: F64,
  margin: Millimetres,
  counted: Counted,
) -> Bool {
  if not is_alongside(side, place) { return false }
  level = Level { depth: side.depth_of(place), margin, counted }
  side.grid.around(side.patch_under(place), reach).any(near => level.finds(side, near.patch))
}

// Returns where the side has rock that's level with a place on the line, and near it.
fn rock_level_with(side: Sheet, place: Vec3) -> List<Vec3> {
  level = Level { depth: side.depth_of(place), margin: level_margin, counted: :any_rock }
  window = side.grid.around_spot(side.face.spot_of(place), line_reach)
  window.filter(near => level.finds(side, near.patch)).map(patch => side.moved_to(place, patch))
}

fn Level.finds(self, side: Sheet, patch: Int) -> Bool {
  (some(own), some(inner)) = (side.depths[patch], side.innermost[patch]) else return false
  if Millimetres(own).is_within(@margin, @depth) { return true }
  is_counted = @counted is :any_rock or Millimetres(own - inner) <= level_margin
  is_counted and Millimetres(inner).is_within(@margin, @depth)
}

// Says whether the place is square to the side, or to somewhere just past its outline.
fn is_alongside(side: Sheet, place: Vec3) -> Bool {
  (side.face.gap_to(side.face.spot_of(place)) else 0.0) <= outline_margin
}

// Says whether the place is square to the side, and the scan shows the side all around there.
fn shows_around(side: Sheet, place: Vec3) -> Bool {
  if not side.face.encloses(side.face.spot_of(place)) { return false }
  found = side.grid.look_around(side.patch_under(place), surround_reach, patch => {
    side.depths[patch] is not none
  })

  found?.is_surrounded else false
}
