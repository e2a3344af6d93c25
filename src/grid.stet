// Cuts the rectangle around a wall into equal patches, which are numbered along each row in turn.
import ./face { Spot }
import ./window { Window, quarter_of }

// In metres. Patches are larger only on a wall that's over 100 m across.
pub const patch_size = 0.1
const max_patches_across = 1000

// Keeps a length that's a whole number of patches from being rounded the wrong way.
const slack = 1e-6

type Count = Int where 1 <= it <= max_patches_across

pub type Grid {
  pub readonly columns: Count,
  pub readonly rows: Count,
  pub readonly patch_width: F64,
  pub readonly patch_height: F64,
}

pub data Nearest { patch: Int, distance: F64 }

fn patches_across(length: F64) -> Count {
  (length / patch_size - slack).ceil().to_int_clamped(1, max_patches_across)
}

pub fn Grid.new(width: F64, height: F64) -> Grid {
  columns = patches_across(width)
  rows = patches_across(height)
  Grid { columns, rows, patch_width: width / F64(columns), patch_height: height / F64(rows) }
}

pub fn Grid.size(self) -> Size { @columns * @rows }

// A spot on the line between two patches is in the later one, and one on the rim is in the last.
pub fn Grid.patch_at(self, spot: Spot) -> Int {
  column = (spot.u / @patch_width + slack).to_int_clamped(0, @columns - 1)
  row = (spot.v / @patch_height + slack).to_int_clamped(0, @rows - 1)
  row * @columns + column
}

pub fn Grid.middle_of(self, patch: Int) -> Spot {
  Spot {
    u: (F64(patch % @columns) + 0.5) * @patch_width,
    v: (F64(patch / @columns) + 0.5) * @patch_height,
  }
}

// Returns the patches that are up to `reach` metres across and up from one, including itself.
pub fn Grid.around(self, patch: Int, reach: F64) -> Window {
  (row, column) = (patch / @columns, patch % @columns)
  (rows, columns) = (steps(reach, @patch_height), steps(reach, @patch_width))
  @window_of(patch, (column - columns, column + columns + 1), (row - rows, row + rows + 1))
}

// Does the same for a spot, which may be off the grid. The window's centre is the nearest patch.
pub fn Grid.around_spot(self, spot: Spot, reach: F64) -> Window {
  margin = Spot { u: reach + @patch_width / 2.0, v: reach + @patch_height / 2.0 }
  (low, high) = (spot - margin, spot + margin)
  columns = (steps(low.u, @patch_width), steps(high.u, @patch_width))
  rows = (steps(low.v, @patch_height), steps(high.v, @patch_height))
  @window_of(@patch_at(spot), columns, rows)
}

// Takes a range of columns and one of rows, and leaves out any that the grid lacks.
fn Grid.window_of(self, centre: Int, columns: (Int, Int), rows: (Int, Int)) -> Window {
  (row, column) = (centre / @columns, centre % @columns)
  Window {
    centre,
    row_length: @columns,
    left: max(columns.0, 0) - column,
    right: min(columns.1, @columns) - column,
    bottom: max(rows.0, 0) - row,
    top: min(rows.1, @rows) - row,
  }
}

// Returns a distance in whole patches. Anything further is off the grid.
fn steps(metres: F64, patch_length: F64) -> Int {
  (metres / patch_length).round().to_int_clamped(-2 * max_patches_across, 2 * max_patches_across)
}

// The matches near a patch: how far off the nearest is, and whether each quarter has one.
pub data Around { distance: F64, is_surrounded: Bool }

// Sums up the matches that are around a patch. Returns none if there aren't any. `beyond` has the
// way from the patch to each further match, such as one on the next wall.
pub fn Grid.look_around(
  self,
  patch: Int,
  reach: F64,
  matches: fn(Int) -> Bool,
  beyond: [Spot] = [],
) -> Around? {
  if matches(patch) { return Around { distance: 0.0, is_surrounded: true } }
  var least_square = F64.infinity(), has_match = [false; 4]
  near = @around(patch, reach)
  for up in near.bottom..near.top {
    for across in near.left..near.right {
      if not matches(near.patch_at(across, up)) { continue }
      square = (F64(across) * @patch_width).powi(2) + (F64(up) * @patch_height).powi(2)
      least_square = min(least_square, square)
      has_match[quarter_of(across, up)] = true
    }
  }

  for way in beyond {
    least_square = min(least_square, way.dot(way))
    has_match[quarter_of(steps(way.u, @patch_width), steps(way.v, @patch_height))] = true
  }

  if not has_match.has(true) { return none }
  Around { distance: least_square.sqrt(), is_surrounded: not has_match.has(false) }
}

// Returns the nearest marked patch to each patch, or none if no patch is marked. Ties go to the
// later column or row, which makes up for `patch_at` having moved a spot that way.
pub fn Grid.nearest_marked(self, is_marked: [Bool]) -> List<Nearest>? {
  require is_marked.size == @size()
  claim if not is_marked.has(true) { result is none }

  // The nearest marked patch overall is also the nearest within its own column.
  marked_rows = @nearest_rows(is_marked)
  var found = List<Nearest>()
  for row in 0..@rows {
    invariant row == 0 or is_marked.has(true)

    for column in 0..@columns {
      var best: Int? = none, best_square = F64.infinity()
      for step in 0..@columns {
        invariant best is none or is_marked.has(true)

        across = F64(step) * @patch_width
        if across * across > best_square { break }
        for other in [column + step, column - step] {
          if not (0 <= other < @columns) { continue }
          marked_row = marked_rows[row * @columns + other] else continue
          up = F64(marked_row - row) * @patch_height
          square = across * across + up * up
          if square < best_square {
            best = marked_row * @columns + other
            best_square = square
          }
        }
      }

      found.push(Nearest { patch: try best, distance: best_square.sqrt() })
    }
  }

  found
}

// Returns, for each patch, the row of the nearest marked patch in the same column.
fn Grid.nearest_rows(self, is_marked: [Bool]) -> List<Int?> {
  claim is_marked.has(true) or every row in result { row is none }

  var nearest = List<Int?>.filled(@size(), none)
  for column in 0..@columns {
    var below: Int? = none, above: Int? = none
    for row in 0..@rows {
      if is_marked[row * @columns + column] { below = row }
      nearest[row * @columns + column] = below
    }

    for row in reverse 0..@rows {
      invariant is_marked.has(true) or (above is none and every found in nearest { found is none })

      patch = row * @columns + column
      if is_marked[patch] { above = row }
      upper = above else continue
      if nearest[patch] is some(lower) and row - lower < upper - row { continue }
      nearest[patch] = upper
    }
  }

  nearest
}

// Says whether the middles of the marked patches all fit in one straight strip that's `metres`
// wide. Patches that one straight line runs through always fit, however large they are.
pub fn Grid.fits_in_strip(self, is_marked: [Bool], metres: F64) -> Bool {
  // One patch always fits, and so does a straight line of them.
  claim result or @has_triangle(range_list(0, is_marked.size).filter(patch => is_marked[patch]))

  var marked = List<Int>()
  for patch, is_in in is_marked {
    if is_in { marked.push(patch) }
  }

  (one_side, other_side) = (@half_hull(marked), @half_hull(marked.reversed()))
  if one_side.size <= 2 and other_side.size <= 2 { return true }
  spec wanted = range_list(0, is_marked.size).filter(patch => is_marked[patch])
  proof triangle_stays(self, marked.reversed(), marked)
  proof triangle_stays(self, marked, wanted)

  // The narrowest strip runs along an edge of the convex hull.
  hull = one_side + other_side[1..]
  for at in 1..hull.size {
    (from, to) = (hull[at - 1], hull[at])
    edge = @middle_of(to) - @middle_of(from)
    span = hull.map(patch => @turn(from, to, patch)).max() else panic("it has an edge")
    width = F64(span) * @patch_width * @patch_height / edge.dot(edge).sqrt()

    // This is how far one patch reaches across the strip, in the same units as `span`.
    patch_span = (to % @columns - from % @columns).abs() + (to / @columns - from / @columns).abs()
    if width <= metres + slack or span < patch_span { return true }
  }

  false
}

// Takes patches in rising or falling order. Returns the corners of their convex hull that lead
// anticlockwise from the first to the last.
fn Grid.half_hull(self, patches: [Int]) -> List<Int> {
  claim result.size <= 2 or @has_triangle(patches)

  var hull = List<Int>()
  for patch in patches {
    invariant every corner in hull { patches.has(corner) }

    while hull.size >= 2 and @turn(hull[hull.size - 2], hull[hull.size - 1], patch) <= 0 {
      hull.truncate(hull.size - 1)
    }

    hull.push(patch)
  }

  hull
}

// Returns twice the area of the triangle, counted in patches. It's negative if they run clockwise.
fn Grid.turn(self, a: Int, b: Int, c: Int) -> Int {
  (row, column) = (a / @columns, a % @columns)
  (b % @columns - column) * (c / @columns - row) - (b / @columns - row) * (c % @columns - column)
}

// Says whether the middles of some three of the patches aren't on one straight line.
pub spec fn Grid.has_triangle(self, patches: [Int]) -> Bool {
  any a in patches {
    any b in patches {
      any c in patches { not @are_in_line(a, b, c) }
    }
  }
}

spec fn Grid.are_in_line(self, a: Int, b: Int, c: Int) -> Bool {
  (b % @columns - a % @columns) * (c / @columns - a / @columns)
    == (b / @columns - a / @columns) * (c % @columns - a % @columns)
}

proof fn triangle_stays(grid: Grid, few: [Int], more: [Int]) {
  require every patch in few { more.has(patch) }
  claim if grid.has_triangle(few) { grid.has_triangle(more) }
}
