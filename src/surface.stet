// Builds up the as-mined surface of one wall from scanned points, and measures it.
//
// Each patch of the wall counts once, however many points fell on it, because a scanner puts far
// more points on the rock that's close to it. Only the patches are kept, and not the points.
import ./cover { Cover, Hider }
import ./face { Face, Spot }
import ./grid { Grid, Nearest }
import ./overbreak { Depth, Depths, Metres }

// A patch counts as scanned if there's a point within this many metres of it.
const scanned_radius = 1.0

// Points that all fit in a strip this many metres wide are a line, and not a scan of the wall.
const max_line_width = 0.25

// A patch within this many metres of a corner's line is on neither side of it.
const line_margin = 0.001

// What the points on a patch have shown so far, in millimetres.
type Patch = unseen | short(outermost: Depth) | beyond(total: i128, count: Int)

pub data Measurement {
  overbreak: Metres,
  underbreak: Metres,
  deepest: Metres,  // The greatest overbreak of any patch.
  scanned_percent: Int,
}

// How many patches a wall has in all, and how many of them are hidden.
pub data Hidden { patches: Int, by_muck: Int = 0, by_drives: Int = 0 }

pub fn Hidden.count(self) -> Int { @by_muck + @by_drives }

// A patch whose rock may be that of a wall around the corner. That rock meets this wall in a line,
// and `across` is square to the line.
pub data Corner { patch: Int, across: Spot }

// Some of a wall's patches, and the nearest of them to each patch.
data Selection { is_in: List<Bool>, nearest: List<Nearest> }

// A point that was added to a wall. Only proofs keep these.
pub data Hit { patch: Int, depth: Depth }

pub type Surface {
  pub readonly grid: Grid,
  patches: List<Patch>,

  // Each patch's point that's furthest into the opening.
  pub readonly innermost: List<Depth?>,
  hiders: List<Hider?>,      // What hides each patch's middle.
  shown_patches: List<Int>,  // Those whose middle is inside the wall's outline, and isn't hidden.
  pub readonly hidden: Hidden,
  pub readonly hits: ProofOnly<List<Hit>> = proof_only([]),
}
  // Each patch sums up the points that fell on it, in whatever order, and no others.
  claim every hit in @hits { 0 <= hit.patch < @patches.size }
  claim every patch, shown in @patches { sums_up(shown, @hits, patch) }

  // Each patch of the wall is either measured or counted as hidden.
  claim @shown_patches.size + @hidden.by_muck + @hidden.by_drives == @hidden.patches

spec fn lost_count(hits: [Hit], patch: Int) -> Int {
  hits.count(hit => hit.patch == patch and hit.depth > 0)
}

spec fn lost_total(hits: [Hit], patch: Int) -> Int {
  hits.sum(hit => if hit.patch == patch and hit.depth > 0 { hit.depth } else { 0 })
}

// The mean depth of the patch's points that are beyond the design, or 0 if it has none.
pub spec fn lost_depth(hits: [Hit], patch: Int) -> Int {
  claim (result > 0) == any hit in hits { hit.patch == patch and hit.depth > 0 }

  count = lost_count(hits, patch)
  if count == 0 { 0 } else { (lost_total(hits, patch) + count / 2) / count }
}

pub spec fn has_point(hits: [Hit], patch: Int) -> Bool {
  any hit in hits { hit.patch == patch }
}

spec fn lists(corners: [Corner], patch: Int) -> Bool {
  any corner in corners { corner.patch == patch }
}

spec fn sums_up(shown: Patch, hits: [Hit], patch: Int) -> Bool {
  match shown {
    :unseen => not has_point(hits, patch)
    :short(outermost) => has_point(hits, patch) and lost_count(hits, patch) == 0 and outermost <= 0
    :beyond(total, count) =>
      count == lost_count(hits, patch) and total == lost_total(hits, patch) and 0 < count <= total
  }
}

// Says whether this is `before` with one more point, which is `metres` beyond the design at a spot.
pub spec fn Surface.adds_to(self, before: Surface, spot: Spot, metres: F64) -> Bool {
  hit = @hits.last() else return false
  @hits == before.hits + [hit]
    and @has_patches_of(before)
    and hit.patch == @grid.patch_at(spot)
    and (metres * 1000.0).round().to_int() == hit.depth
}

// Says whether the two are cut into the same patches, with the same ones hidden.
pub spec fn Surface.has_patches_of(self, other: Surface) -> Bool {
  identical(@grid, other.grid)
    and @hiders == other.hiders
    and @shown_patches == other.shown_patches
    and @hidden == other.hidden
}

// The volume beyond the design on the patches that have points, in millimetres times a patch's
// area.
spec fn Surface.volume_seen(self) -> Int { @shown_patches.sum(patch => lost_depth(@hits, patch)) }

// Says whether `depths` has one for each patch that shows, and takes them all from the points. A
// patch with lost rock has its own, and any other has lost as much as some patch with a point has.
spec fn Surface.shows(self, depths: [Depth]) -> Bool {
  depths.size == @shown_patches.size and every i, patch in @shown_patches {
    if lost_depth(@hits, patch) > 0 {
      depths[i] == lost_depth(@hits, patch)
    } else {
      any hit in @hits { max(depths[i], 0) == lost_depth(@hits, hit.patch) }
    }
  }
}

// All that's promised of a wall's measurement, whatever was taken for clutter or doubted.
pub spec fn Surface.bears_out(self, measurement: Measurement?) -> Bool {
  measured = measurement
    else return @shown_patches.is_empty() or every hit in @hits { hit.depth <= 0 }
  not @hits.is_empty()
    and measured.overbreak.units * @shown_patches.size >= @volume_seen()
    and any depths: Depths {
      @shows(depths) and measured.overbreak == overbreak.elos(depths)
    }
}

fn Patch.with_point(self, depth: Depth) -> Patch {
  // Where a patch has lost rock, no point short of the design changes it, before or afterward.
  claim if self is :beyond(_, _) and depth <= 0 { result == self }
  claim if self is not :beyond(_, _) and depth > 0 { result == :beyond(depth, 1) }

  match self {
    :beyond(total, count) => if depth > 0 { :beyond(total + depth, count + 1) } else { self }
    _ if depth > 0 => :beyond(depth, 1)
    :short(outermost) => :short(max(outermost, depth))
    :unseen => :short(depth)
  }
}

fn Patch.depth(self) -> Depth? {
  match self {
    :unseen => none
    :short(outermost) => outermost
    :beyond(total, count) => Int((total + count / 2) / count)
  }
}

// Says whether the patches that are measured are just those of the wall whose middles show.
pub spec fn Surface.is_cut_from(self, face: Face, cover: Cover) -> Bool {
  inside = range_list(0, @grid.size()).filter(patch => face.encloses(@grid.middle_of(patch)))
  @hidden.patches == inside.size
    and @hiders.size == @grid.size()
    and (every patch, hider in @hiders {
      hider == cover.hider_of(face.point_at(@grid.middle_of(patch), 0.0))
    })
    and @shown_patches
      == inside.filter(patch => { not cover.hides(face.point_at(@grid.middle_of(patch), 0.0)) })
}

// Returns none if the wall is such a sliver that no patch lies inside it.
pub fn Surface.new(face: Face, cover: Cover = Cover {}) -> Surface? {
  claim if result is some(blank) { blank.hits.is_empty() and blank.is_cut_from(face, cover) }
  claim if result is some(blank) and cover.is_empty() { blank.hidden.count() == 0 }

  cut = Grid.new(face.width, face.height)
  var wall_patches = List<Int>()
  for patch in 0..cut.size() {
    invariant wall_patches
      == range_list(0, patch).filter(each => face.encloses(cut.middle_of(each)))

    if face.encloses(cut.middle_of(patch)) { wall_patches.push(patch) }
  }

  if wall_patches.is_empty() { return none }
  hiders = List.filled_by(cut.size(), patch => {
    cover.hider_of(face.point_at(cut.middle_of(patch), 0.0))
  })

  Surface {
    grid: cut,
    patches: List.filled(cut.size(), Patch.unseen),
    innermost: List<Depth?>.filled(cut.size(), none),
    hiders,
    shown_patches: wall_patches.filter(patch => hiders[patch] is none),
    hidden: Hidden {
      patches: wall_patches.size,
      by_muck: wall_patches.count(patch => hiders[patch] == :muck),
      by_drives: wall_patches.count(patch => hiders[patch] == :drive),
    },
  }
}

// Says whether the patch that a spot falls on is hidden.
pub fn Surface.hides(self, spot: Spot) -> Bool { @hiders[@grid.patch_at(spot)] is not none }

// Adds a point that lies `metres` beyond the design, at a spot within the wall's outline.
pub fn Surface.add(edit self, spot: Spot, metres: F64) {
  claim @adds_to(old self, spot, metres)

  depth = (metres * 1000.0).round().to_int() else panic("coordinates are checked as they're read")
  patch = @grid.patch_at(spot)
  @patches[patch] = @patches[patch].with_point(depth)
  @innermost[patch] = min(@innermost[patch] else depth, depth)
  @hits = proof_only(@hits + [Hit { patch, depth }])
}

// Returns the depth that each patch's points show, whoever's rock they're on.
pub fn Surface.depths(self) -> List<Depth?> {
  claim every hit in @hits { 0 <= hit.patch < result.size }
  claim every patch, shown in result {
    (shown is not none) == has_point(@hits, patch)
      and max(shown else 0, 0) == lost_depth(@hits, patch)
  }

  @patches.map(patch => patch.depth())
}

// Says whether `seen` has the depth of each patch with lost rock, and none that the points don't
// show.
spec fn Surface.spares_lost_rock(self, seen: [Depth?]) -> Bool {
  (every hit in @hits { 0 <= hit.patch < seen.size }) and every patch, depth in seen {
    max(depth else 0, 0) == lost_depth(@hits, patch) and (depth is none or has_point(@hits, patch))
  }
}

fn Surface.trusted_depths(self, ignored: [Int]) -> List<Depth?> {
  proved require every patch in ignored { lost_depth(@hits, patch) == 0 }
  claim @spares_lost_rock(result)

  var seen = @depths()
  for patch in ignored { seen[patch] = none }

  seen
}

// Returns none if no patch is in it.
fn Selection.new(grid: Grid, take is_in: List<Bool>) -> Selection? {
  claim (result is none) == not is_in.has(true)
  claim if result is some(selection) { selection.is_in == is_in }

  if not is_in.has(true) { return none }
  nearest = grid.nearest_marked(is_in) else panic("a patch is marked")
  Selection { is_in, nearest }
}

// Returns none if all of its patches are in corners.
fn Selection.without(self, corners: [Corner], grid: Grid) -> Selection? {
  claim if result is some(rest) {
    rest.is_in.size == @is_in.size and every patch, is_in in rest.is_in {
      if is_in { @is_in[patch] and not lists(corners, patch) }
    }
  }

  // This only saves finding the nearest patches a second time.
  if corners.is_empty() { return self }
  var is_in = copy @is_in
  for corner in corners { is_in[corner.patch] = false }
  Selection.new(grid, is_in)
}

// Says whether the corner's line runs between two patches.
fn Corner.separates(self, grid: Grid, one: Int, other: Int) -> Bool {
  on_line = grid.middle_of(@patch)
  a = (grid.middle_of(one) - on_line).dot(@across)
  b = (grid.middle_of(other) - on_line).dot(@across)
  min(a, b) < -line_margin and max(a, b) > line_margin
}

// Returns a depth for each patch that shows. One with no point takes that of the `nearest`, so
// that a shadow in the scan doesn't pass for a clean wall. But rock in a corner only speaks for
// what it hides. On the side of it where the wall shows, a patch is at least as deep as that wall.
fn Surface.fill_shadows(
  self,
  seen: [Depth?],
  nearest: [Nearest],
  nearest_own: [Nearest],
  corners: [Corner],
) -> Depths {
  proved require @spares_lost_rock(seen)
  claim @shows(result)

  corners_at = corners.group_by(corner => corner.patch)
  @shown_patches.map(patch => {
    if seen[patch] is some(depth) { return depth }
    (lender, own) = (nearest[patch].patch, nearest_own[patch].patch)
    (some(lent), some(own_depth)) =
      (seen[lender], seen[own]) else panic("only patches with a depth are marked")
    is_hidden = corners_at.get(lender) is some(found)
      and found.any(corner => corner.separates(@grid, patch, own))
    if is_hidden { lent } else { max(lent, own_depth) }
  })
}

// Returns how much of the whole wall shows, and is near one of its `own` patches.
fn Surface.scanned_percent(self, own: Selection) -> Int {
  claim if result != 0 {
    @grid.has_triangle(range_list(0, own.is_in.size).filter(patch => own.is_in[patch]))
  }

  if @grid.fits_in_strip(own.is_in, max_line_width) { return 0 }
  scanned = @shown_patches.count(patch => own.nearest[patch].distance <= scanned_radius)
  scanned * 100 / @hidden.patches
}

// Returns none if no point is left on the wall without the `ignored` patches, or if all of it is
// hidden. A patch in `corners` keeps its depth, but doesn't show that the wall was scanned.
pub fn Surface.measure(self, ignored: [Int], corners: [Corner]) -> Measurement? {
  proved require every patch in ignored { lost_depth(@hits, patch) == 0 }
  claim @bears_out(result)

  // A wall that only has points in its corners wasn't scanned at all.
  claim if result is some(measured) and every hit in @hits { lists(corners, hit.patch) } {
    measured.scanned_percent == 0
  }

  // Nor was one whose other points are all on one patch, or on one straight line of patches.
  claim if result is some(measured) and measured.scanned_percent != 0 {
    @grid.has_triangle(@hits.map(hit => hit.patch).filter(patch => not lists(corners, patch)))
  }

  // The scanned share is of the whole wall, and has no hidden patch in it.
  claim if result is some(measured) {
    measured.scanned_percent * @hidden.patches <= (@hidden.patches - @hidden.count()) * 100
  }

  // A wall that's all hidden can still have a point, on a patch whose middle is outside it.
  if @shown_patches.is_empty() { return none }
  seen = @trusted_depths(ignored)
  is_trusted = seen.map(depth => depth is not none)
  prove every hit in @hits {
    if hit.depth > 0 { lost_depth(@hits, hit.patch) > 0 and is_trusted[hit.patch] }
  }

  trusted = try Selection.new(@grid, is_trusted)
  own = trusted.without(corners, @grid)
  prove if own is some(rest) {
    every patch, is_in in rest.is_in {
      if is_in { has_point(@hits, patch) and not lists(corners, patch) }
    }
  }

  // A wall that only has rock in its corners has nothing else to fill a shadow from.
  nearest_own = if own is some(rest) { rest.nearest[..] } else { trusted.nearest[..] }
  depths = @fill_shadows(seen, trusted.nearest, nearest_own, corners)
  prove overbreak.volume_beyond(depths) >= @volume_seen()

  Measurement {
    overbreak: overbreak.elos(depths),
    underbreak: overbreak.underbreak(depths),
    deepest: Metres.units(max(depths.max() else panic("a wall has patches"), 0)),
    scanned_percent: if own is some(rest) { @scanned_percent(rest) } else { 0 },
  }
}
