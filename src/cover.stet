// What hides rock from the scanner: the muck in a stope, and the drives that open into it.
import ./vector { Vec3 }

const margin_mm = 500.0      // Each hides this much more than the plan draws.
const min_muck_cosine = 0.5  // Muck may slope by up to 60 degrees.
const min_drive_run = 0.1    // The least distance between a drive's ends, seen from above.

// These keep a drive or a pile that's exactly on its limit from being rounded past it.
const run_slack = 1e-6
const cosine_slack = 1e-9

pub table Problem | message: Str {
  no_plane        | "its three points must make a plane, so they can't be in one line"
  too_steep       | "its plane must be no steeper than 60 degrees"
  no_size         | "its width and height must be more than 0"
  too_short       | "its ends must be at least 0.1 m apart, seen from above"
}

// The plane on top of the pile.
pub type Muck { top: Vec3, normal: Vec3 }

pub type Drive {
  from: Vec3,
  heading: Vec3,  // It's level, and has a length of 1.
  run: F64,       // The level distance between the ends.
  grade: F64,     // How far the floor climbs in each metre of that.
  width: F64,
  height: F64,
}

pub data Cover { muck: Muck? = none, drives: List<Drive> = [] }

pub type Hider = muck | drive

pub fn Muck.new(a: Vec3, b: Vec3, c: Vec3) -> Muck {
  // The quotient is as long as the triangle is narrow, which shows a line however long that is.
  longest = max((b - a).length(), max((c - a).length(), (c - b).length()))
  normal = ((b - a).cross(c - a) / longest).unit() else fail Problem.no_plane
  if normal.z.abs() < min_muck_cosine - cosine_slack { fail Problem.too_steep }
  Muck { top: a, normal }
}

// `from` and `to` are the ends of the floor's centre line.
pub fn Drive.new(from: Vec3, to: Vec3, width: F64, height: F64) -> Drive {
  if not (width > 0.0 and height > 0.0) { fail Problem.no_size }
  level = Vec3 { ..to - from, z: 0.0 }
  run = level.length()
  if run < min_drive_run - run_slack { fail Problem.too_short }
  Drive { from, heading: level / run, run, grade: (to.z - from.z) / run, width, height }
}

pub fn Cover.is_empty(self) -> Bool { @muck is none and @drives.is_empty() }

pub fn Cover.hides(self, place: Vec3) -> Bool { @hider_of(place) is not none }

// A place that both hide is the muck's.
pub fn Cover.hider_of(self, place: Vec3) -> Hider? {
  claim if @is_empty() { result is none }

  if @muck is some(pile) and pile.hides(place) { return :muck }
  if @drives.any(drive => drive.hides(place)) { :drive } else { none }
}

fn Muck.hides(self, place: Vec3) -> Bool { is_in_margin((place - @top).dot(@normal) / @normal.z) }

fn Drive.hides(self, place: Vec3) -> Bool {
  offset = place - @from
  along = offset.dot(@heading)
  is_in_margin(@heading.cross(offset).z.abs() - @width / 2.0)
    and is_near_span(along, @run)
    and is_near_span(offset.z - along * @grade, @height)
}

// Says whether a distance is from 0 to `size`, or within the margin of that.
fn is_near_span(metres: F64, size: F64) -> Bool {
  is_in_margin(-metres) and is_in_margin(metres - size)
}

// Takes how far outside a surface a place is, which is negative if it's inside.
fn is_in_margin(metres: F64) -> Bool { (metres * 1000.0).round() <= margin_mm }
