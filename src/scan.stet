// Reads a scan, which has one point on each line, with commas or spaces between its numbers.
import ./vector { Coordinate, Vec3 }

// Quotes may surround a column's name, and some point cloud programs begin their header with "//".
const header_marks = ascii_set("/\"")

pub table Problem | message: Str {
  bad_header      | "expected three numbers, or a header that names the columns x, y and z once each"
  wrong_count     | "it doesn't have as many columns as the first line"
  not_a_number    | "a coordinate isn't a number"
  out_of_range    | "a coordinate is more than 100,000,000 m from the grid's origin"
}

// Which columns hold the coordinates, and how many there are in all.
data Layout { x: Size, y: Size, z: Size, count: Size }

// Reads one file. Its first line settles the layout.
pub type Reader { layout: Layout? = none }

pub fn Reader.new() -> Reader { Reader {} }

// Returns the point on this line, or none for a header, a comment or a blank line.
pub fn Reader.read_line(edit self, line: [u8]) -> Vec3? {
  text = line.trim()
  if text.is_empty() or text.starts_with("#") { return none }
  cells = if text.has(',') { text.split(',').list() } else { text.words().list() }
  if @layout is some(layout) { return layout.point(cells) }

  // More columns need a header, since "id x y z" and "x y z intensity" look alike.
  if cells.size == 3 and cells[0].trim().to_float() is not none {
    bare = Layout { x: 0, y: 1, z: 2, count: 3 }
    @layout = bare
    return bare.point(cells)
  }

  names = cells.map(cell => cell.trim().trim_chars(header_marks).lower_ascii())
  @layout = Layout {
    x: column_named(names, "x"),
    y: column_named(names, "y"),
    z: column_named(names, "z"),
    count: cells.size,
  }

  none
}

fn column_named(names: [List<u8>], name: [u8]) -> Size {
  if names.count(each => each == name) > 1 { fail Problem.bad_header }
  names.find_where(each => each == name) else fail Problem.bad_header
}

fn Layout.point(self, cells: [[u8]]) -> Vec3 {
  if cells.size != @count { fail Problem.wrong_count }
  vector.of([coordinate(cells[@x]), coordinate(cells[@y]), coordinate(cells[@z])])
}

fn coordinate(cell: [u8]) -> Coordinate {
  number = cell.trim().to_float() else fail Problem.not_a_number
  Coordinate.of(number) else fail Problem.out_of_range
}
