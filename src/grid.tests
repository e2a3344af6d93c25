type Centimetres = Int where 1 <= it <= 120

fn Grid.distance(self, a: Int, b: Int) -> F64 {
  (from, to) = (@middle_of(a), @middle_of(b))
  ((from.u - to.u).powi(2) + (from.v - to.v).powi(2)).sqrt()
}

test "patches are at most 0.1 m across, until a wall would need more than 1,000" {
  expect Grid.new(20.000000001, 0.25).columns == 200
  expect Grid.new(20.0, 0.25).rows == 3
  expect Grid.new(1e8, 1e-9).size() == 1000
}

test "a spot on a line or on the rim has a patch" {
  grid = Grid.new(1.0, 1.0)
  expect grid.patch_at(Spot { u: 0.3, v: 0.7 }) == 73
  expect grid.patch_at(Spot { u: -0.001, v: 1.001 }) == 90
}

test "the nearest marked patch is as near as any that a full search finds" (
  width: Centimetres,
  height: Centimetres,
  picks: List<u8>,
) {
  grid = Grid.new(F64(width) / 100.0, F64(height) / 100.0)
  marks = picks.map(pick => Int(pick) % grid.size())
  found = grid.nearest_marked(List.filled_by(grid.size(), patch => marks.has(patch)))
  expect (found is none) == marks.is_empty()
  for patch, nearest in found else [] {
    expect marks.has(nearest.patch)
    expect (nearest.distance - grid.distance(patch, nearest.patch)).abs() < 1e-9
    expect marks.all(mark => grid.distance(patch, mark) > nearest.distance - 1e-9)
  }
}

test "looking around a patch finds what a full search does" (start: u8, picks: List<u8>) {
  grid = Grid.new(1.2, 0.9)
  patch = Int(start) % grid.size()
  marks = picks.map(pick => Int(pick) % grid.size())
  in_reach = marks
    .map(mark => (mark % 12 - patch % 12, mark / 12 - patch / 12))
    .filter(((across, up)) => across.abs() <= 5 and up.abs() <= 5)

  found = grid.look_around(patch, 0.5, other => marks.has(other))
  expect (found is none) == in_reach.is_empty()
  around = found else return
  least = in_reach.map(((across, up)) => across * across + up * up).min() else panic("it has one")
  expect (around.distance - F64(least).sqrt() / 10.0).abs() < 1e-9

  // Turning a step through four right angles takes the first quarter to each of the others.
  is_in_every_quarter = [(1, 0), (0, 1), (-1, 0), (0, -1)].all(((cosine, sine)) => {
    in_reach.any(
      ((across, up)) => across * cosine + up * sine > 0 and up * cosine - across * sine >= 0
    )
  })

  expect around.is_surrounded == (least == 0 or is_in_every_quarter)
}

test "a patch's diagonals have all that's around it, apart from its row and column" (start: u8) {
  grid = Grid.new(1.2, 0.9)
  patch = Int(start) % grid.size()
  for at, diagonal in grid.around(patch, 0.3).diagonals() {
    (east, north) = [(1, 1), (-1, 1), (-1, -1), (1, -1)][at]
    expected = List.filled_by(grid.size(), other => other).filter(other => {
      1 <= (other % 12 - patch % 12) * east <= 3 and 1 <= (other / 12 - patch / 12) * north <= 3
    })

    expect diagonal.filter(_ => true) == expected
  }
}

test "a spot that's off the grid only has the patches that it reaches" {
  grid = Grid.new(1.0, 1.0)
  expect grid.around_spot(Spot { u: -0.12, v: 0.05 }, 0.2).filter(_ => true) == [0, 10, 20]
  (u, v) = each((-5.0, 0.5), (5.0, 0.5), (0.5, -5.0), (0.5, 5.0))
  expect not grid.around_spot(Spot { u, v }, 0.2).any(_ => true)
}

type Degrees = Int where 0 <= it < 180

test "a straight line fits a strip however large its patches are" (heading: Degrees, start: u8) {
  // These patches are 0.8 m by 0.1 m, so the middles of those on a line can be over 0.25 m apart.
  grid = Grid.new(800.0, 2.0)
  way = Spot { u: F64(heading).to_radians().cos(), v: F64(heading).to_radians().sin() }
  var is_marked = List.filled(grid.size(), false)
  for step in -90..=90 {
    spot = Spot { u: 400.0 + F64(start) / 100.0, v: 1.0 } + way * (F64(step) / 100.0)
    is_marked[grid.patch_at(spot)] = true
  }

  expect grid.fits_in_strip(is_marked, 0.25)
}

test "two lines that are 0.3 m apart don't fit a strip, even along large patches" {
  grid = Grid.new(800.0, 2.0)
  is_marked = List.filled_by(grid.size(), patch => patch / grid.columns is 8 | 11)
  expect not grid.fits_in_strip(is_marked, 0.25)
}
