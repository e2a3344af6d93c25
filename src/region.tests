fn outline_of(corners: [(Int, Int)]) -> List<Spot> {
  corners.map(((u, v)) => Spot { u: F64(u), v: F64(v) })
}

fn is_near(a: F64, b: F64) -> Bool { (a - b).abs() < 1e-5 }

test "an outline with a notch can be clipped in two" {
  notched = outline_of([(0, 0), (6, 0), (6, 4), (4, 4), (4, 1), (2, 1), (2, 4), (0, 4)])
  var wall = Region.new(notched)
  expect is_near(wall.area(), 18.0)
  expect is_near(wall.cut_out(clip(notched, spot => spot.v - 2.5)).area(), 6.0)
  expect is_near(wall.cut_out(clip(notched, spot => spot.v - 9.0)).area(), 0.0)
  expect is_near(wall.area(), 12.0)
}

type Step = Int where 0 <= it <= 6

// A walk from corner to corner of a lattice. It may cross itself, or go back along its own edges.
type Walk = List<(Step, Step)> where 1 <= it.size <= 6
type Walks = List<Walk> where it.size <= 4

test "each outline takes the area that a count of fine spots finds" (first: Walk, cuts: Walks) {
  outline = outline_of(first.map(((u, v)) => (u, v)))
  var rest = Region.new(outline)
  var spots = List.filled_by(120 * 120, i => {
    Spot { u: (F64(i / 120) + 0.37) / 20.0, v: (F64(i % 120) + 0.59) / 20.0 }
  })

  own_edges = face.edges_of(outline)
  spots.retain(spot => face.is_inside(spot, own_edges))
  for walk in cuts {
    cut = outline_of(walk.map(((u, v)) => (u, v)))
    (area_before, count_before, edges) = (rest.area(), spots.size, face.edges_of(cut))
    taken = rest.cut_out(cut).area()
    spots.retain(spot => not face.is_inside(spot, edges))
    expect is_near(taken + rest.area(), area_before)
    expect (taken - F64(count_before - spots.size) / 400.0).abs() < 0.25
  }

  expect (rest.area() - F64(spots.size) / 400.0).abs() < 0.25
}
