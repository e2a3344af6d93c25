fn points(text: Str) -> List<Vec3> {
  var reader = Reader.new()
  text.lines().filter_map(line => reader.read_line(line))
}

test "the usual ways to write a point are all read" {
  text = each(
    "1.5,-2,3e2",
    "  1.5 \t-2   300  \n\n",
    "# setup 1\nx, y, z\n1.5, -2, 300",
    "//X,Y,Z,Intensity\n1.5,-2,300,17",
    "\"id\",\"Y\",\"X\",\"Z\"\nP1,-2,1.5,300",
  )
  expect points(text) == [Vec3 { x: 1.5, y: -2.0, z: 300.0 }]
}

test "columns are never guessed" {
  expect points(
    each("7 1 2 3", "1,5 2,5 3,5", "1;2;3", "east,north,up", "x,y,z,x", "1 2")
  ) fails :bad_header
}

test "a damaged line is refused and not skipped" {
  expect points(each("1 2 3\n4 5", "x,y,z,i\n1,2,3", "1,2,3\n4,5,6,7")) fails :wrong_count
  expect points(each("1,,3", "1 2 NaN", "1 2 3\nx y z", "1 inf 3")) fails :not_a_number
  expect points("1 2 -1e9") fails :out_of_range
}
