test elos {
  [0, 0]            => 0
  [500, 500]        => 0.5
  [1000, 0, 0, 0]   => 0.25
  [1000, -1000]     => 0.5
  [-300, -20]       => 0
  [1, -9000, -9000] => 0.001
}

test underbreak {
  [1000, -1000] => 0.5
  [-300, -20]   => 0.16
  [500, 0]      => 0
}

test "a wall exactly on its limit passes, and one a hair over it is flagged" {
  expect not exceeds(elos([500, 500, 500]), 0.5)
  expect exceeds(elos([500, 500, 501]), 0.5)
  expect not exceeds(elos([0, -5]), 0)
}

test "the largest wall at the greatest depth doesn't overflow" {
  expect elos(List.filled(max_patches, max_depth_mm)).units == max_depth_mm
  expect underbreak(List.filled(max_patches, -max_depth_mm)).units == max_depth_mm
}
