import ./point { shape }

test "satin stitch fills a shape, and leaves a notch in it bare" {
  notched = shape([(0, 0), (2, 0), (2, 2), (4, 2), (4, 0), (6, 0), (6, 4), (0, 4)])
  ends = hatched(notched, 0.0, 2.0).flat_map(((from, to)) => [from, to])
  expect ends == shape([(0, 1), (2, 1), (4, 1), (6, 1), (0, 3), (6, 3)])
}

test "a running stitch leaves gaps" {
  ends = divided(shape([(0, 0), (8, 0)]), 4.0, 0.5).flat_map(((from, to)) => [from, to])
  expect ends == shape([(0, 0), (2, 0), (4, 0), (6, 0)])
}
