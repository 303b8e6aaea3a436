test "a rockfall blocks the front and a knot blocks the back, at both ends" {
  var ledge = Ledge()
  expect ledge.add_pair(6000, :rockfall)
  expect ledge.add_pair(20_000, :knot)
  for place in [6000, 50_000] {
    expect not ledge.is_clear(place, :front) and ledge.is_clear(place, :back)
  }

  for place in [20_000, 36_000] {
    expect ledge.is_clear(place, :front) and not ledge.is_clear(place, :back)
  }
}

test "an obstacle reaches equally far each way" {
  var ledge = Ledge()
  expect ledge.add_pair(10_000, :rockfall)
  expect ledge.is_clear(7800, :front) and not ledge.is_clear(7801, :front)
  expect ledge.is_clear(12_200, :front) and not ledge.is_clear(12_199, :front)
}

test "an obstacle is refused too near an end, its twin or another" {
  var ledge = Ledge()
  expect not ledge.add_pair(4999, :knot)
  expect not ledge.add_pair(24_401, :knot)
  expect ledge.add_pair(5000, :knot)
  expect not ledge.add_pair(12_199, :rockfall)
  expect ledge.add_pair(12_200, :rockfall)
  expect ledge.obstacles.map(obstacle => obstacle.at).sorted() == [5000, 12_200, 43_800, 51_000]
}
