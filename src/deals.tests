test "a deal has an order in each band, and two large private ones" (seed: u32) {
  var rng = random.new(seed)
  drawn = Deal.draw(edit rng)
  expect drawn.counter.map(order => (order - 1) / 5) == [2, 3, 4, 5, 6, 7, 8, 9]
  expect drawn.yours >= 31 and drawn.computers >= 31
}
