import ./helpers { game_after }

const deal = Deal { counter: [12, 18], yours: 33, computers: 40 }

fn coins_after(sizes: [Bundle]) -> (Int, Int) {
  game = game_after(deal, sizes)
  (game.coins(:you), game.coins(:computer))
}

test "an order pays whoever makes its number" {
  expect coins_after([2, 4, 8, 12]) == (0, 12)
  expect coins_after([2, 3, 6, 9, 18]) == (18, 0)
}

test "one strand more or less wins nothing" {
  expect coins_after([2, 4, 8, 9, 11, 13, 17, 19]) == (0, 0)
}

test "a private order pays its owner, or a rival who gets there first" {
  expect coins_after([2, 4, 8, 16, 32, 40, 33]) == (33, 40)
  expect coins_after([2, 4, 8, 16, 32, 33, 40]) == (40, 33)
}

test "a refused move keeps the turn" {
  var game = game_after(deal, [2, 4])
  expect game.play(Recipe { first: 2, second: 2 }) fails :already_made(4)
  expect game.to_move() == :you
}

test "the shop closes with the last order on the counter, whatever private ones are left" {
  expect not game_after(deal, [2, 3, 6, 12]).is_over()
  expect game_after(deal, [2, 3, 6, 12, 18]).is_over()
}
