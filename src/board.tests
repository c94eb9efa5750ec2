import ./helpers { board_of }

test "a turn doubles a size or adds two" {
  var board = Board.new()
  expect board.make(Recipe { first: 1, second: 1 }) == 2
  expect board.make(Recipe { first: 1, second: 2 }) == 3
  expect board.sizes == [1, 2, 3]
}

test "a refused turn says why, and leaves the board alone" {
  var board = board_of([2, 4, 8, 16, 32])
  expect board.make(Recipe { first: 3, second: 1 }) fails :not_on_board(3)
  expect board.make(Recipe { first: 4, second: -1 }) fails :not_on_board(-1)
  expect board.make(Recipe { first: 1, second: Int.max_value() }) fails :not_on_board(_)
  expect board.make(Recipe { first: 2, second: 2 }) fails :already_made(4)
  expect board.make(Recipe { first: 32, second: 32 }) fails :too_large(64)
  expect board.sizes == [1, 2, 4, 8, 16, 32]
}

test "a bundle may have 50 strands, but not 51" {
  var board = board_of([2, 4, 8, 16, 24, 25])
  expect board.make(Recipe { first: 25, second: 25 }) == 50
  expect board.make(Recipe { first: 50, second: 1 }) fails :too_large(51)
}

test "a recipe uses the closest pair" {
  board = board_of([2, 3, 4, 5])
  expect board.recipe_for(6) == Recipe { first: 3, second: 3 }
  expect board.recipe_for(7) == Recipe { first: 4, second: 3 }
  expect board.recipe_for(11) is none
}
