import ./helpers { board_of }

test "a round is your move and the computer's reply, if any" {
  expect Board.new().rounds_played() == 0
  expect board_of([2, 4]).rounds_played() == 1

  board = board_of([2, 4, 5])
  expect board.rounds_played() == 2
  expect board.before_round(1) == [1] and board.before_round(2) == [1, 2, 4]
  expect board.your_move_in(1) == 2 and board.computers_move_in(1) == 4
  expect board.your_move_in(2) == 5 and board.computers_move_in(2) is none
}
