// The proof that nobody is ever left without a move. The game calls none of this.
part of game

// While an order waits, some size on the board can have a strand added to it.
pub proof fn there_is_always_a_move(game: Game) {
  require not game.is_over()

  claim any size in game.board.sizes { size < largest and not game.board.has(size + 1) }
  claim any size: Bundle { game.board.can_make(size) }

  if game.deal.counter.first_where(order => not game.board.has(order)) is some(order) {
    there_is_a_gap(game.board, order)
  }
}

proof fn there_is_a_gap(board: Board, missing: Bundle) {
  require not board.has(missing)

  claim any size in board.sizes { size < largest and not board.has(size + 1) }
  claim any size: Bundle { board.can_make(size) }

  if board.has(missing - 1) {
    // Adding the single strand makes it.
    prove board.can_make(missing)
  } else {
    there_is_a_gap(board, missing - 1)
  }
}
