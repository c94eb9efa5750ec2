// What you're shown of a game.
part of game

// All that the screen is drawn from.
pub data YourView {
  board: Board,
  counter: List<Bundle>,
  own_order: Bundle,
  computers_order: Bundle?,
  your_coins: Int,
  computers_coins: Int,
  is_over: Bool,
}
  // No size pays more than the largest, so adding a move's coins can't overflow.
  where your_coins <= largest * board.sizes.size

pub fn Game.your_view(self) -> YourView {
  claim result.computers_order
    == if is_computers_order_secret(self) { none } else { @deal.computers }
  claim result.your_coins == earned(@deal, @board.sizes, :you)
  claim result.computers_coins == earned(@deal, @board.sizes, :computer)

  is_revealed = @is_over() or @board.has(@deal.computers)
  YourView {
    board: @board,
    counter: @deal.counter,
    own_order: @deal.yours,
    computers_order: if is_revealed { @deal.computers } else { none },
    your_coins: @coins(:you),
    computers_coins: @coins(:computer),
    is_over: @is_over(),
  }
}

pub spec fn is_computers_order_secret(game: Game) -> Bool {
  not game.is_over() and not game.board.has(game.deal.computers)
}
