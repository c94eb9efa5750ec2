// What the computer is told of a game, and its own count of the coins.
part of game

// All that the computer is told. It has no score, since that would give your order away if the
// computer made it. It adds up the coins for the orders that it knows of.
pub data ComputerView {
  board: Board,
  counter: List<Bundle>,
  own_order: Bundle,
  your_filled_order: Bundle?,
}

pub fn Game.computer_view(self) -> ComputerView {
  claim result.your_filled_order == if have_you_filled_yours(self) { @deal.yours } else { none }

  ComputerView {
    board: @board,
    counter: @deal.counter,
    own_order: @deal.computers,
    your_filled_order: if maker_of(@board, @deal.yours) == :you { @deal.yours } else { none },
  }
}

pub spec fn have_you_filled_yours(game: Game) -> Bool {
  any at, size in game.board.sizes { at % 2 == 1 and size == game.deal.yours }
}

// Whether `last` is the only order that's left on the counter, and is a legal move.
pub spec fn ComputerView.is_last_in_reach(self, last: Bundle) -> Bool {
  @counter.has(last)
    and @board.can_make(last)
    and every order in @counter { order == last or @board.has(order) }
}

// What `player` has earned, as far as the computer knows. That's all but the untold coins.
pub fn ComputerView.known_coins(self, player: Player) -> Int {
  claim 0 <= result <= largest * @board.sizes.size
  claim every game: Game {
    if self == game.computer_view() {
      result == game.coins(player) - if player == :computer { game.untold_coins() } else { 0 }
    }
  }

  var coins = 0
  for at, size in @board.sizes {
    invariant every game: Game {
      if self == game.computer_view() {
        coins
          == earned(game.deal, @board.sizes[..at], player)
            - if player == :computer and @board.sizes[..at].has(game.deal.yours) {
              game.untold_coins()
            } else {
              0
            }
      }
    }

    if maker_at(at) == player { coins += @known_orders().pay_for(size) }
  }

  coins
}

// What the computer got for your private order, which it isn't told of.
pub spec fn Game.untold_coins(self) -> Int {
  if maker_of(@board, @deal.yours) == :computer { @deal.yours } else { 0 }
}
