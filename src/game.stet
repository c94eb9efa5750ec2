// The rules of the duel: whose turn it is, who wins each order, and when the shop closes.
// A Game keeps its deal private, and gives the screen and the computer a view each.
part deals, orders, your_view, computer_view
part game_spec, game_proofs/moves, game_proofs/private_orders

import random
import ./board { Board, Bundle, Recipe, largest }

pub type Player = you | computer

// The board begins with 1, which nobody made, and then you and the computer take turns.
pub fn maker_at(position: Int) -> Player? {
  if position == 0 { none } else if position % 2 == 1 { :you } else { :computer }
}

pub fn maker_of(board: Board, size: Bundle) -> Player? { maker_at(try board.sizes.find(size)) }

// Winners and coins are read off the board and never stored, so they can't disagree with it.
pub type Game { deal: Deal, pub readonly board: Board }
  // The shop was open when the last size was made, so any take-back reopens it.
  claim @board.sizes.size == 1
    or any order in @deal.counter { not @board.sizes[..@board.sizes.size - 1].has(order) }

pub fn Game.new(take deal: Deal) -> Game {
  claim result.board.sizes == [1]
  claim result.coins(:you) == 0 and result.coins(:computer) == 0

  Game { deal, board: Board.new() }
}

pub fn Game.to_move(self) -> Player {
  if @board.sizes.size % 2 == 1 { :you } else { :computer }
}

pub fn Game.is_over(self) -> Bool {
  claim result == every order in @deal.counter { @board.sizes.has(order) }

  @deal.counter.all(order => @board.has(order))
}

pub fn Game.coins(self, player: Player) -> Int {
  claim result == earned(@deal, @board.sizes, player)

  var coins = 0
  for at, size in @board.sizes {
    if maker_at(at) == player { coins += @deal.orders().pay_for(size) }
  }

  coins
}

// Takes the next player's turn, and returns the new size. If it fails, it's still their turn.
pub fn Game.play(edit self, recipe: Recipe) -> Bundle {
  proved require not @is_over()

  spec sum = recipe.first + recipe.second
  claim @deal == old @deal
  claim succeeds == (old @board).accepts(recipe)
  claim if fails { identical(self, old self) }
  claim if succeeds {
    result == sum and @board.sizes == old @board.sizes + [result]
  }

  claim if succeeds { @to_move() != (old self).to_move() }

  // Only an order's exact number earns anything, and only for the player who makes it.
  claim every player: Player {
    @coins(player)
      == (old self).coins(player)
        + if succeeds and is_ordered(@deal, sum) and player == (old self).to_move() {
          sum
        } else {
          0
        }
  }

  @board.make(recipe)
}

// How the game ends for you.
pub type Verdict = win | loss | draw

pub fn verdict_for(your_coins: Int, computers_coins: Int) -> Verdict {
  claim (result == :win) == (your_coins > computers_coins)
  claim (result == :draw) == (your_coins == computers_coins)

  if your_coins > computers_coins {
    :win
  } else if your_coins < computers_coins {
    :loss
  } else {
    :draw
  }
}

pub fn Game.rounds_played(self) -> Int { @board.rounds_played() }

// Takes back `round` and all after it.
pub fn Game.go_back_to(edit self, round: Int) {
  proved require 1 <= round <= @rounds_played()
  claim is_start_of(round, old self, self)
  claim not @is_over()

  @board.truncate(@board.before_round(round).size)
}
