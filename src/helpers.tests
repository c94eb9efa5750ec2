// Ways to set up a position, for the other tests.
import ./board { Board, Bundle, largest }
import ./game { Deal, Game }

pub fn board_of(sizes: [Bundle]) -> Board {
  var board = Board.new()
  for size in sizes {
    _ = board.make(board.recipe_for(size) else panic("{size} is out of reach"))
  }

  board
}

// Makes each size in turn, for you and then for the computer.
pub fn game_after(deal: Deal, sizes: [Bundle]) -> Game {
  var game = Game.new(deal)
  for size in sizes {
    _ = game.play(game.board.recipe_for(size) else panic("{size} is out of reach"))
  }

  game
}

pub fn legal_moves(board: Board) -> List<Bundle> {
  var moves = List<Bundle>()
  for size in 1..=largest {
    if not board.has(size) and board.recipe_for(size) is not none { moves.push(size) }
  }

  moves
}
