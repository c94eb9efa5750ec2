// Ways to set up a position, for the other tests.
import random
import ./board { Board, Bundle, largest }
import ./chains { Position, Sizes }
import ./game { Deal, Game }

pub fn board_of(sizes: [Bundle]) -> Board {
  var board = Board.new()
  for size in sizes {
    _ = board.make(board.recipe_for(size) else panic("{size} is out of reach"))
  }

  board
}

// Each pick chooses one of the legal moves.
pub fn board_from(picks: [u8]) -> Board {
  var sizes = List<Bundle>()
  for pick in picks {
    moves = legal_moves(board_of(sizes))
    if moves.is_empty() { break }
    sizes.push(moves[Int(pick) % moves.size])
  }

  board_of(sizes)
}

pub fn make(edit game: Game, size: Bundle) {
  _ = game.play(game.board.recipe_for(size) else panic("{size} is out of reach"))
}

// Makes each size in turn, for you and then for the computer.
pub fn game_after(deal: Deal, sizes: [Bundle]) -> Game {
  var game = Game.new(deal)
  for size in sizes { make(edit game, size) }
  game
}

pub fn after(game: Game, size: Bundle) -> Game {
  var next = copy game
  make(edit next, size)
  next
}

// Every position of a game of random moves, before the shop closes. The counter has at most three
// orders, which may be as small as 3, so that the end often comes while the board is still sparse.
pub fn short_game(seed: Int) -> List<Game> {
  var rng = random.new(seed)
  dealt = Deal.draw(edit rng)
  var counter = List<Bundle>()
  for size in 3..=5 + rng.below(largest - 4) {
    if size != dealt.yours and size != dealt.computers { counter.push(size) }
  }

  rng.shuffle(edit counter)
  counter.truncate(1 + rng.below(3))

  var game = Game.new(Deal { ..dealt, counter }), positions = List<Game>()
  while not game.is_over() {
    positions.push(game)
    make(edit game, random_move(game.board, edit rng))
  }

  positions
}

// A shortest chain, in a shop that stays open until `target` is made.
pub fn chain_to(board: Board, target: Bundle) -> List<Bundle> {
  Position.of(board.sizes).shortest_chain(target, Sizes.of([target])) else panic("the shop closed")
}

pub fn legal_moves(board: Board) -> List<Bundle> {
  var moves = List<Bundle>()
  for size in 1..=largest {
    if not board.has(size) and board.recipe_for(size) is not none { moves.push(size) }
  }

  moves
}

pub fn random_move(board: Board, edit rng: random.Rng) -> Bundle {
  rng.choice(legal_moves(board)) else panic("there's always a move")
}
