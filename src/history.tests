import random
import ./game { Deal, Game }
import ./helpers { legal_moves, make }

test "the coins in the history add up to the score" (seed: u32) {
  var rng = random.new(seed)
  var game = Game.new(Deal.draw(edit rng))
  while not game.is_over() {
    make(edit game, rng.choice(legal_moves(game.board)) else panic("there's always a move"))
    played = rounds(game.your_view())
    expect played.sum(round => round.yours.coins) == game.coins(:you)
    expect played.sum(round => round.computers?.coins else 0) == game.coins(:computer)
  }
}
