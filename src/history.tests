import random
import ./game { Deal, Game }
import ./helpers { make, random_move }

test "the coins in the history add up to the score" (seed: u32) {
  var rng = random.new(seed)
  var game = Game.new(Deal.draw(edit rng))
  while not game.is_over() {
    make(edit game, random_move(game.board, edit rng))
    played = rounds(game.your_view())
    expect played.sum(round => round.yours.coins) == game.coins(:you)
    expect played.sum(round => round.computers?.coins else 0) == game.coins(:computer)
  }
}
