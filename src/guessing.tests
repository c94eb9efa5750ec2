import random
import ./game { Deal, Game }
import ./helpers { chain_to, game_after, legal_moves, make }

const deal = Deal { counter: [29, 47], yours: 37, computers: 43 }

fn guesses_after(sizes: [Bundle]) -> List<Guess> {
  guess_order(game_after(deal, sizes).computer_view())
}

fn chance_of(order: Bundle, sizes: [Bundle]) -> F64 {
  guesses_after(sizes).first_where(guess => guess.order == order)?.chance else 0.0
}

test "at first, every free size from 31 up is as likely as the next" {
  guesses = guesses_after([])
  expect guesses.map(guess => guess.order)
    == [31, 32, 33, 34, 35, 36, 37, 38, 39, 40, 41, 42, 44, 45, 46, 48, 49, 50]
  expect guesses.all(guess => guess.chance == 1.0 / 18.0)
}

test "a size that you make and aren't paid for is ruled out" {
  expect chance_of(32, [2, 4, 8, 16, 32]) == 0.0
}

test "a size that you could have made, and didn't, becomes unlikely" {
  expect chance_of(32, [2, 4, 8, 16, 3]) < chance_of(32, [2, 4, 8, 16]) / 5.0
}

test "guessing stops when you fill your order, but not when the computer makes it" {
  expect guesses_after([2, 4, 8, 16, 32, 5, 37]).is_empty()
  expect chance_of(37, [2, 4, 8, 16, 32, 5, 3, 37]) > 0.0
}

// You take a shortest chain, and the computer only ever makes the smallest size. Returns the game
// as soon as your order is within reach.
fn beeline(seed: Int) -> Game {
  var rng = random.new(seed)
  var game = Game.new(Deal.draw(edit rng))
  order = game.your_view().own_order
  loop {
    chain = chain_to(game.board, order)
    if chain.size == 1 { return game }
    make(edit game, if game.to_move() == :you { chain[0] } else { legal_moves(game.board)[0] })
  }
}

// Three blind guesses out of 15 would be right in 20 games of the 100.
test "a player who heads straight for an order is usually among the first three guesses" {
  var found = 0
  for seed in 0..100 {
    game = beeline(seed)
    best = guess_order(game.computer_view())[..3].map(guess => guess.order)
    if best.has(game.your_view().own_order) { found += 1 }
  }

  expect found > 80
}

test "a hunch needs evidence, and is never a size that's on the board" {
  expect hunch(game_after(deal, []).computer_view()) is none
  expect hunch(game_after(deal, [2, 3, 6, 4, 12, 5, 18]).computer_view()) == 36
  expect hunch(game_after(deal, [2, 3, 6, 4, 12, 5, 18, 36]).computer_view()) != 36
}

// The hunch once passed over the computer's own order, so a missing "36" told you what that was.
test "a hunch is the same even if it's the computer's own order" {
  twin = Deal { ..deal, computers: each(31, 36, 43) }
  expect hunch(game_after(twin, [2, 3, 6, 4, 12, 5, 18]).computer_view()) == 36
}
