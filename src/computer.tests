import ./game { Deal, Game, maker_of }
import ./helpers { after, game_after, legal_moves, make, short_game }

fn masters_choice(deal: Deal, sizes: [Bundle]) -> Bundle {
  var rng = random.new(each(0..5))
  choose_size(game_after(deal, sizes).computer_view(), :master, edit rng)
}

test "it serves an order that's within reach" {
  expect masters_choice(Deal { counter: [12, 49], yours: 37, computers: 43 }, [2, 4, 8]) == 12
}

test "it doesn't bring an order within your reach" {
  // Either 7 or 8 would let you make 11.
  expect masters_choice(Deal { counter: [11], yours: 37, computers: 43 }, [2, 3, 4]) is 5 | 6
}

test "it leaves a small order that would hand you a large one" {
  expect masters_choice(Deal { counter: [12, 24], yours: 37, computers: 43 }, [2, 4, 8]) != 12
}

test "it fills its private order" {
  expect masters_choice(Deal { counter: [47], yours: 37, computers: 40 }, [2, 4, 8, 16, 32]) == 40
}

test "it takes the order that you've been building toward" {
  deal = Deal { counter: [49], yours: 36, computers: 47 }
  expect masters_choice(deal, [2, 3, 6, 4, 12, 5, 18]) == 36
}

test "it doesn't close the shop on a private order that's worth far more" {
  deal = Deal { counter: [15, 18, 24, 27, 33, 39, 45, 46], yours: 38, computers: 48 }
  expect masters_choice(deal, [2, 4, 3, 6, 5, 12, 24, 27, 39, 33, 45, 46, 18]) == 48
}

test "it doesn't put its own order off for a guess at yours, when you could close the shop" {
  deal = Deal { counter: [14, 18, 24, 26, 32, 39, 43, 48], yours: 37, computers: 47 }
  expect masters_choice(deal, [2, 3, 4, 8, 5, 16, 32, 24, 48, 26, 18, 31, 39, 43, 12]) == 47
}

test "no level passes up a win, even for a private order that's worth far more" {
  var rng = random.new(each(0..10))
  deal = Deal { counter: [14, 18, 24, 26, 32, 39, 43, 48], yours: 37, computers: 47 }
  game = game_after(deal, [2, 3, 4, 8, 5, 16, 32, 48, 24, 26, 18, 31, 39, 43, 12])
  expect choose_size(game.computer_view(), each(Level.all), edit rng) == 14
}

test "no level leaves you the last order for a private one that's only a little larger" {
  var rng = random.new(each(0..10))
  view =
    game_after(Deal { counter: [34], yours: 37, computers: 40 }, [2, 4, 8, 16, 32]).computer_view()
  expect choose_size(view, each(Level.all), edit rng) == 34
}

test "no level leaves you the last order for a guess that's worth just under twice as much" {
  var rng = random.new(each(0..40))
  deal = Deal { counter: [4, 13], yours: 49, computers: 45 }
  view = game_after(deal, [2, 3, 5, 8, 7, 15, 13, 17, 24]).computer_view()
  expect 7.8 < private_pay(39, view.own_order, guess_order(view)) < 8.0
  expect choose_size(view, each(Level.all), edit rng) == 4
}

// The computer's final lead if it makes `size`, and you then serve the last order if it's left.
fn final_lead(game: Game, size: Bundle, last_order: Bundle) -> F64 {
  var end = after(game, size)
  if not end.is_over() { make(edit end, last_order) }
  F64(end.coins(:computer) - end.coins(:you))
}

// The same, averaged over the orders that it thinks you might have.
fn expected_lead(game: Game, size: Bundle, last_order: Bundle) -> F64 {
  view = game.computer_view()
  if view.your_filled_order is not none { return final_lead(game, size, last_order) }
  guess_order(view).sum(guess => {
    deal = Deal { counter: view.counter, yours: guess.order, computers: view.own_order }
    guess.chance * final_lead(game_after(deal, view.board.sizes[1..]), size, last_order)
  })
}

// Its tie-breaker is worth up to half a coin.
test "with the last order in reach, it wins, or else ends the game best" (seed: u32, level: Level) {
  var rng = random.new(seed)
  for game in short_game(seed).last_items(4) {
    moves = legal_moves(game.board)
    last_order = moves.first_where(size => after(game, size).is_over()) else continue
    if game.to_move() == :you { continue }

    choice = choose_size(game.computer_view(), level, edit rng)
    yours = game.your_view().own_order
    untold = if maker_of(game.board, yours) == :computer { yours } else { 0 }
    if final_lead(game, last_order, last_order) > F64(untold) {
      expect choice == last_order
      continue
    }

    lead = expected_lead(game, choice, last_order)
    expect choice == last_order or lead > expected_lead(game, last_order, last_order)
    for size in moves { expect expected_lead(game, size, last_order) <= lead + 0.5 }
  }
}

test "it says a hunch once" {
  deal = Deal { counter: [29, 47], yours: 37, computers: 43 }
  view = game_after(deal, [2, 3, 6, 4, 12, 5, 18, 7]).computer_view()
  var computer = Computer.new(:cook, random.new(1))
  expect computer.new_hunch(view) == 36
  expect computer.new_hunch(view) is none
}

// Stands in for a person, who serves what they can, avoids handing over an order, and otherwise
// heads for their private one.
fn careful_choice(game: Game, edit rng: random.Rng) -> Bundle {
  view = game.your_view()
  position = Position.of(view.board.sizes)
  counter = Sizes.of(view.counter)
  var moves = legal_moves(view.board)
  rng.shuffle(edit moves)
  moves.max_by(size => {
    next = position.after(size)
    pay = if counter.includes(size) or size == view.own_order { size } else { 0 }
    gift = next.in_reach.among(counter).list().max() else 0
    (pay - gift, -next.steps_to(view.own_order))
  }) else panic("there's always a move")
}

fn wins_in_60_games(level: Level) -> Int {
  var wins = 0
  for seed in 0..60 {
    var rng = random.new(seed)
    var game = Game.new(Deal.draw(edit rng))
    while not game.is_over() {
      make(edit game, match game.to_move() {
        :you => careful_choice(game, edit rng)
        :computer => choose_size(game.computer_view(), level, edit rng)
      })
    }

    if game.coins(:computer) > game.coins(:you) { wins += 1 }
  }

  wins
}

test "a careful player usually beats the apprentice" { expect wins_in_60_games(:apprentice) < 22 }
test "the cook is an even match for a careful player" { expect 22 <= wins_in_60_games(:cook) <= 38 }

test "the master usually beats a careful player" {
  set_time_limit(120s)
  expect wins_in_60_games(:master) > 38
}
