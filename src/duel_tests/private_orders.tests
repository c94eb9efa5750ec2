// What happens when a private order is made, and that neither leaks before then.
import random
import ../board { Bundle, largest }
import ../computer { Level }
import ../duel { Duel, duel_with, expect_replies, game_of, last_hunch_of, make_moves, with_game }
import ../game { Deal }
import ../helpers { chain_to, game_after, legal_moves }

test "both private orders can be filled in one round, and the hunches then stop" {
  var duel = Duel.new(64, :cook)
  expect make_moves(edit duel, "2 4 11 29 5").contains("Building toward 42")
  _ = duel.answer("41")
  expect_replies(edit duel, [
    (
      "40",
      """
        You fold 29 and 11 into 40.
        That's your private order! 40 coins to you.
        The computer folds 39 and 3 into 42.
        That's the computer's private order! 42 coins to the computer.
        """,
    ),
    ("46", "You fold 39 and 7 into 46.\nThe computer folds 7 and 5 into 12."),
  ])
  expect duel.answer("history").lines()[6] == "Round 7: you 40 (+40), computer 42 (+42)"
}

test "the computer goes on guessing after it takes your order, and you're shown its coins" {
  var duel = Duel.new(286, :cook)
  _ = make_moves(edit duel, "2 3 14 8 9")
  expect_replies(edit duel, [
    (
      "42",
      """
        You fold 28 and 14 into 42.
        The computer folds 42 and 7 into 49.
        That was your private order! 49 coins to the computer. It isn't told.
        It eyes your bundles. "Building toward 43, are we?"
        """,
    ),
    ("plan", "49 has been made already."),
    (
      "26",
      """
        You fold 22 and 4 into 26.
        The computer folds 26 and 14 into 40.
        It eyes your bundles. "Building toward 33, are we?"
        """,
    ),
    (
      "try 48",
      """
        48 would earn you 48 coins: you 62, computer 99.
        After 48, the computer could make 34 or 41.
        """,
    ),
  ])
  expect duel.answer("48").ends_with("you 62, computer 140")
  expect duel.answer("history").lines()[5] == "Round 6: you 42, computer 49 (+49)"
}

// Two games that differ only in your order get the same moves from you. They go on even if the
// computer makes one of those orders.
test "your order has no effect on the computer until you fill it" (seed: u32, level: Level) {
  set_time_limit(120s)
  var rng = random.new(seed)
  deal = Deal.draw(edit rng)
  others = game.private_orders(deal.counter).filter(size => not deal.orders().has(size))
  other = others[rng.below(others.size)]
  var a = duel_with(deal, level), b = duel_with(Deal { ..deal, yours: other }, level)

  while not game_of(a).is_over() {
    moves = legal_moves(game_of(a).board).filter(size => size != deal.yours and size != other)
    move = rng.choice(moves) else break
    _ = a.answer("{move}")
    _ = b.answer("{move}")
    expect game_of(a).board == game_of(b).board and last_hunch_of(a) == last_hunch_of(b)
  }
}

// Lines to type before a move: every `try` and a `plan`, which could each hint at an order.
fn questions(target: Bundle) -> List<Text> {
  ["board", "history", "help", "noodle", "1+1+1", "1", "plan", "plan {target}"]
    + List.filled_by(largest, at => "try {at + 1}")
}

// Plays a game in which you head for `target`, and then make the smallest size. In each round, it
// tries a twin for every other order that the computer could still be hiding. The computer builds
// toward its order, so the replies to a move are only compared if it made the same size in both.
// Returns how many of those there were.
fn compare_with_twins(deal: Deal, level: Level, target: Bundle) -> Int {
  var duel = duel_with(deal, level), compared = 0
  while not game_of(duel).is_over() and not game_of(duel).board.has(deal.computers) {
    before = copy duel
    board = game_of(before).board
    move = chain_to(board, target).first() else legal_moves(board)[0]
    answers = questions(target).map(line => duel.answer(line))
    reply = duel.answer("{move}")
    expect game_of(duel).board.has(move)

    for other in game.private_orders(deal.counter) {
      if deal.orders().has(other) or board.has(other) { continue }
      twin_game = game_after(Deal { ..deal, computers: other }, board.sizes[1..])
      var twin = with_game(before, twin_game)
      expect twin.status() == before.status()
      expect questions(target).map(line => twin.answer(line)) == answers

      twin_reply = twin.answer("{move}")
      after = game_of(twin).board
      is_shown = game_of(twin).is_over() or after.has(other) or after.has(deal.computers)
      if after == game_of(duel).board and not is_shown {
        expect twin_reply == reply
        compared += 1
      }
    }
  }

  compared
}

test "all that's printed is the same whatever the computer's order is" {
  set_time_limit(120s)
  var rng = random.new(each(0..4))
  deal = Deal.draw(edit rng)
  expect compare_with_twins(deal, each(Level.all), each(deal.yours, deal.computers)) > 0
}
