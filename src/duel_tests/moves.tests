// Typing a move: what's refused or isn't understood, and what follows one that's made.
import ../duel { Duel, duel_after, expect_replies, game_of, make_moves }
import ../game { Deal }
import ../screen

test "a line that isn't a legal move costs no turn" {
  var duel = Duel.new(7, :cook)
  (line, reply) = each(
    ("2+1", "2 isn't on the board."),
    ("1", "1 has been made already."),
    ("3", "No two sizes on the board add up to 3."),
    ("0", "No two sizes on the board add up to 0."),
    ("51", "51 is too thick to lift. The largest bundle is 50."),
    ("noodle", "Type a sum such as 1+1, a size such as 2, or help."),
  )
  expect duel.answer(line) == reply
  expect game_of(duel).board.sizes == [1]
}

test "a stray space in a size costs no turn" {
  var duel = Duel.new(7, :cook)
  expect_replies(edit duel, [
    ("2", "You pull 1 into 2.\nThe computer folds 2 and 1 into 3."),
    ("5", "You fold 3 and 2 into 5.\nThe computer folds 5 and 3 into 8."),
    ("1 3", screen.not_understood),
    (
      "13",
      """
        You fold 8 and 5 into 13.
        The computer folds 13 and 1 into 14. Served! 14 coins to the computer.
        It eyes your bundles. "Building toward 39, are we?"
        """,
    ),
  ])
}

test "a sum needs its + or the word fold, with try or without" {
  var duel = Duel.new(7, :cook)
  expect_replies(edit duel, [
    ("2", "You pull 1 into 2.\nThe computer folds 2 and 1 into 3."),
    ("5", "You fold 3 and 2 into 5.\nThe computer folds 5 and 3 into 8."),
    ("try 1 3", screen.not_understood),
    ("try 1+3", "After 4, no order that you know of is within reach."),
    ("try fold 1 3", "After 4, no order that you know of is within reach."),
    ("fold 1 3", "You fold 1 and 3 into 4.\nThe computer folds 8 and 3 into 11."),
  ])

  duel = Duel.new(12, :master)
  expect_replies(edit duel, [
    ("1 1", screen.not_understood),
    (" 1\t1 ", screen.not_understood),
    ("1 + 1", "You pull 1 into 2.\nThe computer folds 2 and 1 into 3."),
  ])
}

test "two bare numbers aren't understood, even if their sum would be refused" {
  var duel = Duel.new(3, :apprentice)
  expect_replies(edit duel, [
    ("4 9", screen.not_understood),
    ("4+9", "4 isn't on the board."),
    ("pull 1", "You pull 1 into 2.\nThe computer pulls 2 into 4."),
    ("2  2", screen.not_understood),
    ("pull 2 2", screen.not_understood),
  ])
}

test "a stray space changes nothing at the last order" {
  var duel = Duel.new(300412, :cook)
  _ = make_moves(edit duel, "2 8 16 48 9 29")
  expect duel.answer("plan 23") == "23 takes 2 steps: 14, 23."
  expect duel.answer("plan 2 3") == screen.not_understood
  expect duel.answer("1 3") == screen.not_understood
  expect duel.answer("try 13").lines() == [
    "13 would earn you 13 coins: you 106, computer 142.",
    "After 13, the shop would close, and you would lose.",
  ]
}

test "any bytes get an answer, and leave it your turn" (lines: List<List<u8>>) {
  var duel = Duel.new(7, :cook)
  for line in lines {
    if duel.has_quit { break }
    expect not duel.answer(line).is_empty()
    expect game_of(duel).is_over() or game_of(duel).to_move() == :you
  }
}

test "the computer doesn't move after you close the shop" {
  deal = Deal { counter: [12], yours: 33, computers: 40 }
  var duel = duel_after(deal, [2, 3, 4, 8])
  expect duel.answer("12").ends_with("You win, by 12 coins to 0!\nYou made no slip at the counter.")
  expect game_of(duel).is_over() and game_of(duel).board.sizes == [1, 2, 3, 4, 8, 12]
}

test "after the shop closes, only a take-back, history, help and quit work" {
  var duel = duel_after(Deal { counter: [12], yours: 33, computers: 40 }, [2, 3, 4, 8])
  _ = duel.answer("12")
  for line in ["", "board", "5", "1+4", "try 5", "plan", "retry", "undo 2", "noodle"] {
    expect duel.answer(line) == "The shop is closed."
  }

  expect duel.answer([0xff]) == "The shop is closed."
  expect duel.answer("history").ends_with("\nRound 3: you 12 (+12)")
  expect duel.answer("help") == screen.help and duel.answer("?") == screen.help
  expect duel.answer("retry 4") == "You haven't played round 4."
  expect duel.prompt() == "Undo, retry N, history or quit?"

  expect duel.answer(each("undo", "retry 3")).starts_with("Back to round 3.\n\n")
  expect duel.prompt() == "Your move?" and game_of(duel).board.sizes == [1, 2, 3, 4, 8]
}
