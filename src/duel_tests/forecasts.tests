// `try`, which forecasts what a move would bring.
import ../board { Bundle }
import ../duel { Duel, duel_after, ending, expect_replies, game_of, make_moves }
import ../game { Deal }

test "trying and planning cost no turn, and don't give the computer's order away" {
  deal = Deal { counter: [18, 41, 48], yours: 37, computers: each(36, 40, 45) }
  var duel = duel_after(deal, [2, 4, 8, 12, 24, 32])
  expect duel.answer("try 36") == "After 36, the computer could make 48 or private 37."
  expect duel.answer("try 8+1") == "After 9, the computer could make 18 or 41 or 48."
  expect duel.answer("try 48").lines() == [
    "48 would earn you 48 coins: you 48, computer 0.",
    "After 48, no order that you know of is within reach.",
  ]
  expect duel.answer("try 4+4") == "8 has been made already."
  expect duel.answer("plan") == "37 takes 2 steps: 5, 37."
  expect duel.answer("plan 40") == "40 takes 1 step: 40."
  expect duel.answer("plan 12") == "12 has been made already."
  expect game_of(duel).board.sizes == [1, 2, 4, 8, 12, 24, 32]
}

test "try says what a move would earn, however it's typed" {
  var duel = Duel.new(19, :cook)
  _ = make_moves(edit duel, "2 3 5")
  earning = "14 would earn you 14 coins: you 14, computer 0.\nAfter 14, the computer could make 18."
  expect_replies(edit duel, [
    ("try 14", earning),
    ("try 8+6", earning),
    ("try 7", "After 7, the computer could make 14."),
    ("try 8", "8 has been made already."),
    ("try 18", "No two sizes on the board add up to 18."),
    ("try 51", "51 is too thick to lift. The largest bundle is 50."),
  ])
  expect duel.answer("history").lines().size == 3
  expect duel.answer("14").starts_with("You fold 8 and 6 into 14. Served! 14 coins to you.\n")
}

test "try counts your private order, and goes by the score after a take-back" {
  var duel = Duel.new(12, :master)
  _ = make_moves(edit duel, "2 5 9 14 10 32")
  expect duel.answer("try 45").lines() == [
    "45 would earn you 45 coins: you 77, computer 76.",
    "After 45, the computer could make 25 or 30 or 37 or 50.",
  ]
  _ = duel.answer("45")
  expect duel.answer("try 37").lines() == [
    "37 would earn you 37 coins: you 114, computer 126.",
    "After 37, the computer could make 25 or 30.",
  ]
  _ = duel.answer("retry 6")
  expect duel.answer("try 32").lines() == [
    "32 would earn you 32 coins: you 32, computer 32.",
    "After 32, the computer could make 25 or 30 or 37 or 44 or private 45.",
  ]
}

test "try forecasts nothing for the computer's order, though it pays, even after a take-back" {
  var duel = Duel.new(11, :cook)
  _ = make_moves(edit duel, "2 5 12")
  reply = duel.answer("try 44")
  expect reply.starts_with("After 44, ") and reply.lines().size == 1
  expect duel.answer("44").contains("That's the computer's private order! 44 coins to you.")
  _ = duel.answer("undo")
  expect duel.answer("try 44") == reply
}

test "a try of the computer's order still says what it would leave within reach" {
  var duel = Duel.new(1, :cook)
  _ = make_moves(edit duel, "2 3 12 14")
  expect_replies(edit duel, [
    ("try 48", "After 48, the computer could make private 42."),
    (
      "48",
      """
        You fold 36 and 12 into 48.
        That's the computer's private order! 48 coins to you.
        The computer folds 48 and 1 into 49.
        """,
    ),
    ("undo", "Back to round 5."),
    ("try 48", "After 48, the computer could make private 42."),
  ])
}

test "trying the last order says that the shop would close" {
  deal = Deal { counter: [12, 20, 21, 28, 33, 36, 41, 49], yours: 46, computers: 38 }
  sizes: List<Bundle> = [2, 3, 5, 8, 11, 12, 20, 28, 36, 41, 49, 33]
  var duel = duel_after(deal, sizes)
  expect duel.answer("try 21").lines() == [
    "21 would earn you 21 coins: you 126, computer 114.",
    "After 21, the shop would close, and you would win.",
  ]
}

test "try foretells a loss" {
  var duel = Duel.new(19, :cook)
  _ = make_moves(edit duel, "2 3 5 14 21 39 24 15")
  expect duel.answer("try 35").lines() == [
    "35 would earn you 35 coins: you 109, computer 125.",
    "After 35, the computer could make 34 or 49.",
  ]
  expect duel.answer("try fold 32 2").lines() == [
    "34 would earn you 34 coins: you 108, computer 125.",
    "After 34, the computer could make 49 or private 35.",
  ]
  _ = duel.answer("35")
  expect duel.answer("try 34").lines() == [
    "34 would earn you 34 coins: you 143, computer 174.",
    "After 34, the shop would close, and you would lose.",
  ]
  expect ending(duel.answer("34"))[0] == "The computer wins, by 174 coins to 143."
  expect duel.answer("try 7") == "The shop is closed."
}

test "try foretells a win" {
  var duel = Duel.new(37, :apprentice)
  _ = make_moves(edit duel, "2 6 7")
  expect duel.answer("try pull 12").lines() == [
    "24 would earn you 24 coins: you 24, computer 0.",
    "After 24, the computer could make 11 or 18 or 30.",
  ]
  _ = make_moves(edit duel, "24 37 46 35 25")
  expect duel.answer("try 45").lines() == [
    "45 would earn you 45 coins: you 187, computer 141.",
    "After 45, the shop would close, and you would win.",
  ]
  expect duel.answer("try 5") == "After 5, the computer could make 45."
  expect ending(duel.answer("45"))[0] == "You win, by 187 coins to 141!"
}

test "try foretells a draw, where the last order makes up the difference" {
  var duel = Duel.new(16, :cook)
  _ = make_moves(edit duel, "2 3 5 10 20 26 38 45 35")
  expect duel.answer("try 15").lines() == [
    "15 would earn you 15 coins: you 159, computer 159.",
    "After 15, the shop would close, and it would be a draw.",
  ]
  expect ending(duel.answer("15"))[0] == "It's a draw, at 159 coins each."
}
