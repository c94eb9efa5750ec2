// What the computer does when the last order is within its reach.
import ../computer { Level }
import ../duel { Duel, ending, make_moves }

test "the computer serves the last order when that wins" {
  var duel = Duel.new(2175, :master)
  expect make_moves(edit duel, "2 5 6 16 30 43 33").lines()[1..] == [
    "The computer folds 9 and 6 into 15. Served! 15 coins to the computer.",
    "",
    "The last order is served, and the shop closes.",
    "The computer never filled its private order, which was 36.",
    "The computer wins, by 126 coins to 122.",
    "Look at round 4: 4 was worth 4 more at the counter than 16.",
  ]
}

test "a draw isn't enough to make it serve the last order" {
  var duel = Duel.new(1635, :cook)

  // Serving 21 would make it 122 each.
  reply = make_moves(edit duel, "2 5 11 13 28 45 36")
  expect reply.lines()[1] == "The computer folds 36 and 7 into 43."
  expect ending(duel.answer("21"))[0] == "The computer wins, by 144 coins to 143."
}

test "it doesn't count the coins that it got for your order toward a win" {
  var duel = Duel.new(983, :cook)

  // Serving 18 would win by 137 to 133, but 31 of those coins were for your order.
  reply = make_moves(edit duel, "2 6 7 28 3 36 47 22")
  expect reply.lines()[1] == "The computer folds 28 and 15 into 43."
  expect ending(duel.answer("18"))[0] == "The computer wins, by 162 coins to 151."
}

test "the computer doesn't pass up the last order for exactly twice as much" {
  (seed, level, moves, turn, verdict) = each(
    (
      790,
      Level.apprentice,
      "2 3 11 23 49 38 44",
      "15 and 3 into 18.",
      "You win, by 154 coins to 136!",
    ),
    (
      298,
      Level.master,
      "2 6 5 18 15 21 47 29 37",
      "11 and 5 into 16.",
      "The computer wins, by 126 coins to 113.",
    ),
  )
  var duel = Duel.new(seed, level)
  reply = make_moves(edit duel, moves)
  expect reply.contains("\nThe computer folds {turn} Served!")
  expect ending(reply)[0] == verdict
}
