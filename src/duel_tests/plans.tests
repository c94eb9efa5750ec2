// `plan`, which finds a way to a size.
import ../board { Bundle, largest }
import ../duel { Duel, duel_after, expect_replies, game_of }
import ../game { Deal }
import ../helpers { legal_moves }
import ../screen

test "a plan goes around the last order" {
  deal = Deal { counter: [13, 16, 25, 29, 32, 40, 45, 48], yours: 46, computers: 36 }
  sizes: List<Bundle> = [2, 4, 8, 10, 16, 32, 48, 40, 9, 25, 29, 45]
  var duel = duel_after(deal, sizes)
  expect duel.answer("plan 23") == "23 takes 2 steps: 14, 23."
}

test "plan refuses a size that can't exist, in the words that try uses" {
  var duel = Duel.new(1, :cook)
  expect_replies(edit duel, [
    ("plan 51", "51 is too thick to lift. The largest bundle is 50."),
    ("try 51", "51 is too thick to lift. The largest bundle is 50."),
    ("plan 0", "No two sizes on the board add up to 0."),
    ("try 0", "No two sizes on the board add up to 0."),
    ("plan -3", "No two sizes on the board add up to -3."),
    ("plan 1000", "1000 is too thick to lift. The largest bundle is 50."),
    ("plan 50", "50 takes 7 steps: 2, 3, 5, 10, 15, 25, 50."),
    ("plan 1", "1 has been made already."),
    ("plan 99999999999999999999", screen.not_understood),
    ("try 99999999999999999999", screen.not_understood),
    ("plan five", screen.not_understood),
    ("history", "No rounds yet."),
  ])
}

test "plan answers any number that isn't a size as try does" (seed: u32, drawn: Int) {
  var duel = Duel.new(seed, :apprentice)
  while not game_of(duel).is_over() {
    for number in [drawn, -1, 0, largest + 1, Int.min_value(), Int.max_value()] {
      if 1 <= number <= largest { continue }

      // Twenty more digits are too many for an Int.
      for word in ["{number}", "{number}{"9".repeat(20)}"] {
        expect duel.answer("plan {word}") == duel.answer("try {word}")
      }
    }

    _ = duel.answer("{legal_moves(game_of(duel).board).last() else panic("there's always a move")}")
  }
}
