// `history`, `undo` and `retry`.
import ../board { Bundle }
import ../computer { Level }
import ../duel { Duel, ending, expect_replies, game_of, make_moves }
import ../helpers { legal_moves }
import ../screen

test "undo takes back a round, and the same move then gets the same reply, hunch and all" {
  var duel = Duel.new(7, :cook)
  expect duel.answer("history") == "No rounds yet."
  expect duel.answer("undo") == "There's nothing to take back."
  expect duel.answer("retry 1") == "You haven't played round 1."
  _ = make_moves(edit duel, "2 5")
  board = duel.answer("board")
  reply = duel.answer("13")
  expect reply.contains("Building toward 39")

  rounds = "Round 1: you 2, computer 3\nRound 2: you 5, computer 8"
  expect duel.answer("history") == "{rounds}\nRound 3: you 13, computer 14 (+14)"
  expect duel.answer("undo") == "Back to round 3.\n\n{board}"
  expect duel.answer("history") == rounds
  expect duel.answer("13") == reply
  expect duel.answer("help").lines().last_items(3) == [
    "  history         list the rounds so far",
    "  undo, retry 4   take back the last round, or go back to the start of round 4",
    "  help, quit",
  ]
}

test "retry goes back to a round in the history, and to no other" {
  var duel = Duel.new(7, :cook)
  _ = make_moves(edit duel, "2 5 13")
  expect_replies(edit duel, [
    ("retry 0", "You haven't played round 0."),
    ("retry 4", "You haven't played round 4."),
    ("retry", screen.not_understood),
    ("undo 2", screen.not_understood),
    ("retry 1 2", screen.not_understood),
    ("retry 2", "Back to round 2."),
    ("4", "You pull 2 into 4.\nThe computer pulls 4 into 8."),
    ("history", "Round 1: you 2, computer 3\nRound 2: you 4, computer 8"),
    ("retry 1", "Back to round 1."),
    ("undo", "There's nothing to take back."),
    ("2", "You pull 1 into 2.\nThe computer folds 2 and 1 into 3."),
    ("history", "Round 1: you 2, computer 3"),
  ])
}

test "the computer forgets that you filled your order" {
  var duel = Duel.new(12, :master)
  reply = make_moves(edit duel, "2 5 9 14 10 32 45")
  expect duel.answer("history").ends_with("\nRound 7: you 45 (+45), computer 50 (+50)")
  expect_replies(edit duel, [
    ("undo", "Back to round 7."),
    ("plan", "45 takes 1 step: 45."),
    ("undo", "Back to round 6."),
  ])
  expect game_of(duel).computer_view().your_filled_order is none
  expect make_moves(edit duel, "32 45") == reply
  expect ending(make_moves(edit duel, "37 30")) == [
    "The computer wins, by 192 coins to 144.",
    "Rounds taken back: 2.",
    "Look at round 5: 23 was worth 16 more at the counter than 10.",
  ]
}

test "the computer's order waits again, if you take back making it" {
  var duel = Duel.new(11, :cook)
  _ = make_moves(edit duel, "2 5 12 44")
  expect duel.answer("history").ends_with("\nRound 4: you 44 (+44), computer 46")
  expect duel.answer("undo").ends_with("you 12, computer 22")
  expect duel.answer("history").ends_with("\nRound 3: you 12 (+12), computer 22 (+22)")
  expect duel.answer("7").lines()[..4] == [
    "You fold 5 and 2 into 7.",
    "The computer pulls 22 into 44.",
    "That's the computer's private order! 44 coins to the computer.",
    `It eyes your bundles. "Building toward 41, are we?"`,
  ]
}

test "your order waits again, if you take back the round in which the computer made it" {
  var duel = Duel.new(36, :master)
  reply = make_moves(edit duel, "2 6 14 38 32 24")
  expect duel.answer("history").ends_with("\nRound 6: you 24, computer 36 (+36)")
  expect duel.answer("retry 6").ends_with("you 84, computer 90")
  expect duel.answer("plan") == "36 takes 2 steps: 4, 36."
  expect duel.answer("24") == reply
}

test "each closing gives the total of rounds taken back since the start" {
  var duel = Duel.new(12, :master)
  _ = duel.answer("undo")
  _ = make_moves(edit duel, "2 5")
  _ = duel.answer("retry 3")
  _ = duel.answer("retry 1")
  _ = make_moves(edit duel, "2 5 10 30 32 25")
  expect duel.answer("12").contains(".\nRounds taken back: 2.\nLook at round")
  _ = duel.answer("undo")
  expect duel.answer("12").contains(".\nRounds taken back: 3.\nLook at round")
}

type Step = move(u8) | undo | retry(u8)
type Steps = List<Step> where it.size <= 24

// The model keeps just the moves that still stand, and plays them in a new duel.
test "after a take-back, it's as if those rounds had never been played" (seed: u32, steps: Steps) {
  set_time_limit(120s)
  level = each(Level.all)
  var duel = Duel.new(seed, level), fresh = Duel.new(seed, level), kept = List<Bundle>()
  var taken_back = 0
  for step in steps {
    (line, round) = match step {
      :move(pick) => {
        if game_of(duel).is_over() { continue }
        moves = legal_moves(game_of(duel).board)
        move = moves[Int(pick) % moves.size]
        kept.push(move)
        count = "Rounds taken back: {taken_back}.\n"
        reply = duel.answer("{move}")
        expect reply.replace(count, "") == fresh.answer("{move}")
        expect reply.contains(count) == (game_of(duel).is_over() and taken_back > 0)
        continue
      }
      :undo => ("undo", kept.size)
      :retry(pick) => ("retry {Int(pick) % (kept.size + 2)}", Int(pick) % (kept.size + 2))
    }

    reply = duel.answer(line)
    if 1 <= round <= kept.size {
      taken_back += kept[round - 1..].size
      kept.truncate(round - 1)
      fresh = Duel.new(seed, level)
      _ = make_moves(edit fresh, kept.map(move => "{move}").join(" "))
      expect reply == "Back to round {round}.\n\n{fresh.answer("board")}"
    }

    expect duel.prompt() == fresh.prompt()
    for question in ["board", "history", "plan"] {
      expect duel.answer(question) == fresh.answer(question)
    }
  }
}
