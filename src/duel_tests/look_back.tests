// The look back, which names your worst slip when the shop closes.
import random
import ../computer { Level }
import ../duel { Duel, ending, expect_replies, game_of, make_moves }
import ../helpers { random_move }
import ../slips

test "following the look back turns a lost game into a win, with a look back of its own" {
  var duel = Duel.new(19, :cook)
  expect ending(make_moves(edit duel, "2 3 5 14 21 39 24 15 35 34")) == [
    "The computer wins, by 174 coins to 143.",
    "Look at round 5: 7 was worth 9 more at the counter than 21.",
  ]
  expect duel.answer("history").lines()[4..] == [
    "Round 5: you 21 (+21), computer 42 (+42)",
    "Round 6: you 39 (+39), computer 27 (+27)",
    "Round 7: you 24, computer 38 (+38)",
    "Round 8: you 15, computer 32",
    "Round 9: you 35 (+35), computer 49 (+49)",
    "Round 10: you 34 (+34)",
  ]

  expect duel.answer("retry 5").ends_with("you 14, computer 18")
  expect ending(make_moves(edit duel, "7 39 42 35 27")) == [
    "You win, by 157 coins to 122!",
    "Rounds taken back: 6.",
    "Look at round 7: 11 was worth 7 more at the counter than 42.",
    "But after 11, the computer could make private 35.",
  ]
  expect duel.answer("history").lines()[4..] == [
    "Round 5: you 7, computer 32",
    "Round 6: you 39 (+39), computer 34 (+34)",
    "Round 7: you 42 (+42), computer 49 (+49)",
    "Round 8: you 35 (+35), computer 21 (+21)",
    "Round 9: you 27 (+27)",
  ]
}

test "a game with no slip closes twice" {
  (verdict, praise) = ("You win, by 187 coins to 141!", "You made no slip at the counter.")
  var duel = Duel.new(37, :apprentice)
  expect ending(make_moves(edit duel, "2 6 7 24 37 46 35 25 45")) == [verdict, praise]
  for line in ["3", "try 3", "plan", "board", "", "retry"] {
    expect duel.answer(line) == "The shop is closed."
  }

  expect_replies(edit duel, [
    ("retry 10", "You haven't played round 10."),
    ("undo", "Back to round 9."),
  ])
  expect ending(duel.answer("45")) == [verdict, "Rounds taken back: 1.", praise]
}

test "the look back warns you if its move would give your private order away" {
  advice = [
    "Look at round 7: 6 was worth 27 more at the counter than 9.",
    "But after 6, the computer could make private 39.",
  ]
  var duel = Duel.new(300, :cook)
  expect make_moves(edit duel, "2 8 20 41 29 28 9 11").lines().last_items(2) == advice
  _ = duel.answer("undo")
  expect duel.answer("11").lines().last_items(2) == advice
  _ = duel.answer("retry 7")
  expect duel.answer("try 6").ends_with("private 39.")
}

test "it warns of your private order even if you went on to fill it" {
  var duel = Duel.new(83, :apprentice)
  reply = make_moves(edit duel, "2 5 4 13 21 15 50 48")
  expect reply.contains("\nThat's your private order! 48 coins to you.\n")
  expect ending(reply) == [
    "The computer wins, by 156 coins to 132.",
    "Look at round 6: 27 was worth 16 more at the counter than 15.",
    "But after 27, the computer could make private 48.",
  ]
  expect duel.answer("history").ends_with("\nRound 8: you 48 (+48), computer 27 (+27)")
}

test "it has no warning for a move that would close the shop" {
  var duel = Duel.new(1440, :cook)

  // 44 would bring your private 45 within reach, but nobody moves after it.
  reply = make_moves(edit duel, "2 3 7 18 50 28 41")
  expect reply.ends_with("\nLook at round 7: 44 was worth 88 more at the counter than 41.")
  _ = duel.answer("retry 7")
  expect duel.answer("try 44").ends_with("\nAfter 44, the shop would close, and you would win.")
}

test "the look back warns just when try would, after retry" (seed: u32, level: Level) {
  set_time_limit(120s)
  var duel = Duel.new(seed, level), rng = random.new(seed), reply = ""
  while not game_of(duel).is_over() {
    reply = duel.answer("{random_move(game_of(duel).board, edit rng)}")
  }

  view = game_of(duel).your_view()
  var warnings = List<Text>()
  if slips.worst(view) is some(slip) {
    _ = duel.answer("retry {slip.round}")
    if duel.answer("try {slip.best}").contains("private") {
      warnings.push("But after {slip.best}, the computer could make private {view.own_order}.")
    }
  }

  lines = reply.lines().map(line => "{line}")
  advice = lines.find_where(line => line.contains("at the counter")) else panic("there's no advice")
  expect lines[advice + 1..] == warnings
}
