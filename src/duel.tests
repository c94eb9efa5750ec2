import ./helpers { chain_to, game_after, legal_moves, random_move }

fn duel_with(deal: Deal, level: Level) -> Duel {
  Duel { game: Game.new(deal), computer: Computer.new(level, random.new(1)) }
}

// The cook takes over a game in which these sizes have been made.
fn duel_after(deal: Deal, sizes: [Bundle]) -> Duel {
  game = game_after(deal, sizes)
  computer = Computer.new(:cook, random.new(1))
  Duel { game, computer, past_computers: List.filled(game.rounds_played(), computer) }
}

// Makes each of these moves, and returns the last reply.
fn make_moves(edit duel: Duel, moves: Str) -> Text {
  var reply = ""
  for move in moves.words() { reply = duel.answer(move) }
  reply
}

// Types each line in turn, and checks its reply as far as the board that follows a move.
fn expect_replies(edit duel: Duel, exchanges: [(Str, Str)]) {
  for (line, reply) in exchanges { expect duel.answer(line).cut_text("\n\n").0 == reply }
}

// The lines from the verdict on.
fn ending(reply: Str) -> List<Text> {
  verdicts = ["You win, ", "The computer wins, ", "It's a draw, "]
  lines = reply.lines().map(line => "{line}")
  at = lines.find_where(line => verdicts.any(verdict => line.starts_with(verdict)))
    else panic("there's no verdict")
  copy lines[at..]
}

test "a line that isn't a legal move costs no turn" {
  var duel = Duel.new(7, :cook)
  (line, reply) = each(
    ("2+1", "2 isn't on the board."),
    ("1", "1 has been made already."),
    ("3", "No two sizes on the board add up to 3."),
    ("0", "No two sizes on the board add up to 0."),
    ("51", "51 is too thick to lift. The largest bundle is 50."),
    ("noodle", "Type a sum such as 1+1, a size such as 2, or help."),
  )
  expect duel.answer(line) == reply
  expect duel.game.board.sizes == [1]
}

test "a stray space in a size costs no turn" {
  var duel = Duel.new(7, :cook)
  expect_replies(edit duel, [
    ("2", "You pull 1 into 2.\nThe computer folds 2 and 1 into 3."),
    ("5", "You fold 3 and 2 into 5.\nThe computer folds 5 and 3 into 8."),
    ("1 3", screen.not_understood),
    (
      "13",
      """
        You fold 8 and 5 into 13.
        The computer folds 13 and 1 into 14. Served! 14 coins to the computer.
        It eyes your bundles. "Building toward 39, are we?"
        """,
    ),
  ])
}

test "a sum needs its + or the word fold, with try or without" {
  var duel = Duel.new(7, :cook)
  expect_replies(edit duel, [
    ("2", "You pull 1 into 2.\nThe computer folds 2 and 1 into 3."),
    ("5", "You fold 3 and 2 into 5.\nThe computer folds 5 and 3 into 8."),
    ("try 1 3", screen.not_understood),
    ("try 1+3", "After 4, no order that you know of is within reach."),
    ("try fold 1 3", "After 4, no order that you know of is within reach."),
    ("fold 1 3", "You fold 1 and 3 into 4.\nThe computer folds 8 and 3 into 11."),
  ])

  duel = Duel.new(12, :master)
  expect_replies(edit duel, [
    ("1 1", screen.not_understood),
    (" 1\t1 ", screen.not_understood),
    ("1 + 1", "You pull 1 into 2.\nThe computer folds 2 and 1 into 3."),
  ])
}

test "two bare numbers aren't understood, even if their sum would be refused" {
  var duel = Duel.new(3, :apprentice)
  expect_replies(edit duel, [
    ("4 9", screen.not_understood),
    ("4+9", "4 isn't on the board."),
    ("pull 1", "You pull 1 into 2.\nThe computer pulls 2 into 4."),
    ("2  2", screen.not_understood),
    ("pull 2 2", screen.not_understood),
  ])
}

test "a stray space changes nothing at the last order" {
  var duel = Duel.new(300412, :cook)
  _ = make_moves(edit duel, "2 8 16 48 9 29")
  expect duel.answer("plan 23") == "23 takes 2 steps: 14, 23."
  expect duel.answer("plan 2 3") == screen.not_understood
  expect duel.answer("1 3") == screen.not_understood
  expect duel.answer("try 13").lines() == [
    "13 would earn you 13 coins: you 106, computer 142.",
    "After 13, the shop would close, and you would lose.",
  ]
}

test "any bytes get an answer, and leave it your turn" (lines: List<List<u8>>) {
  var duel = Duel.new(7, :cook)
  for line in lines {
    if duel.has_quit { break }
    expect not duel.answer(line).is_empty()
    expect duel.game.is_over() or duel.game.to_move() == :you
  }
}

test "trying and planning cost no turn, and don't give the computer's order away" {
  deal = Deal { counter: [18, 41, 48], yours: 37, computers: each(36, 40, 45) }
  var duel = duel_after(deal, [2, 4, 8, 12, 24, 32])
  expect duel.answer("try 36") == "After 36, the computer could make 48 or private 37."
  expect duel.answer("try 8+1") == "After 9, the computer could make 18 or 41 or 48."
  expect duel.answer("try 48").lines() == [
    "48 would earn you 48 coins: you 48, computer 0.",
    "After 48, no order that you know of is within reach.",
  ]
  expect duel.answer("try 4+4") == "8 has been made already."
  expect duel.answer("plan") == "37 takes 2 steps: 5, 37."
  expect duel.answer("plan 40") == "40 takes 1 step: 40."
  expect duel.answer("plan 12") == "12 has been made already."
  expect duel.game.board.sizes == [1, 2, 4, 8, 12, 24, 32]
}

test "trying the last order says that the shop would close" {
  deal = Deal { counter: [12, 20, 21, 28, 33, 36, 41, 49], yours: 46, computers: 38 }
  sizes: List<Bundle> = [2, 3, 5, 8, 11, 12, 20, 28, 36, 41, 49, 33]
  var duel = duel_after(deal, sizes)
  expect duel.answer("try 21").lines() == [
    "21 would earn you 21 coins: you 126, computer 114.",
    "After 21, the shop would close, and you would win.",
  ]
}

test "try foretells a loss" {
  var duel = Duel.new(19, :cook)
  _ = make_moves(edit duel, "2 3 5 14 21 39 24 15")
  expect duel.answer("try 35").lines() == [
    "35 would earn you 35 coins: you 109, computer 125.",
    "After 35, the computer could make 34 or 49.",
  ]
  expect duel.answer("try fold 32 2").lines() == [
    "34 would earn you 34 coins: you 108, computer 125.",
    "After 34, the computer could make 49 or private 35.",
  ]
  _ = duel.answer("35")
  expect duel.answer("try 34").lines() == [
    "34 would earn you 34 coins: you 143, computer 174.",
    "After 34, the shop would close, and you would lose.",
  ]
  expect ending(duel.answer("34"))[0] == "The computer wins, by 174 coins to 143."
  expect duel.answer("try 7") == "The shop is closed."
}

test "try foretells a win" {
  var duel = Duel.new(37, :apprentice)
  _ = make_moves(edit duel, "2 6 7")
  expect duel.answer("try pull 12").lines() == [
    "24 would earn you 24 coins: you 24, computer 0.",
    "After 24, the computer could make 11 or 18 or 30.",
  ]
  _ = make_moves(edit duel, "24 37 46 35 25")
  expect duel.answer("try 45").lines() == [
    "45 would earn you 45 coins: you 187, computer 141.",
    "After 45, the shop would close, and you would win.",
  ]
  expect duel.answer("try 5") == "After 5, the computer could make 45."
  expect ending(duel.answer("45"))[0] == "You win, by 187 coins to 141!"
}

test "try foretells a draw, where the last order makes up the difference" {
  var duel = Duel.new(16, :cook)
  _ = make_moves(edit duel, "2 3 5 10 20 26 38 45 35")
  expect duel.answer("try 15").lines() == [
    "15 would earn you 15 coins: you 159, computer 159.",
    "After 15, the shop would close, and it would be a draw.",
  ]
  expect ending(duel.answer("15"))[0] == "It's a draw, at 159 coins each."
}

test "try says what a move would earn, however it's typed" {
  var duel = Duel.new(19, :cook)
  _ = make_moves(edit duel, "2 3 5")
  earning = "14 would earn you 14 coins: you 14, computer 0.\nAfter 14, the computer could make 18."
  expect_replies(edit duel, [
    ("try 14", earning),
    ("try 8+6", earning),
    ("try 7", "After 7, the computer could make 14."),
    ("try 8", "8 has been made already."),
    ("try 18", "No two sizes on the board add up to 18."),
    ("try 51", "51 is too thick to lift. The largest bundle is 50."),
  ])
  expect duel.answer("history").lines().size == 3
  expect duel.answer("14").starts_with("You fold 8 and 6 into 14. Served! 14 coins to you.\n")
}

test "try counts your private order, and goes by the score after a take-back" {
  var duel = Duel.new(12, :master)
  _ = make_moves(edit duel, "2 5 9 14 10 32")
  expect duel.answer("try 45").lines() == [
    "45 would earn you 45 coins: you 77, computer 76.",
    "After 45, the computer could make 25 or 30 or 37 or 50.",
  ]
  _ = duel.answer("45")
  expect duel.answer("try 37").lines() == [
    "37 would earn you 37 coins: you 114, computer 126.",
    "After 37, the computer could make 25 or 30.",
  ]
  _ = duel.answer("retry 6")
  expect duel.answer("try 32").lines() == [
    "32 would earn you 32 coins: you 32, computer 32.",
    "After 32, the computer could make 25 or 30 or 37 or 44 or private 45.",
  ]
}

test "try promises nothing for the computer's order, though it pays, even after a take-back" {
  var duel = Duel.new(11, :cook)
  _ = make_moves(edit duel, "2 5 12")
  reply = duel.answer("try 44")
  expect reply.starts_with("After 44, ") and reply.lines().size == 1
  expect duel.answer("44").contains("That's the computer's private order! 44 coins to you.")
  _ = duel.answer("undo")
  expect duel.answer("try 44") == reply
}

test "a plan goes around the last order" {
  deal = Deal { counter: [13, 16, 25, 29, 32, 40, 45, 48], yours: 46, computers: 36 }
  sizes: List<Bundle> = [2, 4, 8, 10, 16, 32, 48, 40, 9, 25, 29, 45]
  var duel = duel_after(deal, sizes)
  expect duel.answer("plan 23") == "23 takes 2 steps: 14, 23."
}

test "the computer doesn't move after you close the shop" {
  deal = Deal { counter: [12], yours: 33, computers: 40 }
  var duel = duel_after(deal, [2, 3, 4, 8])
  expect duel.answer("12").ends_with("You win, by 12 coins to 0!\nYou made no slip at the counter.")
  expect duel.game.is_over() and duel.game.board.sizes == [1, 2, 3, 4, 8, 12]
}

test "undo takes back a round, and the same move then gets the same reply, hunch and all" {
  var duel = Duel.new(7, :cook)
  expect duel.answer("history") == "No rounds yet."
  expect duel.answer("undo") == "There's nothing to take back."
  expect duel.answer("retry 1") == "You haven't played round 1."
  _ = make_moves(edit duel, "2 5")
  board = duel.answer("board")
  reply = duel.answer("13")
  expect reply.contains("Building toward 39")

  rounds = "Round 1: you 2, computer 3\nRound 2: you 5, computer 8"
  expect duel.answer("history") == "{rounds}\nRound 3: you 13, computer 14 (+14)"
  expect duel.answer("undo") == "Back to round 3.\n\n{board}"
  expect duel.answer("history") == rounds
  expect duel.answer("13") == reply
  expect duel.answer("help").lines().last_items(3) == [
    "  history         list the rounds so far",
    "  undo, retry 4   take back the last round, or go back to the start of round 4",
    "  help, quit",
  ]
}

test "retry goes back to a round in the history, and to no other" {
  var duel = Duel.new(7, :cook)
  _ = make_moves(edit duel, "2 5 13")
  expect_replies(edit duel, [
    ("retry 0", "You haven't played round 0."),
    ("retry 4", "You haven't played round 4."),
    ("retry", screen.not_understood),
    ("undo 2", screen.not_understood),
    ("retry 1 2", screen.not_understood),
    ("retry 2", "Back to round 2."),
    ("4", "You pull 2 into 4.\nThe computer pulls 4 into 8."),
    ("history", "Round 1: you 2, computer 3\nRound 2: you 4, computer 8"),
    ("retry 1", "Back to round 1."),
    ("undo", "There's nothing to take back."),
    ("2", "You pull 1 into 2.\nThe computer folds 2 and 1 into 3."),
    ("history", "Round 1: you 2, computer 3"),
  ])
}

test "following the look back turns a lost game into a win, with a look back of its own" {
  var duel = Duel.new(19, :cook)
  expect ending(make_moves(edit duel, "2 3 5 14 21 39 24 15 35 34")) == [
    "The computer wins, by 174 coins to 143.",
    "Look at round 5: 7 was worth 9 more at the counter than 21.",
  ]
  expect duel.answer("history").lines()[4..] == [
    "Round 5: you 21 (+21), computer 42 (+42)",
    "Round 6: you 39 (+39), computer 27 (+27)",
    "Round 7: you 24, computer 38 (+38)",
    "Round 8: you 15, computer 32",
    "Round 9: you 35 (+35), computer 49 (+49)",
    "Round 10: you 34 (+34)",
  ]

  expect duel.answer("retry 5").ends_with("you 14, computer 18")
  expect ending(make_moves(edit duel, "7 39 42 35 27")) == [
    "You win, by 157 coins to 122!",
    "Rounds taken back: 6.",
    "Look at round 7: 11 was worth 7 more at the counter than 42.",
    "But after 11, the computer could make private 35.",
  ]
  expect duel.answer("history").lines()[4..] == [
    "Round 5: you 7, computer 32",
    "Round 6: you 39 (+39), computer 34 (+34)",
    "Round 7: you 42 (+42), computer 49 (+49)",
    "Round 8: you 35 (+35), computer 21 (+21)",
    "Round 9: you 27 (+27)",
  ]
}

test "a game with no slip closes twice" {
  (verdict, praise) = ("You win, by 187 coins to 141!", "You made no slip at the counter.")
  var duel = Duel.new(37, :apprentice)
  expect ending(make_moves(edit duel, "2 6 7 24 37 46 35 25 45")) == [verdict, praise]
  for line in ["3", "try 3", "plan", "board", "", "retry"] {
    expect duel.answer(line) == "The shop is closed."
  }

  expect_replies(edit duel, [
    ("retry 10", "You haven't played round 10."),
    ("undo", "Back to round 9."),
  ])
  expect ending(duel.answer("45")) == [verdict, "Rounds taken back: 1.", praise]
}

test "the computer forgets that you filled your order" {
  var duel = Duel.new(12, :master)
  reply = make_moves(edit duel, "2 5 9 14 10 32 45")
  expect duel.answer("history").ends_with("\nRound 7: you 45 (+45), computer 50 (+50)")
  expect_replies(edit duel, [
    ("undo", "Back to round 7."),
    ("plan", "45 takes 1 step: 45."),
    ("undo", "Back to round 6."),
  ])
  expect duel.game.computer_view().your_filled_order is none
  expect make_moves(edit duel, "32 45") == reply
  expect ending(make_moves(edit duel, "37 30")) == [
    "The computer wins, by 192 coins to 144.",
    "Rounds taken back: 2.",
    "Look at round 5: 23 was worth 16 more at the counter than 10.",
  ]
}

test "the computer's order waits again, if you take back making it" {
  var duel = Duel.new(11, :cook)
  _ = make_moves(edit duel, "2 5 12 44")
  expect duel.answer("history").ends_with("\nRound 4: you 44 (+44), computer 46")
  expect duel.answer("undo").ends_with("you 12, computer 22")
  expect duel.answer("history").ends_with("\nRound 3: you 12 (+12), computer 22 (+22)")
  expect duel.answer("7").lines()[..4] == [
    "You fold 5 and 2 into 7.",
    "The computer pulls 22 into 44.",
    "That's the computer's private order! 44 coins to the computer.",
    `It eyes your bundles. "Building toward 41, are we?"`,
  ]
}

test "your order waits again, if you take back the round in which the computer made it" {
  var duel = Duel.new(36, :master)
  reply = make_moves(edit duel, "2 6 14 38 32 24")
  expect duel.answer("history").ends_with("\nRound 6: you 24, computer 36 (+36)")
  expect duel.answer("retry 6").ends_with("you 84, computer 90")
  expect duel.answer("plan") == "36 takes 2 steps: 4, 36."
  expect duel.answer("24") == reply
}

test "after the shop closes, only a take-back, history, help and quit work" {
  var duel = duel_after(Deal { counter: [12], yours: 33, computers: 40 }, [2, 3, 4, 8])
  _ = duel.answer("12")
  for line in ["", "board", "5", "1+4", "try 5", "plan", "retry", "undo 2", "noodle"] {
    expect duel.answer(line) == "The shop is closed."
  }

  expect duel.answer([0xff]) == "The shop is closed."
  expect duel.answer("history").ends_with("\nRound 3: you 12 (+12)")
  expect duel.answer("help") == screen.help and duel.answer("?") == screen.help
  expect duel.answer("retry 4") == "You haven't played round 4."
  expect duel.prompt() == "Undo, retry N, history or quit?"

  expect duel.answer(each("undo", "retry 3")).starts_with("Back to round 3.\n\n")
  expect duel.prompt() == "Your move?" and duel.game.board.sizes == [1, 2, 3, 4, 8]
}

test "each closing gives the total of rounds taken back since the start" {
  var duel = Duel.new(12, :master)
  _ = duel.answer("undo")
  _ = make_moves(edit duel, "2 5")
  _ = duel.answer("retry 3")
  _ = duel.answer("retry 1")
  _ = make_moves(edit duel, "2 5 10 30 32 25")
  expect duel.answer("12").contains(".\nRounds taken back: 2.\nLook at round")
  _ = duel.answer("undo")
  expect duel.answer("12").contains(".\nRounds taken back: 3.\nLook at round")
}

type Step = move(u8) | undo | retry(u8)
type Steps = List<Step> where it.size <= 24

// The model keeps just the moves that still stand, and plays them in a new duel.
test "after a take-back, it's as if those rounds had never been played" (seed: u32, steps: Steps) {
  set_time_limit(120s)
  level = each(Level.all)
  var duel = Duel.new(seed, level), fresh = Duel.new(seed, level), kept = List<Bundle>()
  var taken_back = 0
  for step in steps {
    (line, round) = match step {
      :move(pick) => {
        if duel.game.is_over() { continue }
        moves = legal_moves(duel.game.board)
        move = moves[Int(pick) % moves.size]
        kept.push(move)
        count = "Rounds taken back: {taken_back}.\n"
        reply = duel.answer("{move}")
        expect reply.replace(count, "") == fresh.answer("{move}")
        expect reply.contains(count) == (duel.game.is_over() and taken_back > 0)
        continue
      }
      :undo => ("undo", kept.size)
      :retry(pick) => ("retry {Int(pick) % (kept.size + 2)}", Int(pick) % (kept.size + 2))
    }

    reply = duel.answer(line)
    if 1 <= round <= kept.size {
      taken_back += kept[round - 1..].size
      kept.truncate(round - 1)
      fresh = Duel.new(seed, level)
      _ = make_moves(edit fresh, kept.map(move => "{move}").join(" "))
      expect reply == "Back to round {round}.\n\n{fresh.answer("board")}"
    }

    expect duel.prompt() == fresh.prompt()
    for question in ["board", "history", "plan"] {
      expect duel.answer(question) == fresh.answer(question)
    }
  }
}

// Two games that differ only in your order get the same moves from you. They go on even if the
// computer makes one of those orders.
test "your order has no effect on the computer until you fill it" (seed: u32, level: Level) {
  set_time_limit(120s)
  var rng = random.new(seed)
  deal = Deal.draw(edit rng)
  others = game.private_orders(deal.counter).filter(size => not deal.has_order(size))
  other = others[rng.below(others.size)]
  var a = duel_with(deal, level), b = duel_with(Deal { ..deal, yours: other }, level)

  while not a.game.is_over() {
    moves = legal_moves(a.game.board).filter(size => size != deal.yours and size != other)
    move = rng.choice(moves) else break
    _ = a.answer("{move}")
    _ = b.answer("{move}")
    expect a.game.board == b.game.board and a.computer.last_hunch == b.computer.last_hunch
  }
}

// Lines to type before a move: every `try` and a `plan`, which could each hint at an order.
fn questions(target: Bundle) -> List<Text> {
  ["board", "history", "help", "noodle", "1+1+1", "1", "plan", "plan {target}"]
    + List.filled_by(largest, at => "try {at + 1}")
}

// Plays a game in which you head for `target`, and then make the smallest size. In each round, it
// tries a twin for every other order that the computer could still be hiding. The computer builds
// toward its order, so the replies to a move are only compared if it made the same size in both.
// Returns how many of those there were.
fn compare_with_twins(deal: Deal, level: Level, target: Bundle) -> Int {
  var duel = duel_with(deal, level), compared = 0
  while not duel.game.is_over() and not duel.game.board.has(deal.computers) {
    before = copy duel
    board = before.game.board
    move = chain_to(board, target).first() else legal_moves(board)[0]
    answers = questions(target).map(line => duel.answer(line))
    reply = duel.answer("{move}")
    expect duel.game.board.has(move)

    for other in game.private_orders(deal.counter) {
      if deal.has_order(other) or board.has(other) { continue }
      twin_game = game_after(Deal { ..deal, computers: other }, board.sizes[1..])
      var twin = Duel { ..before, game: twin_game }
      expect twin.status() == before.status()
      expect questions(target).map(line => twin.answer(line)) == answers

      twin_reply = twin.answer("{move}")
      after = twin.game.board
      is_shown = twin.game.is_over() or after.has(other) or after.has(deal.computers)
      if after == duel.game.board and not is_shown {
        expect twin_reply == reply
        compared += 1
      }
    }
  }

  compared
}

test "all that's printed is the same whatever the computer's order is" {
  set_time_limit(120s)
  var rng = random.new(each(0..4))
  deal = Deal.draw(edit rng)
  expect compare_with_twins(deal, each(Level.all), each(deal.yours, deal.computers)) > 0
}

// The referee in test/whole_games.py takes its orders from this file, and not from what's printed.
const listed_deals: [u8] = embed "../test/deals.txt"

test "each seed gives the deal that the referee expects" {
  level = each(Level.all)
  rows = listed_deals.utf8_lossy().lines()[1..].map(row => "{row}")
  expect rows.size == 40
  for seed, row in rows {
    dealt = Duel.new(seed, level).game
    view = dealt.your_view()
    orders = view.counter + [view.own_order, dealt.computer_view().own_order]
    expect row == "{seed} {orders.map(order => "{order}").join(" ")}"
  }
}

// These games were recorded from the built program. Your moves and the computer's alternate.
test "the same seed, level and moves give the same game as they always have" {
  (seed, level, sizes) = each(
    (3, Level.apprentice, "2 4 5 10 14 28 42 19 33 37 34 36 21 49 22"),
    (7, Level.cook, "2 3 4 8 12 14 17 25 33 41 35 38 46 40 9 50 7 43 45 28 30"),
    (12, Level.master, "2 3 5 4 10 20 30 50 32 37 25 45 12 44"),
  )
  var duel = Duel.new(seed, level)
  _ = make_moves(edit duel, sizes.words().list().chunks(2).map(turns => turns[0]).join(" "))
  expect duel.game.board.sizes[1..].map(size => "{size}").join(" ") == sizes
  expect duel.game.is_over()
}

test "the computer serves the last order when that wins" {
  var duel = Duel.new(2175, :master)
  expect make_moves(edit duel, "2 5 6 16 30 43 33").lines()[1..] == [
    "The computer folds 9 and 6 into 15. Served! 15 coins to the computer.",
    "",
    "The last order is served, and the shop closes.",
    "The computer never filled its private order, which was 36.",
    "The computer wins, by 126 coins to 122.",
    "Look at round 4: 4 was worth 4 more at the counter than 16.",
  ]
}

test "a draw isn't enough to make it serve the last order" {
  var duel = Duel.new(1635, :cook)

  // Serving 21 would make it 122 each.
  reply = make_moves(edit duel, "2 5 11 13 28 45 36")
  expect reply.lines()[1] == "The computer folds 36 and 7 into 43."
  expect ending(duel.answer("21"))[0] == "The computer wins, by 144 coins to 143."
}

test "it doesn't count the coins that it got for your order toward a win" {
  var duel = Duel.new(983, :cook)

  // Serving 18 would win by 137 to 133, but 31 of those coins were for your order.
  reply = make_moves(edit duel, "2 6 7 28 3 36 47 22")
  expect reply.lines()[1] == "The computer folds 28 and 15 into 43."
  expect ending(duel.answer("18"))[0] == "The computer wins, by 162 coins to 151."
}

test "the computer doesn't pass up the last order for exactly twice as much" {
  (seed, level, moves, turn, verdict) = each(
    (
      790,
      Level.apprentice,
      "2 3 11 23 49 38 44",
      "15 and 3 into 18.",
      "You win, by 154 coins to 136!",
    ),
    (
      298,
      Level.master,
      "2 6 5 18 15 21 47 29 37",
      "11 and 5 into 16.",
      "The computer wins, by 126 coins to 113.",
    ),
  )
  var duel = Duel.new(seed, level)
  reply = make_moves(edit duel, moves)
  expect reply.contains("\nThe computer folds {turn} Served!")
  expect ending(reply)[0] == verdict
}

test "the look back warns you if its move would give your private order away" {
  advice = [
    "Look at round 7: 6 was worth 27 more at the counter than 9.",
    "But after 6, the computer could make private 39.",
  ]
  var duel = Duel.new(300, :cook)
  expect make_moves(edit duel, "2 8 20 41 29 28 9 11").lines().last_items(2) == advice
  _ = duel.answer("undo")
  expect duel.answer("11").lines().last_items(2) == advice
  _ = duel.answer("retry 7")
  expect duel.answer("try 6").ends_with("private 39.")
}

test "it has no warning for a move that would close the shop" {
  var duel = Duel.new(1440, :cook)

  // 44 would bring your private 45 within reach, but nobody moves after it.
  reply = make_moves(edit duel, "2 3 7 18 50 28 41")
  expect reply.ends_with("\nLook at round 7: 44 was worth 88 more at the counter than 41.")
  _ = duel.answer("retry 7")
  expect duel.answer("try 44").ends_with("\nAfter 44, the shop would close, and you would win.")
}

test "the look back warns just when try would, after retry" (seed: u32, level: Level) {
  set_time_limit(120s)
  var duel = Duel.new(seed, level), rng = random.new(seed), reply = ""
  while not duel.game.is_over() {
    reply = duel.answer("{random_move(duel.game.board, edit rng)}")
  }

  view = duel.game.your_view()
  var warnings = List<Text>()
  if slips.worst(view) is some(slip) {
    _ = duel.answer("retry {slip.round}")
    if duel.answer("try {slip.best}").contains("private") {
      warnings.push("But after {slip.best}, the computer could make private {view.own_order}.")
    }
  }

  lines = reply.lines().map(line => "{line}")
  advice = lines.find_where(line => line.contains("at the counter")) else panic("there's no advice")
  expect lines[advice + 1..] == warnings
}

test "plan refuses a size that can't exist, in the words that try uses" {
  var duel = Duel.new(1, :cook)
  expect_replies(edit duel, [
    ("plan 51", "51 is too thick to lift. The largest bundle is 50."),
    ("try 51", "51 is too thick to lift. The largest bundle is 50."),
    ("plan 0", "No two sizes on the board add up to 0."),
    ("try 0", "No two sizes on the board add up to 0."),
    ("plan -3", "No two sizes on the board add up to -3."),
    ("plan 1000", "1000 is too thick to lift. The largest bundle is 50."),
    ("plan 50", "50 takes 7 steps: 2, 3, 5, 10, 15, 25, 50."),
    ("plan 1", "1 has been made already."),
    ("plan 99999999999999999999", screen.not_understood),
    ("try 99999999999999999999", screen.not_understood),
    ("plan five", screen.not_understood),
    ("history", "No rounds yet."),
  ])
}

test "plan answers any number that isn't a size as try does" (seed: u32, drawn: Int) {
  var duel = Duel.new(seed, :apprentice)
  while not duel.game.is_over() {
    for number in [drawn, -1, 0, largest + 1, Int.min_value(), Int.max_value()] {
      if 1 <= number <= largest { continue }

      // Twenty more digits are too many for an Int.
      for word in ["{number}", "{number}{"9".repeat(20)}"] {
        expect duel.answer("plan {word}") == duel.answer("try {word}")
      }
    }

    _ = duel.answer("{legal_moves(duel.game.board).last() else panic("there's always a move")}")
  }
}
