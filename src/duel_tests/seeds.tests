// A seed gives the deal and the game that it always has.
import ../computer { Level }
import ../duel { Duel, ending, game_of, make_moves }

// The referee in test/whole_games.py takes its orders from this file, and not from what's printed.
const listed_deals: [u8] = embed "../../test/deals.txt"

test "each seed gives the deal that the referee expects" {
  level = each(Level.all)
  rows = listed_deals.utf8_lossy().lines()[1..].map(row => "{row}")
  expect rows.size == 40
  for seed, row in rows {
    dealt = game_of(Duel.new(seed, level))
    view = dealt.your_view()
    orders = view.counter + [view.own_order, dealt.computer_view().own_order]
    expect row == "{seed} {orders.map(order => "{order}").join(" ")}"
  }
}

// These games were recorded from the built program. Your moves and the computer's alternate.
test "the same seed, level and moves give the same game as they always have" {
  (seed, level, sizes) = each(
    (3, Level.apprentice, "2 4 5 10 14 28 42 19 33 37 34 36 21 49 22"),
    (7, Level.cook, "2 3 4 8 12 14 17 25 33 41 35 38 46 40 9 50 7 43 45 28 30"),
    (12, Level.master, "2 3 5 4 10 20 30 50 32 37 25 45 12 44"),
  )
  var duel = Duel.new(seed, level)
  _ = make_moves(edit duel, sizes.words().list().chunks(2).map(turns => turns[0]).join(" "))
  expect game_of(duel).board.sizes[1..].map(size => "{size}").join(" ") == sizes
  expect game_of(duel).is_over()
}

test "a player who stalls for 22 rounds loses every order to the master" {
  var duel = Duel.new(56, :master)
  reply = make_moves(edit duel, "2 3 6 7 9 21 22 33 39 40 24 25 26 28 29 34 35 36 37 50 5 10")
  expect ending(reply) == [
    "The computer wins, by 335 coins to 0.",
    "Look at round 9: 45 was worth 88 more at the counter than 39.",
  ]
  expect game_of(duel).board.sizes[1..].chunks(2).map(turns => turns[1])
    == [4, 8, 14, 20, 27, 42, 47, 46, 45, 30, 38, 32, 23, 41, 31, 49, 44, 48, 43, 18, 19, 13]
}
