import ./game { Deal, Game }
import ./helpers { after, game_after, legal_moves, make, short_game }

const deal = Deal { counter: [12, 18], yours: 33, computers: 40 }

fn view_after(sizes: [Bundle]) -> YourView { game_after(deal, sizes).your_view() }

// Describes the last of these turns.
fn last_turn(sizes: [Bundle]) -> Text {
  before = game_after(deal, sizes[..sizes.size - 1])
  size = sizes[sizes.size - 1]
  recipe = before.board.recipe_for(size) else panic("{size} is out of reach")
  turn(view_after(sizes), before.to_move(), recipe)
}

test "the status shows the board, the orders that still wait and the coins" {
  expect status(view_after([2, 4, 8, 12])).lines() == [
    "  [1]  [2]   3   [4]   5    6    .   [8]   9   10",
    "   .  [12]  13   14    .   16    .    .    .   20",
    "   .    .    .   24    .    .    .    .    .    .",
    "   .    .    .    .    .    .    .    .    .    .",
    "   .    .    .    .    .    .    .    .    .    .",
    "",
    "Orders      18  private 33",
    "Steps away   2           3",
    "Coins       you 0, computer 12",
  ]
}

test "a turn says how the size was made, and who earned what" {
  expect last_turn([2]) == "You pull 1 into 2."
  expect last_turn([2, 4, 8, 12])
    == "The computer folds 8 and 4 into 12. Served! 12 coins to the computer."
  expect last_turn([2, 4, 8, 16, 32, 3, 33])
    == "You fold 32 and 1 into 33.\nThat's your private order! 33 coins to you."
  expect last_turn([2, 4, 8, 16, 32, 33])
    .ends_with("\nThat was your private order! 33 coins to the computer. It isn't told.")
  expect last_turn([2, 4, 8, 16, 32, 40])
    .ends_with("\nThat's the computer's private order! 40 coins to the computer.")
  expect last_turn([2, 4, 8, 16, 32, 3, 40])
    .ends_with("\nThat's the computer's private order! 40 coins to you.")
}

test "the closing names the winner, and the computer's order if it's unfilled" {
  expect closing(view_after([2, 3, 6, 12, 18])).lines() == [
    "The last order is served, and the shop closes.",
    "The computer never filled its private order, which was 40.",
    "You win, by 18 coins to 12!",
  ]
  expect closing(view_after([2, 4, 8, 16, 32, 40, 12, 18])).lines()[1..]
    == ["The computer wins, by 58 coins to 12."]

  even = Deal { counter: [3, 5, 8], yours: 33, computers: 40 }
  expect closing(game_after(even, [2, 3, 4, 5, 8]).your_view())
    .ends_with("It's a draw, at 8 coins each.")
}

test "the history has a line for each round, with the coins of each size that paid" {
  expect rounds_so_far(view_after([])) == "No rounds yet."
  expect rounds_so_far(view_after([2, 4, 8, 16, 32, 33, 40, 12, 18])).lines() == [
    "Round 1: you 2, computer 4",
    "Round 2: you 8, computer 16",
    "Round 3: you 32, computer 33 (+33)",
    "Round 4: you 40 (+40), computer 12 (+12)",
    "Round 5: you 18 (+18)",
  ]
}

fn numbers_in(text: Str) -> List<Int> {
  text.words().filter_map(word => word.trim_chars(ascii_set(",.")).to_int())
}

test "a forecast names just the orders that the game would then let the computer make" (seed: u32) {
  for game in short_game(seed) {
    view = game.your_view()
    for size in legal_moves(game.board) {
      next = after(game, size)
      replies = if next.is_over() { [] } else { legal_moves(next.board) }
      exposed = (view.counter + [view.own_order]).filter(order => replies.has(order))
      text = forecast(view, size).lines().last() else panic("there's always a reply")
      expect numbers_in(text)[1..] == exposed.map(order => Int(order))
      expect text.contains("the shop would close") == next.is_over()
    }
  }
}

test "a forecast gives the game's own result, and its coins for an order that you know" (
  seed: u32,
) {
  for game in short_game(seed) {
    if game.to_move() != :you { continue }
    for size in legal_moves(game.board) {
      next = after(game, size)
      (yours, theirs) = (next.coins(:you), next.coins(:computer))
      paid = yours - game.coins(:you)
      text = forecast(game.your_view(), size)
      if paid > 0 and size != game.computer_view().own_order {
        expect text.lines().size == 2
        expect text.lines()[0]
          == "{size} would earn you {paid} coins: you {yours}, computer {theirs}."
      } else {
        expect text.lines().size == 1
      }

      expect text.ends_with(", and you would win.") == (next.is_over() and yours > theirs)
      expect text.ends_with(", and you would lose.") == (next.is_over() and yours < theirs)
      expect text.ends_with(", and it would be a draw.") == (next.is_over() and yours == theirs)
    }
  }
}

fn can_make_within(game: Game, steps: Int, target: Bundle) -> Bool {
  if steps == 0 or game.is_over() { return false }
  moves = legal_moves(game.board)
  moves.has(target)
    or (steps > 1 and moves.any(size => can_make_within(after(game, size), steps - 1, target)))
}

// The end of a game is where the shop could close in the middle of a plan.
test "the game lets you play a plan to its end, and has no shorter way" (seed: u32) {
  for game in short_game(seed).last_items(2) {
    view = game.your_view()
    for target in 1..=largest {
      if game.board.has(target) { continue }
      numbers = numbers_in(plan(view, target))
      steps = numbers[1]
      var played = copy game
      for size in numbers[2..] {
        expect not played.is_over()
        make(edit played, size)
      }

      expect played.board.has(target) and played.board.sizes.size == game.board.sizes.size + steps
      expect not can_make_within(game, min(steps - 1, 2), target)
      if target == view.own_order { expect numbers_in(status(view).lines()[7]).last() == steps }
    }
  }
}

// No real deal has an order of 2, which is the only size that a plan can't go around.
test "there's no plan if the shop would close first" {
  view = game_after(Deal { ..deal, counter: [2] }, []).your_view()
  expect plan(view, none) == "The shop would close before 33 could be made."
  expect status(view).lines()[7] == "Steps away  1           -"
}
