// The account of a round and of a take-back, in which `Duel.answer` makes its claims. The proofs in
// duel_proofs/ build on those claims. The game calls none of this.
part of duel

spec fn size_of(move: Move) -> Int {
  match move {
    :sum_of(recipe) => recipe.first + recipe.second
    :size(size) => size
  }
}

spec fn is_legal(move: Move, game: Game) -> Bool {
  if game.is_over() { return false }
  match move {
    :sum_of(recipe) => game.board.accepts(recipe)
    :size(size) => 1 <= size <= largest and game.board.can_make(size)
  }
}

// What follows your legal move, in terms of the views that the computer and the screen are given.
spec fn has_replied(before: Duel, move: Move, after: Duel, reply: Text) -> Bool {
  opaque

  (yours, halfway) = after_moving(before.game, move) else return false
  if halfway.is_over() {
    return identical(after.computer, before.computer) and reply == told(after, yours, none, none)
  }

  if not any next: Bundle { halfway.board.can_make(next) } { return false }
  (recipe, chooser) = after_choosing(before.computer, halfway.computer_view()) else return false
  if after.game.board.sizes != halfway.board.sizes + [recipe.first + recipe.second] { return false }
  if after.game.is_over() {
    return identical(after.computer, chooser) and reply == told(after, yours, recipe, none)
  }

  (hunch, guesser) = after_guessing(chooser, after.game.computer_view()) else return false
  identical(after.computer, guesser) and reply == told(after, yours, recipe, hunch)
}

fn told(after: Duel, yours: Recipe, computers: Recipe?, hunch: Bundle?) -> Text? {
  screen.announce(
    after.game.your_view(),
    screen.Announcement { yours, computers, hunch },
    after.taken_back,
  )
}

// A claim can't make a call that edits its argument, so these three make it on a copy.
fn after_moving(before: Game, move: Move) -> (Recipe, Game)? {
  if before.is_over() { return none }
  var after = copy before
  recipe = recipe_of(move, before.board) catch _ { return none }
  _ = after.play(recipe) catch _ { return none }
  (recipe, after)
}

fn after_choosing(computer: Computer, view: game.ComputerView) -> (Recipe, Computer)? {
  proved require any size: Bundle { view.board.can_make(size) }

  var chooser = copy computer
  recipe = chooser.choose_recipe(view)
  (recipe, chooser)
}

fn after_guessing(computer: Computer, view: game.ComputerView) -> (Bundle?, Computer)? {
  var guesser = copy computer
  hunch = guesser.new_hunch(view)
  (hunch, guesser)
}

// A round keeps the computer as it was, for a take-back.
spec fn has_remembered(before: Duel, after: Duel) -> Bool {
  identical(after.past_computers, before.past_computers + [before.computer])
    and after.taken_back == before.taken_back
    and after.has_quit == before.has_quit
}

spec fn round_named(rewind: Rewind, game: Game) -> Int? {
  match rewind {
    :last_round => game.rounds_played()
    :round(round) => round
    :huge_round(_) => none
  }
}

// A round that's in the history is taken back with all after it, and any other changes nothing.
spec fn has_taken_back(before: Duel, rewind: Rewind, after: Duel) -> Bool {
  if round_named(rewind, before.game) is some(round) and 1 <= round <= before.game.rounds_played() {
    game.is_start_of(round, before.game, after.game)
      and not after.game.is_over()
      and identical(after.computer, before.past_computers[round - 1])
      and identical(after.past_computers, before.past_computers[..round - 1])
      and after.taken_back == before.taken_back + before.game.rounds_played() - round + 1
      and after.has_quit == before.has_quit
  } else {
    identical(after, before)
  }
}
