// Proofs that a private order doesn't leak from a duel. Each is about twin duels, which differ in a
// private order and are given the same line. The game calls none of this.
part of duel

// Until you fill your order, the computer makes the same moves, has the same hunches and remembers
// the same things whatever that order is. The twins end as they began, so this holds line after
// line.
pub fn your_order_stays_hidden(edit a: Duel, edit b: Duel, line: [u8]) -> ProofOnly<Bool> {
  proved require are_alike_to_the_computer(a, b), not a.is_finished()
  claim result

  _ = a.answer(line)
  _ = b.answer(line)
  spec is_hidden = are_yours_unfilled(a.game, b.game)
  proof if is_hidden
      and commands.parse(line) is some(:make(move))
      and is_legal(move, old a.game.board) {
    computer_replies_alike(old a, old b, size_of(move), a, b)
  }

  proof_only(are_alike_to_the_computer(a, b) or not is_hidden)
}

spec fn are_yours_unfilled(a: Game, b: Game) -> Bool {
  not game.have_you_filled_yours(a) and not game.have_you_filled_yours(b)
}

spec fn are_alike_to_the_computer(a: Duel, b: Duel) -> Bool {
  game.differ_only_in_your_order(a.game, b.game)
    and identical(a.computer, b.computer)
    and a.has_quit == b.has_quit
}

proof fn computer_replies_alike(a: Duel, b: Duel, size: Bundle, a_after: Duel, b_after: Duel) {
  require are_alike_to_the_computer(a, b), are_yours_unfilled(a_after.game, b_after.game)
  require is_one_round(a.game, size, a_after.game), has_replied(a, size, a_after)
  require is_one_round(b.game, size, b_after.game), has_replied(b, size, b_after)

  claim a_after.game.board == b_after.game.board
  claim identical(a_after.computer, b_after.computer)

  if after_making(a.game, size) is some(a_halfway)
      and after_making(b.game, size) is some(b_halfway) {
    prove are_yours_unfilled(a_halfway, b_halfway)
    game.your_order_is_hidden(a_halfway, b_halfway)
    prove a_after.game.board == b_after.game.board
    game.your_order_is_hidden(a_after.game, b_after.game)
  }
}

// The computer's part of a round in which you make `size`, in terms of the views that it's given.
spec fn has_replied(before: Duel, size: Bundle, after: Duel) -> Bool {
  opaque

  halfway = after_making(before.game, size) else return false
  if halfway.is_over() { return identical(after.computer, before.computer) }

  if not any next: Bundle { halfway.board.can_make(next) } { return false }
  (recipe, chooser) = after_choosing(before.computer, halfway.computer_view()) else return false
  if after.game.board.sizes != halfway.board.sizes + [recipe.first + recipe.second] { return false }
  if after.game.is_over() { return identical(after.computer, chooser) }

  (_, guesser) = after_guessing(chooser, after.game.computer_view()) else return false
  identical(after.computer, guesser)
}

// A claim can't make a call that edits its argument, so these three make it on a copy.
fn after_making(before: Game, size: Bundle) -> Game? {
  if before.is_over() { return none }
  var after = copy before
  _ = after.play(try before.board.recipe_for(size)) catch _ { return none }
  after
}

fn after_choosing(computer: Computer, view: game.ComputerView) -> (Recipe, Computer)? {
  proved require any size: Bundle { view.board.can_make(size) }

  var chooser = copy computer
  recipe = chooser.choose_recipe(view)
  (recipe, chooser)
}

fn after_guessing(computer: Computer, view: game.ComputerView) -> (Bundle?, Computer)? {
  var guesser = copy computer
  hunch = guesser.new_hunch(view)
  (hunch, guesser)
}
