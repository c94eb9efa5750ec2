// Proofs that a private order doesn't leak from a duel. Each gives the same line to twin duels that
// differ in that order, and shows that they're still twins afterward. So it holds line after line.
// The game calls none of this.
part of duel

// Until you fill your order, the computer makes the same moves, has the same hunches and remembers
// the same things whatever that order is.
pub fn your_order_stays_hidden(edit a: Duel, edit b: Duel, line: [u8]) -> ProofOnly<Bool> {
  proved require are_alike_to_the_computer(a, b), not a.has_quit
  claim result

  _ = a.answer(line)
  _ = b.answer(line)
  spec is_unfilled = are_yours_unfilled(a.game, b.game)

  // The computer gets the same two views: one after your move, and one after its own.
  proof if is_unfilled
      and commands.parse(line) is some(:make(move))
      and is_legal(move, old a.game) {
    if after_moving(old a.game, move) is some((_, a_halfway))
        and after_moving(old b.game, move) is some((_, b_halfway)) {
      prove are_yours_unfilled(a_halfway, b_halfway)
      game.your_order_is_hidden(a_halfway, b_halfway)
      prove a.game.board == b.game.board
      game.your_order_is_hidden(a.game, b.game)
    }
  }

  proof_only(not is_unfilled or are_alike_to_the_computer(a, b))
}

spec fn are_yours_unfilled(a: Game, b: Game) -> Bool {
  not game.have_you_filled_yours(a) and not game.have_you_filled_yours(b)
}

spec fn are_alike_to_the_computer(a: Duel, b: Duel) -> Bool {
  game.differ_only_in_your_order(a.game, b.game)
    and identical(a.computer, b.computer)
    and identical(a.past_computers, b.past_computers)
    and a.has_quit == b.has_quit
}

// Until the computer's order is made or the game ends, every reply is the same whatever that order
// is, for as long as the computer makes the same sizes.
pub fn computers_order_stays_hidden(edit a: Duel, edit b: Duel, line: [u8]) -> ProofOnly<Bool> {
  proved require are_alike_to_you(a, b), not a.has_quit
  claim result

  a_reply = a.answer(line)
  b_reply = b.answer(line)
  spec is_secret = game.is_computers_order_secret(a.game)
    and game.is_computers_order_secret(b.game)
    and a.game.board == b.game.board

  proof if is_secret {
    game.computers_order_is_hidden(a.game, b.game)
    if commands.parse(line) is some(:make(move)) and is_legal(move, old a.game) {
      rounds_read_alike(old a, old b, move, a, b, a_reply, b_reply)
    }
  }

  proof_only(not is_secret or (a_reply == b_reply and are_alike_to_you(a, b)))
}

spec fn are_alike_to_you(a: Duel, b: Duel) -> Bool {
  game.differ_only_in_computers_order(a.game, b.game)
    and a.computer.last_hunch == b.computer.last_hunch
    and a.has_quit == b.has_quit
    and a.past_computers.size == b.past_computers.size
    and every at, past in a.past_computers { past.last_hunch == b.past_computers[at].last_hunch }
}

// A round is told from your view and the hunch, and neither depends on the computer's order.
proof fn rounds_read_alike(
  a: Duel,
  b: Duel,
  move: Move,
  a_after: Duel,
  b_after: Duel,
  a_reply: Text,
  b_reply: Text,
) {
  require are_alike_to_you(a, b)
  require game.is_computers_order_secret(a_after.game), game.is_computers_order_secret(b_after.game)
  require a_after.game.board == b_after.game.board
  require is_one_round(a.game, size_of(move), a_after.game), has_replied(a, move, a_after, a_reply)
  require is_one_round(b.game, size_of(move), b_after.game), has_replied(b, move, b_after, b_reply)

  claim a_after.computer.last_hunch == b_after.computer.last_hunch
  claim a_reply == b_reply

  game.computers_order_is_hidden(a_after.game, b_after.game)

  // The two views differ only in the computer's own order.
  spec (a_view, b_view) = (a_after.game.computer_view(), b_after.game.computer_view())
  prove a_view.your_filled_order == b_view.your_filled_order
  guessing.a_hunch_ignores_its_own_order(a_view, b_view)

  // Both players use the same recipes in both twins, and the computer says the same hunch.
  prove not a_after.game.is_over() and not b_after.game.is_over()
  if after_moving(a.game, move) is some((a_yours, a_halfway))
      and after_moving(b.game, move) is some((b_yours, b_halfway)) {
    prove a_yours == b_yours and a_halfway.board == b_halfway.board
    prove not a_halfway.is_over() and not b_halfway.is_over()
    prove any next: Bundle { a_halfway.board.can_make(next) }
    if after_choosing(a.computer, a_halfway.computer_view()) is some((a_recipe, a_chooser))
        and after_choosing(b.computer, b_halfway.computer_view()) is some((b_recipe, b_chooser)) {
      prove a_recipe == b_recipe
      if after_guessing(a_chooser, a_view) is some((a_hunch, _))
          and after_guessing(b_chooser, b_view) is some((b_hunch, _)) {
        prove a_hunch == b_hunch
      }
    }
  }
}
