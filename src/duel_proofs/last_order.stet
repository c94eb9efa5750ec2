// Proofs of how the computer plays the last order, at every level. In each, you type a legal move,
// which leaves the game `halfway` through the round. The game calls none of this.
part of duel

// If serving the last order wins by the coins that the computer knows of, it serves it, and wins.
pub fn the_computer_takes_a_known_win(
  edit duel: Duel,
  line: [u8],
  halfway: Game,
  last: Bundle,
) -> ProofOnly<Bool> {
  proved require not duel.has_quit, leads_to(duel, line, halfway)
  proved require halfway.computer_view().is_last_in_reach(last)
  proved require halfway.coins(:computer) - halfway.untold_coins() + last > halfway.coins(:you)
  claim result

  reply = duel.answer(line)
  proof if commands.parse(line) is some(:make(move)) {
    the_reply_is_its_choice(old duel, move, halfway, duel, reply, last)
  }

  prove duel.game.board.sizes == halfway.board.sizes + [last]
  prove duel.game.board.sizes[..halfway.board.sizes.size] == halfway.board.sizes
  prove duel.game.coins(:you) == halfway.coins(:you)
  prove duel.game.coins(:computer) == halfway.coins(:computer) + last
  proof_only(
    duel.game.board.sizes == halfway.board.sizes + [last]
      and duel.game.is_over()
      and duel.game.coins(:computer) > duel.game.coins(:you)
  )
}

// It makes something else only if it expects a private order to pay over twice as much.
pub fn only_over_twice_tempts_the_computer(
  edit duel: Duel,
  line: [u8],
  halfway: Game,
  last: Bundle,
) {
  proved require not duel.has_quit, leads_to(duel, line, halfway)
  proved require halfway.computer_view().is_last_in_reach(last)
  claim duel.game.board.sizes.last() is some(size)
    and duel.game.board.sizes == halfway.board.sizes + [size]
    and (size == last or computer.expects_over(halfway.computer_view(), size, 2 * last))

  reply = duel.answer(line)
  proof if commands.parse(line) is some(:make(move)) {
    the_reply_is_its_choice(old duel, move, halfway, duel, reply, last)
  }
}

spec fn leads_to(duel: Duel, line: [u8], halfway: Game) -> Bool {
  commands.parse(line) is some(:make(move))
    and is_legal(move, duel.game)
    and after_moving(duel.game, move) is some((_, moved))
    and identical(moved, halfway)
}

// The computer's reply is the size that it chose, so it minds the last order.
proof fn the_reply_is_its_choice(
  before: Duel,
  move: Move,
  halfway: Game,
  after: Duel,
  reply: Text,
  last: Bundle,
) {
  require after_moving(before.game, move) is some((_, moved)) and identical(moved, halfway)
  require has_replied(before, move, after, reply), halfway.computer_view().is_last_in_reach(last)

  claim after.game.board.sizes.last() is some(size)
    and after.game.board.sizes == halfway.board.sizes + [size]
    and computer.minds_the_last_order(halfway.computer_view(), size)

  prove not halfway.is_over() and halfway.board.can_make(last)

  if after_choosing(before.computer, halfway.computer_view()) is some((recipe, _)) {
    prove computer.minds_the_last_order(halfway.computer_view(), recipe.first + recipe.second)
  }
}
