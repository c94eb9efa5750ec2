// Proofs of how the computer plays the last order, at every level. In each, you type a legal move,
// which leaves the game `halfway` through the round. The game calls none of this.
part of duel

// If serving the last order wins by the coins that the computer knows of, it serves it, and wins.
pub fn the_computer_takes_a_known_win(
  edit duel: Duel,
  line: [u8],
  halfway: Game,
  last: Bundle,
) -> ProofOnly<Bool> {
  proved require not duel.has_quit, leads_to(duel, line, halfway)
  proved require halfway.computer_view().is_last_in_reach(last)
  proved require halfway.coins(:computer) - halfway.untold_coins() + last > halfway.coins(:you)
  claim result

  _ = duel.answer(line)
  proof_only(
    duel.game.board.sizes == halfway.board.sizes + [last]
      and duel.game.is_over()
      and duel.game.coins(:computer) > duel.game.coins(:you)
  )
}

spec fn leads_to(duel: Duel, line: [u8], halfway: Game) -> Bool {
  commands.parse(line) is some(:make(move))
    and is_legal(move, duel.game)
    and after_moving(duel.game, move) is some((_, moved))
    and identical(moved, halfway)
}
