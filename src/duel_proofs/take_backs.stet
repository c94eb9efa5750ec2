// Proofs that a take-back leaves no trace but its count. The first two show that going back to a
// round restores the duel as it was then, whatever was typed in between. The third shows that the
// count has no effect on what follows. The game calls none of this.
part of duel

// Whether `duel` has only added rounds since it was `earlier`, if you leave out any taken back.
spec fn grew_from(duel: Duel, earlier: Duel) -> Bool {
  rounds = earlier.game.rounds_played()
  game.is_start_of(rounds + 1, duel.game, earlier.game)
    and identical(earlier.past_computers, duel.past_computers[..rounds])
    and identical(earlier.computer, (duel.past_computers + [duel.computer])[rounds])
}

spec fn differ_only_in_the_count(a: Duel, b: Duel) -> Bool {
  identical(a, Duel { ..b, taken_back: a.taken_back })
}

pub proof fn every_round_can_be_gone_back_to(duel: Duel) {
  require not duel.game.is_over()

  claim grew_from(duel, duel)
}

// This holds line after line, until you go back to a round before `earlier`.
pub fn a_take_back_restores_the_duel(
  edit duel: Duel,
  earlier: Duel,
  line: [u8],
) -> ProofOnly<Bool> {
  proved require grew_from(duel, earlier), not duel.has_quit, not earlier.has_quit
  claim result

  _ = duel.answer(line)
  spec added = duel.game.rounds_played() - earlier.game.rounds_played()
  proof_only(
    (added < 0 or grew_from(duel, earlier))
      and (added != 0 or duel.has_quit or differ_only_in_the_count(duel, earlier))
  )
}

// Twins that differ in the count stay twins, and give the same reply to every line but one that
// closes the shop. That the count's own line is the only difference there is left to the tests.
pub fn only_a_closing_shows_the_count(edit a: Duel, edit b: Duel, line: [u8]) -> ProofOnly<Bool> {
  proved require differ_only_in_the_count(a, b), not a.has_quit
  claim result

  a_reply = a.answer(line)
  b_reply = b.answer(line)
  spec has_closed = a.game.is_over() and not (old a.game).is_over()
  proof if commands.parse(line) is some(:make(move)) and is_legal(move, old a.game) {
    rounds_ignore_the_count(old a, old b, move, a, b, a_reply, b_reply)
  }

  prove differ_only_in_the_count(a, b)
  proof_only(differ_only_in_the_count(a, b) and (has_closed or a_reply == b_reply))
}

proof fn rounds_ignore_the_count(
  a: Duel,
  b: Duel,
  move: Move,
  a_after: Duel,
  b_after: Duel,
  a_reply: Text,
  b_reply: Text,
) {
  require differ_only_in_the_count(a, b)
  require is_one_round(a.game, size_of(move), a_after.game), has_replied(a, move, a_after, a_reply)
  require is_one_round(b.game, size_of(move), b_after.game), has_replied(b, move, b_after, b_reply)

  claim identical(a_after.game, b_after.game)
  claim identical(a_after.computer, b_after.computer)
  claim a_after.game.is_over() or a_reply == b_reply
}
