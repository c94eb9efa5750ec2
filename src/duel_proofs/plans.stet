// The proof that `plan` always finds a way. The game calls none of this.
part of duel

// While the shop is open, there's a plan for every size, and it can be played to its end.
pub proof fn there_is_always_a_plan(duel: Duel, size: Bundle) {
  require not duel.game.is_over()

  spec view = duel.game.your_view()
  claim plans.way_to(view, size) is some(chain)
    and Position.of(duel.game.board.sizes).can_play(chain, size, Sizes.of(view.counter))
}
