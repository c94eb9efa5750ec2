// Proofs that the look back's advice holds once you go back to its round. The game calls none of
// this.
part of duel

// After `retry` of the round that the look back names, its move is legal, and none is worth more.
pub proof fn the_look_back_offers_a_best_move(closed: Duel, slip: Slip, retried: Duel) {
  require slips.worst(closed.game.your_view()) == slip
  require has_taken_back(closed, :round(slip.round), retried)

  spec position = Position.of(retried.game.board.sizes)
  spec counter = Sizes.of(retried.game.your_view().counter)
  claim is_legal(:size(slip.best), retried.game)
  claim every size: Bundle {
    if is_legal(:size(size), retried.game) {
      worth_of(position, size, counter) <= worth_of(position, slip.best, counter)
    }
  }

  spec view = closed.game.your_view()
  prove retried.game.board.sizes == view.board.before_round(slip.round)
  prove every size: Bundle {
    position.in_reach.holds(size) == retried.game.board.can_make(size)
  } by {
    chains.moves_in_reach_are_the_legal_ones(retried.game.board, size)
  }

  prove every size: Bundle {
    slips.gain(view, slip.round, size) <= slips.gain(view, slip.round, slip.best)
  }
}

// The look back warns you just when `try` of its move, after `retry`, would list your private
// order.
pub proof fn the_look_back_warns_as_try_would(closed: Duel, slip: Slip, retried: Duel) {
  require slips.worst(closed.game.your_view()) == slip
  require has_taken_back(closed, :round(slip.round), retried)

  spec view = retried.game.your_view()
  claim slips.needs_warning(closed.game.your_view(), slip)
    == (forecasts.of(view, slip.best).verdict is none
      and forecasts.exposed_orders(view, view.board.sizes, slip.best).has(view.own_order))
}
