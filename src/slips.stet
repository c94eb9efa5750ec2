// The look back: finds the round in which you gave up the most at the counter, and whether the
// better move needs a warning.
import ./board { Bundle, largest }
import ./chains { Position, Sizes }
import ./counter_search { worth_at_counter }
import ./forecasts
import ./game { YourView }
import ./worths { worth_of }

// In this round, `best` was worth `margin` more than the size that you made.
pub data Slip { round: Int, made: Bundle, best: Bundle, margin: Int }

// How much more than your move `size` was worth, or 0 if it wasn't legal in that round.
pub spec fn gain(view: YourView, round: Int, size: Bundle) -> Int {
  opaque

  if not 1 <= round <= view.board.rounds_played() { return 0 }
  position = Position.of(view.board.before_round(round))
  counter = Sizes.of(view.counter)
  if not position.in_reach.holds(size) { return 0 }
  worth_of(position, size, counter) - worth_of(position, view.board.your_move_in(round), counter)
}

// Whether the round was played, and your move made neither private order.
spec fn counts(view: YourView, round: Int) -> Bool {
  1 <= round <= view.board.rounds_played()
    and view.board.your_move_in(round) != view.own_order
    and view.board.your_move_in(round) != view.computers_order
}

// Whether `slip` is its round's, above 0, with the best move there, and the smallest if tied.
spec fn is_slip(view: YourView, slip: Slip) -> Bool {
  1 <= slip.round <= view.board.rounds_played()
    and slip.made == view.board.your_move_in(slip.round)
    and 0 < slip.margin
    and slip.margin == gain(view, slip.round, slip.best)
    and every size: Bundle {
      gain(view, slip.round, size) <= slip.margin
        and (size >= slip.best or gain(view, slip.round, size) < slip.margin)
    }
}

// Whether `found` is the largest slip in the rounds before `end`, and the earliest if tied.
spec fn is_worst_before(end: Int, view: YourView, found: Slip?) -> Bool {
  if found is some(slip)
      and not (slip.round < end and counts(view, slip.round) and is_slip(view, slip)) {
    return false
  }

  every round in 1..end {
    every size: Bundle {
      not counts(view, round) or match found {
        none => gain(view, round, size) <= 0
        some(slip) => gain(view, round, size) <= slip.margin
          and (round >= slip.round or gain(view, round, size) < slip.margin)
      }
    }
  }
}

// Returns none if no slip is above 0.
pub fn worst(view: YourView) -> Slip? {
  claim is_worst_before(view.board.rounds_played() + 1, view, result)

  var found: Slip? = none
  for round in 1..view.board.rounds_played() + 1 {
    // Only a larger slip replaces the one that's found, so a tie goes to the earlier round.
    invariant is_worst_before(round, view, found)

    slip = slip_in(view, round)
    if slip.made == view.own_order or slip.made == view.computers_order { continue }
    if slip.margin > (found?.margin else 0) { found = slip }
  }

  found
}

// Of the moves that tie for best, this names the smallest, unless yours is one of them.
fn slip_in(view: YourView, round: Int) -> Slip {
  proved require 1 <= round <= view.board.rounds_played()
  claim result.round == round and result.made == view.board.your_move_in(round)
  claim every size: Bundle { gain(view, round, size) <= result.margin }
  claim result.margin == 0 or is_slip(view, result)

  position = Position.of(view.board.before_round(round))
  counter = Sizes.of(view.counter)
  made = view.board.your_move_in(round)
  proof chains.your_move_was_in_reach(view.board, round)
  worth = worth_at_counter(position, made, counter)

  var slip = Slip { round, made, best: made, margin: 0 }
  for size in 1..=largest {
    invariant slip.margin == 0 or (slip.margin > 0 and slip.margin == gain(view, round, slip.best))
    invariant slip.margin == 0 or slip.best < size
    invariant every smaller in 1..size {
      gain(view, round, smaller) <= slip.margin
        and (slip.margin == 0 or smaller >= slip.best or gain(view, round, smaller) < slip.margin)
    }

    if not position.in_reach.includes(size) { continue }
    margin = worth_at_counter(position, size, counter) - worth
    if margin > slip.margin { slip = Slip { round, made, best: size, margin } }
  }

  slip
}

// Whether the look back's move, made in its round, would let the computer make your private order.
pub fn needs_warning(view: YourView, slip: Slip) -> Bool {
  proved require 1 <= slip.round <= view.board.rounds_played()

  made = view.board.before_round(slip.round)
  forecasts.exposed_orders(view, made, slip.best).has(view.own_order)
}
