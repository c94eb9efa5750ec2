// The look back: finds the round in which you gave up the most at the counter.
import ./board { Board, Bundle, largest }
import ./chains { Position, Sizes }
import ./computer { worth_at_counter }
import ./game { YourView }

// In this round, `best` was worth `margin` more than the size that you made.
pub data Slip { round: Int, made: Bundle, best: Bundle, margin: Int }

// Returns the largest slip, the earliest if tied, or none if no slip is above 0.
pub fn worst(view: YourView) -> Slip? {
  counter = Sizes.of(view.counter)
  var found: Slip? = none
  for round in 1..=view.board.sizes.size / 2 {
    slip = slip_in(round, view.board, counter)
    if slip.made == view.own_order or slip.made == view.computers_order { continue }
    if slip.margin > (found?.margin else 0) { found = slip }
  }

  found
}

// Of the moves that tie for best, this names the smallest, unless yours is one of them.
fn slip_in(round: Int, board: Board, counter: Sizes) -> Slip {
  position = Position.of(board.sizes[..2 * round - 1])
  made = board.sizes[2 * round - 1]
  worth = worth_at_counter(position, made, counter)

  var slip = Slip { round, made, best: made, margin: 0 }
  for size in 1..=largest {
    if not position.in_reach.includes(size) { continue }
    margin = worth_at_counter(position, size, counter) - worth
    if margin > slip.margin { slip = Slip { round, made, best: size, margin } }
  }

  slip
}
