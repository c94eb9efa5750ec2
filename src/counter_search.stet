// Searches for the best play at the counter, for the computer and for the look back. It knows
// nothing of private orders. It tries every move for `turns_ahead` turns, which is its horizon, and
// then every run of orders that could follow.
import ./board { Bundle, largest }
import ./chains { Position, Sizes }
import ./worths { best_reply, worth_of }

// More than all the orders pay together.
const unbeatable = 10_000

pub fn pay_for(size: Bundle, counter: Sizes) -> Int {
  if counter.includes(size) { size } else { 0 }
}

// What making `size` earns at the counter, less the rival's best reply there, if that's above 0.
pub fn worth_at_counter(position: Position, size: Bundle, counter: Sizes) -> Int {
  proved require position.in_reach.holds(size)
  claim result == worth_of(position, size, counter)

  lead_at_counter(position, size, counter, turns_ahead: 0)
}

// How many more of the counter's coins the player who makes `size` gets than the rival, if both
// play their best from there.
pub fn lead_at_counter(position: Position, size: Bundle, counter: Sizes, turns_ahead: Int) -> Int {
  proved require position.in_reach.holds(size), turns_ahead >= 0

  lead_after(position, size, counter, turns_ahead, low: -unbeatable, high: unbeatable)
}

// A search's numbers change by at most one bundle for each size that's made, so they stay small.
spec fn has_room(position: Position, turns_ahead: Int, low: Int, high: Int) -> Bool {
  turns_ahead >= position.sizes_left() - largest
    and max(low.abs(), high.abs()) + largest * position.sizes_left()
      <= unbeatable + 2 * largest * largest
}

// Whether a search that found `lead` has the true one, or else the side of it that's out of bounds.
spec fn is_right_within(lead: Int, truth: Int, low: Int, high: Int) -> Bool {
  (lead <= low or lead <= truth) and (lead >= high or lead >= truth)
}

// The lead of the player who makes `size`. This is an alpha-beta search, so a result that isn't
// between `low` and `high` only says which side the true one is on.
fn lead_after(
  position: Position,
  size: Bundle,
  counter: Sizes,
  turns_ahead: Int,
  low: Int,
  high: Int,
) -> Int {
  proved require position.in_reach.holds(size)
  proved require has_room(position, turns_ahead + 1, low, high)
  decreases (position.sizes_left(), 0)
  claim if turns_ahead <= 0 {
    is_right_within(result, worth_of(position, size, counter), low, high)
  }

  claim result.abs() <= unbeatable + largest * position.sizes_left()
  claim never panics except ["deep recursion"]
  claim terminates

  proof chains.a_move_leaves_one_size_fewer(position, size)
  pay = pay_for(size, counter)
  pay - best_lead(position.after(size), counter, turns_ahead, pay - high, pay - low)
}

// The same for the best move of whoever is next.
fn best_lead(position: Position, counter: Sizes, turns_ahead: Int, low: Int, high: Int) -> Int {
  proved require has_room(position, turns_ahead, low, high)
  decreases (position.sizes_left(), 1)
  claim if turns_ahead <= 0 {
    is_right_within(result, best_reply(position, counter), low, high)
  }

  claim result.abs() <= unbeatable + largest * position.sizes_left()
  claim never panics except ["deep recursion"]
  claim terminates

  proof worths.the_best_reply_is_the_greatest(position, counter, largest)
  if position.is_closed(counter) { return 0 }

  // Past the horizon, a player either serves an order or is assumed to have a harmless move.
  is_past_horizon = turns_ahead <= 0
  serving = position.in_reach.among(counter)
  building = if is_past_horizon { Sizes.of([]) } else { position.in_reach.except(counter) }
  var best = if is_past_horizon { 0 } else { -unbeatable }
  for pass, moves in [serving, building] {
    invariant if is_past_horizon {
      best >= 0 and (best <= low or best <= best_reply(position, counter))
    }

    invariant every order: Bundle {
      if is_past_horizon and best < high and pass > 0 and serving.holds(order) {
        worth_of(position, order, counter) <= best
      }
    }

    for size in copy moves {
      invariant if is_past_horizon {
        best >= 0 and (best <= low or best <= best_reply(position, counter))
      }

      invariant every order: Bundle {
        if is_past_horizon and best < high and serving.holds(order) and not _rest.holds(order) {
          worth_of(position, order, counter) <= best
        }
      }

      invariant every left: Bundle {
        if _rest.holds(left) { position.in_reach.holds(left) }
      }

      if best >= high { return best }
      best = max(best, lead_after(position, size, counter, turns_ahead - 1, max(low, best), high))
    }
  }

  best
}
