// What a move is worth at the counter, said plainly. It's only for claims, which hold the search in
// counter_search.stet to it.
import ./board { Bundle, largest }
import ./chains { Position, Sizes }

// A move's worth is the coins that it earns at the counter, less the rival's best reply.
pub spec fn worth_of(position: Position, size: Bundle, counter: Sizes) -> Int {
  (if counter.holds(size) { size } else { 0 }) - best_reply(position.after(size), counter)
}

// The greatest worth among the public orders within reach, or 0 if none is worth more than 0.
pub spec fn best_reply(position: Position, counter: Sizes) -> Int {
  best_up_to(largest, position, counter)
}

spec fn best_up_to(up_to: Int, position: Position, counter: Sizes) -> Int {
  decreases (position.sizes_left(), up_to)
  claim 0 <= result <= largest

  order = Bundle.of(up_to) else return 0
  smaller = best_up_to(up_to - 1, position, counter)
  if not counter.holds(order) or not position.in_reach.holds(order) { return smaller }

  proof chains.a_move_leaves_one_size_fewer(position, order)
  max(smaller, order - best_up_to(largest, position.after(order), counter))
}

pub proof fn the_best_reply_is_the_greatest(position: Position, counter: Sizes, up_to: Int) {
  require 0 <= up_to <= largest

  spec best = best_up_to(up_to, position, counter)
  claim every order in 1..=up_to {
    if counter.holds(order) and position.in_reach.holds(order) {
      worth_of(position, order, counter) <= best
    }
  }

  claim best == 0 or any order in 1..=up_to {
    counter.holds(order)
      and position.in_reach.holds(order)
      and worth_of(position, order, counter) == best
  }

  if up_to > 0 { the_best_reply_is_the_greatest(position, counter, up_to - 1) }
}
