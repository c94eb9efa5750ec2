// What can be made from a board, and in how few steps. Searches try a great many boards, so here a
// set of sizes is one word, with bit n for size n.
import masks
import ./board { Board, Bundle, largest }

const every_bundle: u64 = (u64(1) << (largest + 1)) - 2

pub type Sizes { bits: u64 = 0 }
  claim (@bits & ~every_bundle) == 0

pub spec fn Sizes.holds(self, size: Int) -> Bool { has_bit(@bits, size) }

// This falls as a loop takes sizes out of the set, which shows that the loop ends.
pub spec fn Sizes.word(self) -> u64 { @bits }

pub fn Sizes.of(sizes: [Bundle]) -> Sizes {
  claim every size: Bundle { result.holds(size) == sizes.has(size) }

  var bits: u64 = 0
  for size in sizes { bits |= bit(size) }

  Sizes { bits }
}

fn bit(size: Bundle) -> u64 { u64(1) << size }

pub fn Sizes.includes(self, size: Bundle) -> Bool {
  claim result == @holds(size)

  (@bits & bit(size)) != 0
}

pub fn Sizes.is_empty(self) -> Bool { @bits == 0 }
pub fn Sizes.among(self, other: Sizes) -> Sizes { Sizes { bits: @bits & other.bits } }
pub fn Sizes.except(self, other: Sizes) -> Sizes { Sizes { bits: @bits & ~other.bits } }

// Goes from the smallest to the largest.
pub Sizes is Iterator {
  fn next(edit self) -> Bundle? {
    claim (result is none) == every size: Bundle { not (old self).holds(size) }
    claim if result is some(size) { (old self).holds(size) and @word() < (old self).word() }
    claim every size: Bundle { @holds(size) == ((old self).holds(size) and size != result) }

    if @bits == 0 { return none }
    size = masks.first_set_bit(@bits)
    @bits = masks.clear_first_set_bit(@bits)
    size
  }
}

// A board without its history. The sizes in reach are the legal moves.
pub type Position { pub readonly made: Sizes, pub readonly in_reach: Sizes }
  claim every size: Bundle {
    @in_reach.holds(size) == (is_sum_of_two(@made, size) and not @made.holds(size))
  }

spec fn is_sum_of_two(sizes: Sizes, sum: Int) -> Bool {
  any part: Bundle { sizes.holds(part) and sizes.holds(sum - part) }
}

pub fn Position.of(sizes: [Bundle]) -> Position {
  claim every size: Bundle { result.made.holds(size) == sizes.has(size) }

  var position = Position { made: Sizes {}, in_reach: Sizes {} }
  for size in sizes { position = position.after(size) }

  position
}

pub fn Position.after(self, size: Bundle) -> Position {
  claim every other: Bundle {
    result.made.holds(other) == (@made.holds(other) or other == size)
  }

  made = @made.bits | bit(size)

  // Shifting adds `size` to every size on the board. Sums that fall off the end are too large.
  sums = @in_reach.bits | (made <<% size)
  Position { made: Sizes { bits: made }, in_reach: Sizes { bits: sums & every_bundle & ~made } }
}

// Whether every order on `counter` is served. Nobody moves after that, whatever is in reach.
pub fn Position.is_closed(self, counter: Sizes) -> Bool {
  claim result == every order: Bundle {
    if counter.holds(order) { @made.holds(order) }
  }

  counter.except(@made).is_empty()
}

// Every move lowers this, which shows that a search ends.
pub spec fn Position.sizes_left(self) -> Int {
  claim 0 <= result <= largest

  range_list(1, largest + 1).count(size => not @made.holds(size))
}

pub proof fn a_move_leaves_one_size_fewer(position: Position, size: Bundle) {
  require position.in_reach.holds(size)

  claim position.after(size).sizes_left() == position.sizes_left() - 1

  spec next = position.after(size)
  count_differs_at(
    range_list(1, largest + 1),
    size - 1,
    other => not position.made.holds(other),
    other => not next.made.holds(other),
  )
}

// The searches' idea of a legal move is the board's.
pub proof fn moves_in_reach_are_the_legal_ones(board: Board, size: Bundle) {
  claim Position.of(board.sizes).in_reach.holds(size) == board.can_make(size)
}

// Without this, the proof that the look back may weigh your own move takes a long search.
pub proof fn your_move_was_in_reach(board: Board, round: Int) {
  require 1 <= round <= board.rounds_played()

  claim Position.of(board.before_round(round)).in_reach.holds(board.your_move_in(round))
}

// Returns the fewest sizes that lead to `target`, in an order that they can be made, or none if the
// shop would close first whichever way you went. The list is empty if it's made already.
pub fn Position.shortest_chain(self, target: Bundle, counter: Sizes) -> List<Bundle>? {
  proved require @made.holds(1)
  claim if result is some(chain) { @can_play(chain, target, counter) }
  claim if counter.holds(target) { result is not none }

  // It can go around any order but 2.
  claim every order in 3..=largest {
    if counter.holds(order) and not @made.holds(order) { result is not none }
  }

  claim never panics except ["deep recursion"]
  claim terminates

  if @made.includes(target) { return [] }

  // The last try has time to count all the way up from 1.
  prove every order: Bundle {
    if counter.holds(order) and not @made.holds(order) and (order > 2 or order == target) {
      @can_count_up(target - 1, target, counter, above: 0, skipped: order)
    }
  }

  for steps in 1..target {
    invariant every order: Bundle {
      not @can_count_up(steps - 1, target, counter, above: 0, skipped: order)
    }

    if @chain_within(steps, target, counter, above: 0) is some(chain) { return chain }
  }

  none
}

// Whether each size is a legal move in its turn, with the shop still open, and `target` gets made.
pub spec fn Position.can_play(self, chain: [Bundle], target: Bundle, counter: Sizes) -> Bool {
  decreases chain.size

  if chain.is_empty() { return @made.holds(target) }
  not @is_closed(counter)
    and @in_reach.holds(chain[0])
    and @after(chain[0]).can_play(chain[1..], target, counter)
}

// How far away `target` is, if the shop stays open until it's made.
pub fn Position.steps_to(self, target: Bundle) -> Int {
  proved require @made.holds(1)

  chain = @shortest_chain(target, counter: Sizes.of([target]))
    else panic("adding one strand at a time reaches any size")
  chain.size
}

// Any chain still works when it's sorted, so this only tries rising ones.
fn Position.chain_within(
  self,
  steps: Int,
  target: Bundle,
  counter: Sizes,
  above: Int,
) -> List<Bundle>? {
  proved require steps >= 1
  decreases steps
  claim never panics except ["deep recursion"]
  claim terminates
  claim if result is some(chain) { chain.size <= steps and @can_play(chain, target, counter) }
  claim every order: Bundle {
    if @can_count_up(steps, target, counter, above, skipped: order) { result is not none }
  }

  if @is_closed(counter) { return none }
  if @in_reach.includes(target) { return [target] }
  if steps == 1 { return none }

  for size in copy @in_reach {
    // The count's next size is in reach. It's one more than a size that's made, or two more if it
    // comes just after the skipped order.
    invariant every order: Bundle {
      if @can_count_up(steps, target, counter, above, skipped: order) {
        _rest.holds(@first_missing(target, order))
      }
    }

    invariant every left: Bundle {
      if _rest.holds(left) { @in_reach.holds(left) }
    }

    if size <= above or size > target { continue }
    if @after(size).chain_within(steps - 1, target, counter, above: size) is some(rest) {
      return [size] + rest
    }
  }

  none
}

// Whether there's time to make each missing size up to `target`, while the order `skipped` waits
// and keeps the shop open. The count steps over that order by adding 2, so it can't step over 2.
spec fn Position.can_count_up(
  self,
  steps: Int,
  target: Bundle,
  counter: Sizes,
  above: Int,
  skipped: Bundle,
) -> Bool {
  from = max(above, 1)
  is_waiting = counter.holds(skipped) and not @made.holds(skipped)
  is_waiting
    and (skipped > 2 or skipped == target)
    and @made.holds(1)
    and not @made.holds(target)
    and from < target <= from + steps
    and every size in 1..=from { @made.holds(size) or size == skipped }
}

// The next size in that count, or `limit` if none below it is missing.
spec fn Position.first_missing(self, limit: Int, skipped: Int) -> Int {
  claim result <= limit
  claim result == limit or (result >= 1 and result != skipped and not @made.holds(result))
  claim every size in 1..result { @made.holds(size) or size == skipped }

  if limit <= 1 { return limit }
  below = @first_missing(limit - 1, skipped)
  if below != skipped and not @made.holds(below) { below } else { limit }
}
