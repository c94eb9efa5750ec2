// What can be made from a board, and in how few steps. Searches try a great many boards, so here a
// set of sizes is one word, with bit n for size n.
import masks
import ./board { Board, Bundle, largest }

const every_bundle: u64 = (u64(1) << (largest + 1)) - 2

pub type Sizes { bits: u64 = 0 }
  claim (@bits & ~every_bundle) == 0

pub spec fn Sizes.holds(self, size: Int) -> Bool { has_bit(@bits, size) }

pub fn Sizes.of(sizes: [Bundle]) -> Sizes {
  claim every size: Bundle { result.holds(size) == sizes.has(size) }

  var bits: u64 = 0
  for at, size in sizes {
    invariant (bits & ~every_bundle) == 0
    invariant every other: Bundle { has_bit(bits, other) == sizes[..at].has(other) }

    bits |= bit(size)
  }

  Sizes { bits }
}

fn bit(size: Bundle) -> u64 { u64(1) << size }

pub fn Sizes.includes(self, size: Bundle) -> Bool {
  claim result == @holds(size)

  (@bits & bit(size)) != 0
}

pub fn Sizes.is_empty(self) -> Bool { @bits == 0 }
pub fn Sizes.among(self, other: Sizes) -> Sizes { Sizes { bits: @bits & other.bits } }
pub fn Sizes.except(self, other: Sizes) -> Sizes { Sizes { bits: @bits & ~other.bits } }

// Goes from the smallest to the largest.
pub Sizes is Iterator {
  fn next(edit self) -> Bundle? {
    claim (result is none) == every size: Bundle { not (old self).holds(size) }
    claim if result is some(size) { (old self).holds(size) }
    claim every size: Bundle { @holds(size) == ((old self).holds(size) and size != result) }

    if @bits == 0 { return none }
    size = masks.first_set_bit(@bits)
    @bits = masks.clear_first_set_bit(@bits)
    size
  }
}

// A board without its history. The sizes in reach are the legal moves.
pub type Position { pub readonly made: Sizes, pub readonly in_reach: Sizes }
  claim every size: Bundle {
    @in_reach.holds(size) == (is_sum_of_two(@made, size) and not @made.holds(size))
  }

spec fn is_sum_of_two(sizes: Sizes, sum: Int) -> Bool {
  any part: Bundle { sizes.holds(part) and sizes.holds(sum - part) }
}

pub fn Position.of(sizes: [Bundle]) -> Position {
  claim every size: Bundle { result.made.holds(size) == sizes.has(size) }

  var position = Position { made: Sizes {}, in_reach: Sizes {} }
  for at, size in sizes {
    invariant every other: Bundle { position.made.holds(other) == sizes[..at].has(other) }

    position = position.after(size)
  }

  position
}

pub fn Position.after(self, size: Bundle) -> Position {
  claim every other: Bundle {
    result.made.holds(other) == (@made.holds(other) or other == size)
  }

  made = @made.bits | bit(size)

  // Shifting adds `size` to every size on the board. Sums that fall off the end are too large.
  sums = @in_reach.bits | (made <<% size)
  Position { made: Sizes { bits: made }, in_reach: Sizes { bits: sums & every_bundle & ~made } }
}

// The searches' idea of a legal move is the board's.
pub proof fn moves_in_reach_are_the_legal_ones(board: Board, size: Bundle) {
  claim Position.of(board.sizes).in_reach.holds(size) == board.can_make(size)
}

// Returns the fewest sizes that lead to `target`, in an order that they can be made. The list is
// empty if it's made already.
pub fn Position.shortest_chain(self, target: Bundle) -> List<Bundle> {
  if @made.includes(target) { return [] }
  for steps in 1..target {
    if @chain_within(steps, target, above: 0) is some(chain) { return chain }
  }

  panic("adding one strand at a time reaches any size")
}

pub fn Position.steps_to(self, target: Bundle) -> Int { @shortest_chain(target).size }

// Any chain still works when it's sorted, so this only tries rising ones.
fn Position.chain_within(self, steps: Int, target: Bundle, above: Int) -> List<Bundle>? {
  if @in_reach.includes(target) { return [target] }
  if steps == 1 { return none }

  for size in copy @in_reach {
    if size <= above or size > target { continue }
    if @after(size).chain_within(steps - 1, target, above: size) is some(rest) {
      return [size] + rest
    }
  }

  none
}
