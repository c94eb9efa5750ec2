// The rules, said plainly for claims. They stay apart from the code that they check, so that one
// slip can't change both. The game calls none of this.
part of game

spec fn is_ordered(deal: Deal, size: Int) -> Bool {
  size == deal.yours or size == deal.computers or any order in deal.counter { order == size }
}

spec fn earned(deal: Deal, sizes: [Bundle], player: Player) -> Int {
  claim result <= largest * sizes.size

  if sizes.size <= 1 { return 0 }
  last = sizes[sizes.size - 1]
  is_theirs = (sizes.size % 2 == 0) == (player == :you)
  earned(deal, sizes[..sizes.size - 1], player)
    + if is_theirs and is_ordered(deal, last) { last } else { 0 }
}

// What `player` earned from the first `count` sizes, or from them all if there are fewer.
pub spec fn Game.earned_within(self, count: Int, player: Player) -> Int {
  earned(@deal, @board.sizes[..count.clamp(0, @board.sizes.size)], player)
}

// You make `size`. Then the computer makes just one, unless you served the last order.
pub spec fn is_one_round(before: Game, size: Int, after: Game) -> Bool {
  at = before.board.sizes.size
  is_last = every order in before.deal.counter { order == size or before.board.has(order) }
  after.deal == before.deal
    and after.board.sizes.size == at + (if is_last { 1 } else { 2 })
    and before.board.sizes.is_prefix_of(after.board.sizes)
    and after.board.sizes[at] == size
    and maker_at(at) == :you
}

// Whether `earlier` is `game` as it was at the start of `round`.
pub spec fn is_start_of(round: Int, game: Game, earlier: Game) -> Bool {
  earlier.deal == game.deal
    and earlier.board.sizes.size == 2 * round - 1
    and earlier.board.sizes.is_prefix_of(game.board.sizes)
}

// This is true of every deal that's drawn. Tests also make up deals with smaller orders.
pub spec fn Game.has_no_small_order(self) -> Bool {
  every order in @deal.counter { order >= smallest_order }
}
