// Proofs that neither player's view shows the other's private order. The game calls none of this.
part of game

pub spec fn differ_only_in_your_order(a: Game, b: Game) -> Bool {
  a.board == b.board and a.deal.counter == b.deal.counter and a.deal.computers == b.deal.computers
}

// Until you fill your order, the computer sees just the same whatever that order is.
pub proof fn your_order_is_hidden(a: Game, b: Game) {
  require differ_only_in_your_order(a, b)
  require not have_you_filled_yours(a), not have_you_filled_yours(b)

  claim a.computer_view() == b.computer_view()
  claim a.is_over() == b.is_over()
}

pub spec fn differ_only_in_computers_order(a: Game, b: Game) -> Bool {
  a.board == b.board and a.deal.counter == b.deal.counter and a.deal.yours == b.deal.yours
}

// Until it's made or the game ends, you see just the same whatever the computer's order is.
pub proof fn computers_order_is_hidden(a: Game, b: Game) {
  require differ_only_in_computers_order(a, b)
  require is_computers_order_secret(a), is_computers_order_secret(b)

  claim a.your_view() == b.your_view()

  // An order that nobody has made has no effect on your score.
  same_earnings(a.deal, b.deal, a.board.sizes, :you)

  // Nor does it on the computer's.
  same_earnings(a.deal, b.deal, a.board.sizes, :computer)
}

proof fn same_earnings(a: Deal, b: Deal, sizes: [Bundle], player: Player) {
  require every size in sizes { is_ordered(a, size) == is_ordered(b, size) }

  claim earned(a, sizes, player) == earned(b, sizes, player)

  if sizes.size > 1 { same_earnings(a, b, sizes[..sizes.size - 1], player) }
}
