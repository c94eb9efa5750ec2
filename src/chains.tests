import ./helpers { board_from, board_of, chain_to, legal_moves }

fn can_make_within(board: Board, steps: Int, target: Bundle) -> Bool {
  board.has(target)
    or (steps > 0 and legal_moves(board).any(size => {
      can_make_within(board_of(board.sizes[1..] + [size]), steps - 1, target)
    }))
}

test "the sizes in reach are the moves that the board accepts" (picks: List<u8>) {
  board = board_from(picks)
  expect Position.of(board.sizes).in_reach.list() == legal_moves(board)
}

// The lengths are sequence A003313 in the On-Line Encyclopedia of Integer Sequences.
test "chains from a single strand have the known shortest lengths" {
  known = [
    0, 1, 2, 2, 3, 3, 4, 3, 4, 4, 5, 4, 5, 5, 5, 4, 5, 5, 6, 5, 6, 6, 6, 5, 6,
    6, 6, 6, 7, 6, 7, 5, 6, 6, 7, 6, 7, 7, 7, 6, 7, 7, 7, 7, 7, 7, 8, 6, 7, 7,
  ]
  for at, steps in known { expect Position.of([1]).steps_to(at + 1) == steps }
}

test "a chain can be played, and no shorter one exists" (picks: [u8; 6], target: Bundle) {
  board = board_from(picks)
  chain = chain_to(board, target)
  expect board_of(board.sizes[1..] + chain).has(target)
  if not chain.is_empty() { expect not can_make_within(board, chain.size - 1, target) }
}

test "a chain may go back for a small size" {
  expect Position.of([1, 2, 4, 8, 16, 32]).shortest_chain(35, Sizes.of([47])) == [3, 35]
}

test "a chain may end with the last order, but takes a longer way than through it" {
  position = Position.of([1, 2, 4])
  expect position.shortest_chain(16, Sizes.of([16])) == [8, 16]
  expect position.shortest_chain(16, Sizes.of([8, 47])) == [8, 16]
  expect position.shortest_chain(16, Sizes.of([8]))?.size == 3
}

test "a chain goes around the last order, even if 2 isn't made yet" {
  expect Position.of([1]).shortest_chain(5, Sizes.of([3])) == [2, 4, 5]
  expect Position.of([1]).shortest_chain(5, Sizes.of([4])) == [2, 3, 5]
}
