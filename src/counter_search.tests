import ./helpers { board_from }

// Minimax, with nothing pruned.
fn plain_lead(position: Position, counter: [Bundle], turns_ahead: Int) -> Int {
  if counter.all(order => position.made.includes(order)) { return 0 }

  var leads: List<Int> = if turns_ahead <= 0 { [0] } else { [] }
  for size in copy position.in_reach {
    if turns_ahead <= 0 and not counter.has(size) { continue }
    pay = if counter.has(size) { size } else { 0 }
    leads.push(pay - plain_lead(position.after(size), counter, turns_ahead - 1))
  }

  leads.max() else panic("there's always a move")
}

test "pruning doesn't change the search's answer" (counter: [Bundle; 4], picks: [u8; 6]) {
  position = Position.of(board_from(picks).sizes)
  expect best_lead(position, Sizes.of(counter), 2, -unbeatable, unbeatable)
    == plain_lead(position, counter, 2)
}
