import ./game { Deal }
import ./helpers { game_after }

fn worst_in(counter: [Bundle], sizes: [Bundle]) -> Slip? {
  worst(game_after(Deal { counter, yours: 33, computers: 40 }, sizes).your_view())
}

test "there's no slip without rounds, or if no move was worth more" {
  expect worst_in([12], []) is none
  expect worst_in([12], [2, 3, 4, 8, 12]) is none
}

test "handing over an order is a slip, and the smallest best move is named" {
  // Neither 4 nor 5 would let the computer make 12.
  expect worst_in([12], [2, 3, 6, 12]) == Slip { round: 2, made: 6, best: 4, margin: 12 }
}

test "a move's worth follows the whole run of orders" {
  // 12 would give away 24, but that would give back 48. So 12 is worth 12, and 5 loses as much.
  expect worst_in([12, 24, 48], [2, 4, 3, 8, 5]) == Slip { round: 3, made: 5, best: 12, margin: 24 }
}

test "the rival isn't made to serve an order that would cost it more" {
  // After 6, the computer would lose 12 by serving 12, so 6 is worth 0 and not 12.
  expect worst_in([12, 24], [2, 3, 4]) is none
}

test "of two equal slips, the earlier is named" {
  // Rounds 3 and 4 each pass up 12, and leave it to the computer.
  expect worst_in([12], [2, 3, 6, 4, 5, 7, 8]) == Slip { round: 3, made: 5, best: 12, margin: 24 }
}

test "a round in which you made either private order is skipped" {
  expect worst_in([48], [2, 4, 3, 8, 16, 32, 34])?.round == 4
  expect worst_in([48], [2, 4, 3, 8, 16, 32, each(33, 40)]) is none
}
