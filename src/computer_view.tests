import ./helpers { game_after }

test "the computer learns your order when you fill it, but not by making it" {
  expect game_after(deal, [2, 4, 8, 16, 32, 40]).computer_view().your_filled_order is none
  expect game_after(deal, [2, 4, 8, 16, 32, 40, 33]).computer_view().your_filled_order == 33
  expect game_after(deal, [2, 4, 8, 16, 32, 33]).computer_view().your_filled_order is none
}
