import ./helpers { game_after }

test "you learn the computer's order when anyone makes it, or when the shop closes" {
  expect game_after(deal, [2, 4, 8, 16, 32]).your_view().computers_order is none
  expect game_after(deal, [2, 4, 8, 16, 32, 40]).your_view().computers_order == 40
  expect game_after(deal, [2, 4, 8, 16, 32, 33, 40]).your_view().computers_order == 40
  expect game_after(deal, [2, 3, 6, 12, 18]).your_view().computers_order == 40
}
