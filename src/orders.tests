import ./helpers { game_after }

// What the counter's order, yours and the computer's would each pay.
fn pays(orders: Orders) -> List<Int> {
  [orders.pay_for(12), orders.pay_for(33), orders.pay_for(40)]
}

test "the score counts every order, and no other size" {
  expect pays(deal.orders()) == [12, 33, 40]
  expect deal.orders().pay_for(13) == 0
}

test "the computer counts your order only if you filled it" {
  expect pays(game_after(deal, [2, 4, 8, 16, 32, 33]).computer_view().known_orders()) == [12, 0, 40]
  expect pays(game_after(deal, [2, 4, 8, 16, 32, 3, 33]).computer_view().known_orders())
    == [12, 33, 40]
}

test "the history counts the computer's order once it's made, and a forecast never does" {
  expect pays(game_after(deal, []).your_view().known_orders()) == [12, 33, 0]
  view = game_after(deal, [2, 4, 8, 16, 32, 40]).your_view()
  expect pays(view.known_orders()) == [12, 33, 40]
  expect pays(view.orders_to_forecast()) == [12, 33, 0]
}
