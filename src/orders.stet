// Whether a size pays. The rule is the same for everyone, but they go by different private orders:
//
//                               yours               the computer's
//   the score                   always              always
//   the computer's own count    once you fill it    always
//   `history`                   always              once it's shown to you
//   `try`                       always              never
part of game

// A private order is none if it's left out.
pub data Orders { counter: [Bundle], yours: Bundle?, computers: Bundle? }

pub fn Orders.has(self, size: Bundle) -> Bool {
  @counter.has(size) or size == @yours or size == @computers
}

// An order pays a coin a strand.
pub fn Orders.pay_for(self, size: Bundle) -> Int {
  if @has(size) { size } else { 0 }
}

pub fn Deal.orders(self) -> Orders {
  Orders { counter: @counter, yours: @yours, computers: @computers }
}

// The computer isn't told of your order even if it makes it.
fn ComputerView.known_orders(self) -> Orders {
  Orders { counter: @counter, yours: @your_filled_order, computers: @own_order }
}

// You're shown the computer's order once it's made, so these cover every size on the board.
pub fn YourView.known_orders(self) -> Orders {
  Orders { counter: @counter, yours: @own_order, computers: @computers_order }
}

// The computer's order pays too, but forecasting its coins would give it away.
pub fn YourView.orders_to_forecast(self) -> Orders {
  Orders { counter: @counter, yours: @own_order, computers: none }
}
