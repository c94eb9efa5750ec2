// A forecast is what `try` says of a move: what it would earn, and what could follow.
import ./board { Bundle }
import ./chains { Position, Sizes }
import ./game { Game, Verdict, YourView, is_one_round, verdict_for }

// The coins that a move earns, and the score just after it, before the computer replies. There's a
// verdict if the move closes the shop.
pub data Forecast { coins: Int, your_coins: Int, computers_coins: Int, verdict: Verdict? }

pub fn of(view: YourView, size: Bundle) -> Forecast {
  claim (result.verdict is not none)
    == every order in view.counter { order == size or view.board.has(order) }

  coins = view.orders_to_forecast().pay_for(size)
  (your_coins, computers_coins) = (view.your_coins + coins, view.computers_coins)
  is_last = Position.of(view.board.sizes).after(size).is_closed(Sizes.of(view.counter))
  verdict = if is_last { verdict_for(your_coins, computers_coins) } else { none }
  Forecast { coins, your_coins, computers_coins, verdict }
}

// The orders that you know of, and that the computer could make if you added `size` to `made`.
pub fn exposed_orders(view: YourView, made: [Bundle], size: Bundle) -> List<Bundle> {
  claim every order: Bundle {
    result.has(order)
      == ((view.counter.has(order) or order == view.own_order)
        and Position.of(made).after(size).in_reach.holds(order)
        and any waiting in view.counter { waiting != size and not made.has(waiting) })
  }

  next = Position.of(made).after(size)
  if next.is_closed(Sizes.of(view.counter)) { return [] }
  (view.counter + [view.own_order]).filter(order => next.in_reach.includes(order))
}

// Whether the forecast for `size` was right, given the game before that round and after it.
pub spec fn has_come_true(before: Game, size: Bundle, after: Game) -> Bool {
  forecast = of(before.your_view(), size)
  paid = after.coins(:you) - before.coins(:you)
  is_computers_order = size == before.computer_view().own_order
  have_you_closed = after.is_over() and after.board.sizes.last() == size
  forecast.coins == (if is_computers_order { 0 } else { paid })
    and forecast.your_coins == before.coins(:you) + forecast.coins
    and forecast.computers_coins == before.coins(:computer)
    and if have_you_closed {
      forecast.your_coins == after.coins(:you)
        and forecast.computers_coins == after.coins(:computer)
        and forecast.verdict == verdict_for(after.coins(:you), after.coins(:computer))
    } else {
      forecast.verdict is none
    }
}

pub proof fn a_forecast_comes_true(before: Game, size: Bundle, after: Game) {
  require not before.is_over(), is_one_round(before, size, after)

  claim has_come_true(before, size, after)

  spec view = before.your_view()
  spec at = before.board.sizes.size
  spec is_last = every order in view.counter { order == size or before.board.has(order) }
  prove after.board.sizes[..at] == before.board.sizes

  // Your coins for the round all come from your own move.
  prove after.earned_within(at, :you) == before.coins(:you)
  prove after.earned_within(at + 1, :you) == after.coins(:you)
  if is_last {
    prove after.board.sizes == before.board.sizes + [size]
    prove after.is_over()
    prove after.coins(:computer) == before.coins(:computer)
  } else {
    prove after.board.sizes.last() != size
  }
}
