// What `try` promises about a move.
import ./board { Bundle }
import ./chains { Position, Sizes }
import ./game { Verdict, YourView, verdict_for }

// The coins that a move earns, and the score just after it, before the computer replies. There's a
// verdict if the move closes the shop.
pub data Forecast { coins: Int, your_coins: Int, computers_coins: Int, verdict: Verdict? }

pub fn of(view: YourView, size: Bundle) -> Forecast {
  // The computer's private order pays too, but promising its coins would give it away.
  coins = if view.counter.has(size) or size == view.own_order { size } else { 0 }
  (your_coins, computers_coins) = (view.your_coins + coins, view.computers_coins)
  is_last = Position.of(view.board.sizes).after(size).is_closed(Sizes.of(view.counter))
  verdict = if is_last { verdict_for(your_coins, computers_coins) } else { none }
  Forecast { coins, your_coins, computers_coins, verdict }
}
