// What `try` promises about a move.
import ./board { Bundle }
import ./game { YourView }

// The coins that a move earns, and the score just after it, before the computer replies.
pub data Forecast { coins: Int, your_coins: Int, computers_coins: Int }

// The computer's private order pays too, but promising its coins would give it away.
pub fn of(view: YourView, size: Bundle) -> Forecast {
  coins = if view.counter.has(size) or size == view.own_order { size } else { 0 }
  Forecast { coins, your_coins: view.your_coins + coins, computers_coins: view.computers_coins }
}
