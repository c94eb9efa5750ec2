// The rounds so far. They're read off the board, so they can't disagree with it.
import ./board { Bundle }
import ./game { YourView }

pub data Turn { size: Bundle, coins: Int }

// The computer has no turn if you closed the shop.
pub data PastRound { yours: Turn, computers: Turn? }

pub fn rounds(view: YourView) -> List<PastRound> {
  sizes = view.board.sizes
  var played = List<PastRound>()
  for at in 1..sizes.size by 2 {
    computers = sizes.get(at + 1).map(size => turn(view, size))
    played.push(PastRound { yours: turn(view, sizes[at]), computers })
  }

  played
}

fn turn(view: YourView, size: Bundle) -> Turn {
  is_paid = view.counter.has(size) or size == view.own_order or size == view.computers_order
  Turn { size, coins: if is_paid { size } else { 0 } }
}
