// The rounds so far. They're read off the board, so they can't disagree with it.
import ./board { Bundle }
import ./game { Game, YourView }

pub data Turn { size: Bundle, coins: Int }

// The computer has no turn if you closed the shop.
pub data PastRound { yours: Turn, computers: Turn? }

pub fn rounds(view: YourView) -> List<PastRound> {
  claim result.size == view.board.sizes.size / 2
  claim every at, round in result { is_round(view, at + 1, round) }

  sizes = view.board.sizes
  var played = List<PastRound>()
  for at in 1..sizes.size by 2 {
    computers = sizes.get(at + 1).map(size => turn(view, size))
    played.push(PastRound { yours: turn(view, sizes[at]), computers })
  }

  played
}

spec fn is_round(view: YourView, number: Int, round: PastRound) -> Bool {
  sizes = view.board.sizes
  1 <= number <= sizes.size / 2
    and round.yours == turn(view, sizes[2 * number - 1])
    and if 2 * number < sizes.size {
      round.computers == turn(view, sizes[2 * number])
    } else {
      round.computers is none
    }
}

fn turn(view: YourView, size: Bundle) -> Turn {
  is_paid = view.counter.has(size) or size == view.own_order or size == view.computers_order
  Turn { size, coins: if is_paid { size } else { 0 } }
}

pub proof fn the_coins_add_up_to_the_score(game: Game) {
  spec view = game.your_view()
  claim rounds(view).sum(round => round.yours.coins) == view.your_coins
  claim rounds(view).sum(round => round.computers?.coins else 0) == view.computers_coins

  coins_add_up_so_far(game, view, rounds(view))
}

proof fn coins_add_up_so_far(game: Game, view: YourView, played: [PastRound]) {
  require view == game.your_view(), played.size <= game.rounds_played()
  require every at, round in played { is_round(view, at + 1, round) }

  spec count = 2 * played.size + 1
  claim played.sum(round => round.yours.coins) == game.earned_within(count, :you)
  claim played.sum(round => round.computers?.coins else 0) == game.earned_within(count, :computer)

  if played.size > 0 { coins_add_up_so_far(game, view, played[..played.size - 1]) }
}
