// The rounds so far. They're read off the board, so they can't disagree with it.
import ./board { Bundle }
import ./game { Game, YourView }

pub data Turn { size: Bundle, coins: Int }

// A line of the history. The computer has no turn if you closed the shop.
pub data PastRound { yours: Turn, computers: Turn? }

pub fn rounds(view: YourView) -> List<PastRound> {
  claim result.size == view.board.rounds_played()
  claim every at, round in result { is_round(view, at + 1, round) }

  var played = List<PastRound>()
  for number in 1..view.board.rounds_played() + 1 {
    computers = view.board.computers_move_in(number).map(size => turn(view, size))
    played.push(PastRound { yours: turn(view, view.board.your_move_in(number)), computers })
  }

  played
}

spec fn is_round(view: YourView, number: Int, round: PastRound) -> Bool {
  1 <= number <= view.board.rounds_played()
    and round.yours == turn(view, view.board.your_move_in(number))
    and match view.board.computers_move_in(number) {
      some(size) => round.computers == turn(view, size)
      none => round.computers is none
    }
}

fn turn(view: YourView, size: Bundle) -> Turn {
  Turn { size, coins: view.known_orders().pay_for(size) }
}

pub proof fn the_coins_add_up_to_the_score(game: Game) {
  spec view = game.your_view()
  claim rounds(view).sum(round => round.yours.coins) == view.your_coins
  claim rounds(view).sum(round => round.computers?.coins else 0) == view.computers_coins

  coins_add_up_so_far(game, view, rounds(view))
}

proof fn coins_add_up_so_far(game: Game, view: YourView, played: [PastRound]) {
  require view == game.your_view(), played.size <= game.rounds_played()
  require every at, round in played { is_round(view, at + 1, round) }

  spec count = 2 * played.size + 1
  claim played.sum(round => round.yours.coins) == game.earned_within(count, :you)
  claim played.sum(round => round.computers?.coins else 0) == game.earned_within(count, :computer)

  if played.size > 0 { coins_add_up_so_far(game, view, played[..played.size - 1]) }
}
