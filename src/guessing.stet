// Guesses your private order from the sizes that you've made. Each possible order starts out
// equally likely, and gains or loses by how well it explains each of your moves (Bayes' rule).
import ./board { Board, Bundle }
import ./chains { Position, Sizes }
import ./game { ComputerView, maker_at, maker_of, private_orders }

pub data Guess { order: Bundle, chance: F64 }

// How much likelier than an idle move you're taken to be to make each kind of move.
const filling_appeal = 200.0
const nearing_appeal = 5.0
const exposing_appeal = 0.25

const hunch_chance = 0.15

// Lists the orders that you might have, likeliest first, or none once you've filled yours. A size
// that the computer made stays on the list, since it isn't told when it takes your order.
pub fn guess_order(view: ComputerView) -> List<Guess> {
  if view.your_filled_order is not none { return [] }

  orders = possible_orders(view.board, view.counter).filter(order => order != view.own_order)
  weigh(orders, view.board, view.counter)
}

// The guess that's still to be made and is worth saying aloud, if there is one. It doesn't rule out
// the computer's own order, since you could then tell that order from what's left unsaid.
pub fn hunch(view: ComputerView) -> Bundle? {
  if view.your_filled_order is not none { return none }

  guesses = weigh(possible_orders(view.board, view.counter), view.board, view.counter)
  best = try guesses.first_where(guess => not view.board.has(guess.order))
  if best.chance >= hunch_chance { best.order } else { none }
}

pub proof fn a_hunch_ignores_its_own_order(a: ComputerView, b: ComputerView) {
  require a.board == b.board, a.counter == b.counter, a.your_filled_order == b.your_filled_order

  claim hunch(a) == hunch(b)
}

// The orders that an onlooker would think you might have, if you haven't filled yours.
fn possible_orders(board: Board, counter: [Bundle]) -> List<Bundle> {
  private_orders(counter).filter(order => maker_of(board, order) != :you)
}

// Shares the chance out among `orders`, and puts the likeliest first.
fn weigh(orders: [Bundle], board: Board, counter: [Bundle]) -> List<Guess> {
  public_orders = Sizes.of(counter)
  var guesses =
    orders.map(order => Guess { order, chance: chance_of_your_moves(board, public_orders, order) })
  total = guesses.sum(guess => guess.chance)
  for edit guess in guesses { guess.chance /= total }
  guesses.sort_by(guess => -guess.chance)
  guesses
}

fn chance_of_your_moves(board: Board, counter: Sizes, order: Bundle) -> F64 {
  var chance = 1.0
  for at, size in board.sizes {
    // Anyone would serve the counter, so that says nothing about a private order.
    if maker_at(at) != :you or counter.includes(size) { continue }

    position = Position.of(board.sizes[..at])
    choices = position.in_reach.except(counter).list()
    total = choices.sum(choice => appeal(position, choice, counter, order))
    chance *= appeal(position, size, counter, order) / total
  }

  chance
}

// How much a player who holds `order` would want to make `size`.
fn appeal(position: Position, size: Bundle, counter: Sizes, order: Bundle) -> F64 {
  proved require position.made.holds(1)

  next = position.after(size)
  progress = if size == order {
    filling_appeal
  } else if next.steps_to(order) < position.steps_to(order) {
    nearing_appeal
  } else {
    1.0
  }

  if next.in_reach.among(counter).is_empty() { progress } else { progress * exposing_appeal }
}
