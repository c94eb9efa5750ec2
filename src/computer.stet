// Chooses what the computer does and says. It's given only a ComputerView, so it can't look at your
// order.
import random
import ./board { Bundle, Recipe }
import ./chains { Position, Sizes }
import ./counter_search { lead_at_counter, pay_for }
import ./game { ComputerView }
import ./guessing { Guess, guess_order }

// The computer tries every move for `turns_ahead` turns after its own, and then every run of orders
// that could follow. On a careless turn, it doesn't look at what you could do at the counter.
pub table Level | turns_ahead: Int | careless_chance: F64 {
  apprentice    | 0                | 0.8
  cook          | 0                | 0.25
  master        | 3                | 0.0
}

// All that the computer remembers from one turn to the next.
pub type Computer { level: Level, rng: random.Rng, pub readonly last_hunch: Bundle? = none }

pub fn Computer.new(level: Level, take rng: random.Rng) -> Computer { Computer { level, rng } }

pub fn Computer.choose_recipe(edit self, view: ComputerView) -> Recipe {
  proved require any size: Bundle { view.board.can_make(size) }
  claim view.board.accepts(result)

  // The size alone decides how it's made, so the recipe tells you nothing more.
  claim view.board.recipe_for(result.first + result.second) == result
  claim @last_hunch == old @last_hunch
  claim minds_the_last_order(view, result.first + result.second)

  size = choose_size(view, @level, edit @rng)
  view.board.recipe_for(size) else panic("the computer chose a size that's out of reach")
}

// The computer thinks aloud, so that you can tell when a bluff is working. It doesn't say the same
// thing twice in a row.
pub fn Computer.new_hunch(edit self, view: ComputerView) -> Bundle? {
  order = try guessing.hunch(view)
  if order == @last_hunch { return none }
  @last_hunch = order
  order
}

fn choose_size(view: ComputerView, level: Level, edit rng: random.Rng) -> Bundle {
  proved require any size: Bundle { view.board.can_make(size) }
  claim view.board.can_make(result)
  claim minds_the_last_order(view, result)
  claim terminates

  prove every size: Bundle {
    Position.of(view.board.sizes).in_reach.holds(size) == view.board.can_make(size)
  } by {
    chains.moves_in_reach_are_the_legal_ones(view.board, size)
  }

  match last_in_reach(view) {
    none => choose_ordinary_move(view, level, edit rng)
    some(last) => choose_at_last_order(view, last, level, edit rng)
  }
}

// An ordinary move scores what it gains at the counter, what it earns from a private order now, and
// what the private orders are worth after it.
fn choose_ordinary_move(view: ComputerView, level: Level, edit rng: random.Rng) -> Bundle {
  proved require any size: Bundle { Position.of(view.board.sizes).in_reach.holds(size) }
  claim Position.of(view.board.sizes).in_reach.holds(result)

  position = Position.of(view.board.sizes)
  counter = Sizes.of(view.counter)
  guesses = guess_order(view)
  luck = draw_luck(position, level, edit rng)
  best = luck.options.max_by(option => {
    at_counter = if luck.is_careless {
      pay_for(option.size, counter)
    } else {
      lead_at_counter(position, option.size, counter, level.turns_ahead)
    }

    F64(at_counter)
      + private_pay(option.size, view.own_order, guesses)
      + private_outlook(position.after(option.size), view.own_order, guesses)
      + option.tie_breaker
  }) else panic("there's a move while an order waits")

  best.size
}

// The whole rule for when `last` is the only order left, and either player could close the shop.
fn choose_at_last_order(
  view: ComputerView,
  last: Bundle,
  level: Level,
  edit rng: random.Rng,
) -> Bundle {
  proved require Position.of(view.board.sizes).in_reach.holds(last)
  claim Position.of(view.board.sizes).in_reach.holds(result)
  claim result == last
    or (view.known_coins(:computer) + last <= view.known_coins(:you)
      and expects_over(view, result, 2 * last))

  if view.known_coins(:computer) + last > view.known_coins(:you) { return last }

  // Passing up the last order loses its coins and hands them to you, so it costs twice its size.
  position = Position.of(view.board.sizes)
  guesses = guess_order(view)
  options = draw_luck(position, level, edit rng).options.filter(option => {
    option.size == last or private_pay(option.size, view.own_order, guesses) > F64(2 * last)
  })

  // No level is careless now, and it only counts on a private order that it makes at once.
  counter = Sizes.of(view.counter)
  best = options.max_by(option => {
    F64(lead_at_counter(position, option.size, counter, level.turns_ahead))
      + private_pay(option.size, view.own_order, guesses)
      + option.tie_breaker
  }) else panic("serving the last order is an option")

  best.size
}

fn last_in_reach(view: ComputerView) -> Bundle? {
  claim every last: Bundle { (result == last) == view.is_last_in_reach(last) }

  last = try view.counter.first_where(order => not view.board.has(order))
  is_only = view.counter.all(order => order == last or view.board.has(order))
  if is_only and view.board.recipe_for(last) is not none { last } else { none }
}

// The computer passes up the last order only if it doesn't know that serving it would win, and
// expects `size` to pay over twice as much.
pub spec fn minds_the_last_order(view: ComputerView, size: Bundle) -> Bool {
  every last: Bundle {
    if view.is_last_in_reach(last) and size != last {
      view.known_coins(:computer) + last <= view.known_coins(:you)
        and expects_over(view, size, 2 * last)
    }
  }
}

// Its own order is sure to pay. One of yours counts by the chance that it's guessed right.
pub spec fn expects_over(view: ComputerView, size: Bundle, coins: Int) -> Bool {
  if size == view.own_order { return size > coins }
  private_pay(size, view.own_order, guess_order(view)) > F64(coins)
}

// A legal move, and up to half a coin that's added to its score.
data Option { size: Bundle, tie_breaker: F64 }

// The random numbers of one turn.
data Luck { is_careless: Bool, options: List<Option> }

// A turn draws them all, even those that it won't use, or a seed's game would change.
fn draw_luck(position: Position, level: Level, edit rng: random.Rng) -> Luck {
  claim every option in result.options { position.in_reach.holds(option.size) }
  claim every size: Bundle {
    if position.in_reach.holds(size) {
      any option in result.options { option.size == size }
    }
  }

  is_careless = rng.chance(level.careless_chance)
  var options = List<Option>()
  for size in copy position.in_reach {
    invariant every left: Bundle {
      if _rest.holds(left) { position.in_reach.holds(left) }
    }

    invariant every done: Bundle {
      if position.in_reach.holds(done) and not _rest.holds(done) {
        any option in options { option.size == done }
      }
    }

    decreases _rest.word()

    options.push(Option { size, tie_breaker: rng.float() / 2.0 })
  }

  Luck { is_careless, options }
}

// What making `size` earns from the computer's private order, or from the ones you might have.
fn private_pay(size: Bundle, own_order: Bundle, guesses: [Guess]) -> F64 {
  if size == own_order { return F64(size) }
  F64(size) * guesses.sum(guess => if size == guess.order { guess.chance } else { 0.0 })
}

// What the private orders that are still to be made are worth to the computer.
fn private_outlook(position: Position, own_order: Bundle, guesses: [Guess]) -> F64 {
  proved require position.made.holds(1)

  prospect(position, own_order) - guesses.sum(guess => guess.chance * threat(position, guess.order))
}

// What its own order is worth before it's made: half as much for each step away.
fn prospect(position: Position, order: Bundle) -> F64 {
  proved require position.made.holds(1)

  if position.made.includes(order) { return 0.0 }
  F64(order) * 0.5.powi(position.steps_to(order))
}

// What your order is worth to you before it's made. You'll fill it if it's within reach. If it
// isn't, you have to bring it there first, and the computer gets one turn to take it.
fn threat(position: Position, order: Bundle) -> F64 {
  if position.made.includes(order) { return 0.0 }
  F64(order) * if position.in_reach.includes(order) { 1.0 } else { 0.7 }
}
