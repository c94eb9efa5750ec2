// The rules of the duel: whose turn it is, who wins each order, and when the shop closes.
part orders

import random
import ./board { Board, Bundle, Recipe, largest }

pub type Player = you | computer

// The counter has one order from each run of five sizes, from 11 up.
const smallest_order = 11
const band_width = 5

pub const smallest_private_order = 31

// The orders of one game. The ones on the counter are public, and the other two are private.
pub data Deal { counter: List<Bundle>, yours: Bundle, computers: Bundle }
  where yours != computers, not counter.has(yours), not counter.has(computers)

pub fn Deal.draw(edit rng: random.Rng) -> Deal {
  claim result.counter.size == 8
  claim every at, order in result.counter { 11 + 5 * at <= order <= 15 + 5 * at }
  claim result.yours >= 31 and result.computers >= 31
  claim never panics

  var counter = List<Bundle>()
  for low in smallest_order..=largest by band_width { counter.push(low + rng.below(band_width)) }

  // Only one order on the counter is from 31 to 35, which leaves at least two sizes free.
  prove counter.size == 8 and every at, order in counter { 11 + 5 * at <= order <= 15 + 5 * at }
  spec (free, other_free) = if counter[4] <= 32 { (34, 35) } else { (31, 32) }
  prove not counter.has(free) and not counter.has(other_free)

  // The computer's order is drawn first, so that it doesn't depend on yours.
  computers = rng.choice(private_orders(counter)) else panic("the counter leaves most sizes free")
  others = private_orders(counter).filter(size => size != computers)
  yours = rng.choice(others) else panic("the counter leaves most sizes free")
  Deal { counter, yours, computers }
}

// Lists the sizes that a private order can have. Both players know this much.
pub fn private_orders(counter: [Bundle]) -> List<Bundle> {
  claim every size: Bundle { result.has(size) == (size >= 31 and not counter.has(size)) }

  var sizes = List<Bundle>()
  for size in smallest_private_order..=largest {
    if not counter.has(size) { sizes.push(size) }
  }

  sizes
}

// The board begins with 1, which nobody made, and then you and the computer take turns.
pub fn maker_at(position: Int) -> Player? {
  if position == 0 { none } else if position % 2 == 1 { :you } else { :computer }
}

pub fn maker_of(board: Board, size: Bundle) -> Player? { maker_at(try board.sizes.find(size)) }

// Winners and coins are read off the board and never stored, so they can't disagree with it.
pub type Game { deal: Deal, pub readonly board: Board }
  // The shop was open when the last size was made, so any take-back reopens it.
  claim @board.sizes.size == 1
    or any order in @deal.counter { not @board.sizes[..@board.sizes.size - 1].has(order) }

pub fn Game.new(take deal: Deal) -> Game {
  claim result.board.sizes == [1]
  claim result.coins(:you) == 0 and result.coins(:computer) == 0

  Game { deal, board: Board.new() }
}

// This is true of every deal that's drawn. Tests also make up deals with smaller orders.
pub spec fn Game.has_no_small_order(self) -> Bool {
  every order in @deal.counter { order >= smallest_order }
}

pub fn Game.to_move(self) -> Player {
  if @board.sizes.size % 2 == 1 { :you } else { :computer }
}

pub fn Game.is_over(self) -> Bool {
  claim result == every order in @deal.counter { @board.sizes.has(order) }

  @deal.counter.all(order => @board.has(order))
}

spec fn is_ordered(deal: Deal, size: Int) -> Bool {
  size == deal.yours or size == deal.computers or any order in deal.counter { order == size }
}

spec fn earned(deal: Deal, sizes: [Bundle], player: Player) -> Int {
  claim result <= largest * sizes.size

  if sizes.size <= 1 { return 0 }
  last = sizes[sizes.size - 1]
  is_theirs = (sizes.size % 2 == 0) == (player == :you)
  earned(deal, sizes[..sizes.size - 1], player)
    + if is_theirs and is_ordered(deal, last) { last } else { 0 }
}

// What `player` earned from the first `count` sizes, or from them all if there are fewer.
pub spec fn Game.earned_within(self, count: Int, player: Player) -> Int {
  earned(@deal, @board.sizes[..count.clamp(0, @board.sizes.size)], player)
}

pub fn Game.coins(self, player: Player) -> Int {
  claim result == earned(@deal, @board.sizes, player)

  var coins = 0
  for at, size in @board.sizes {
    if maker_at(at) == player { coins += @deal.orders().pay_for(size) }
  }

  coins
}

// Takes the next player's turn, and returns the new size. If it fails, it's still their turn.
pub fn Game.play(edit self, recipe: Recipe) -> Bundle {
  proved require not @is_over()

  spec sum = recipe.first + recipe.second
  claim @deal == old @deal
  claim succeeds
    == ((old @board).has(recipe.first)
      and (old @board).has(recipe.second)
      and sum <= largest
      and not (old @board).has(sum))
  claim if fails { identical(self, old self) }
  claim if succeeds {
    result == sum and @board.sizes == old @board.sizes + [result]
  }

  claim if succeeds { @to_move() != (old self).to_move() }

  // Only an order's exact number earns anything, and only for the player who makes it.
  claim every player: Player {
    @coins(player)
      == (old self).coins(player)
        + if succeeds and is_ordered(@deal, sum) and player == (old self).to_move() {
          sum
        } else {
          0
        }
  }

  @board.make(recipe)
}

// How the game ends for you.
pub type Verdict = win | loss | draw

pub fn verdict_for(your_coins: Int, computers_coins: Int) -> Verdict {
  claim (result == :win) == (your_coins > computers_coins)
  claim (result == :draw) == (your_coins == computers_coins)

  if your_coins > computers_coins {
    :win
  } else if your_coins < computers_coins {
    :loss
  } else {
    :draw
  }
}

pub fn Game.rounds_played(self) -> Int { @board.rounds_played() }

// Takes back `round` and all after it.
pub fn Game.go_back_to(edit self, round: Int) {
  proved require 1 <= round <= @rounds_played()
  claim is_start_of(round, old self, self)
  claim not @is_over()

  @board.truncate(@board.before_round(round).size)
}

// Whether `earlier` is `game` as it was at the start of `round`.
pub spec fn is_start_of(round: Int, game: Game, earlier: Game) -> Bool {
  earlier.deal == game.deal
    and earlier.board.sizes.size == 2 * round - 1
    and earlier.board.sizes.is_prefix_of(game.board.sizes)
}

// You make `size`. Then the computer makes just one, unless you served the last order.
pub spec fn is_one_round(before: Game, size: Int, after: Game) -> Bool {
  at = before.board.sizes.size
  is_last = every order in before.deal.counter { order == size or before.board.has(order) }
  after.deal == before.deal
    and after.board.sizes.size == at + (if is_last { 1 } else { 2 })
    and before.board.sizes.is_prefix_of(after.board.sizes)
    and after.board.sizes[at] == size
    and maker_at(at) == :you
}

// All that the computer is told. It has no score, since that would give your order away if the
// computer made it. It adds up the coins for the orders that it knows of.
pub data ComputerView {
  board: Board,
  counter: List<Bundle>,
  own_order: Bundle,
  your_filled_order: Bundle?,
}

pub fn Game.computer_view(self) -> ComputerView {
  claim result.your_filled_order == if have_you_filled_yours(self) { @deal.yours } else { none }

  ComputerView {
    board: @board,
    counter: @deal.counter,
    own_order: @deal.computers,
    your_filled_order: if maker_of(@board, @deal.yours) == :you { @deal.yours } else { none },
  }
}

// Whether `last` is the only order that's left on the counter, and is a legal move.
pub spec fn ComputerView.is_last_in_reach(self, last: Bundle) -> Bool {
  @counter.has(last)
    and @board.can_make(last)
    and every order in @counter { order == last or @board.has(order) }
}

// What `player` has earned, as far as the computer knows. That's all but the untold coins.
pub fn ComputerView.known_coins(self, player: Player) -> Int {
  claim 0 <= result <= largest * @board.sizes.size
  claim every game: Game {
    if self == game.computer_view() {
      result == game.coins(player) - if player == :computer { game.untold_coins() } else { 0 }
    }
  }

  var coins = 0
  for at, size in @board.sizes {
    invariant every game: Game {
      if self == game.computer_view() {
        coins
          == earned(game.deal, @board.sizes[..at], player)
            - if player == :computer and @board.sizes[..at].has(game.deal.yours) {
              game.untold_coins()
            } else {
              0
            }
      }
    }

    if maker_at(at) == player { coins += @known_orders().pay_for(size) }
  }

  coins
}

// What the computer got for your private order, which it isn't told of.
pub spec fn Game.untold_coins(self) -> Int {
  if maker_of(@board, @deal.yours) == :computer { @deal.yours } else { 0 }
}

pub spec fn have_you_filled_yours(game: Game) -> Bool {
  any at, size in game.board.sizes { at % 2 == 1 and size == game.deal.yours }
}

pub spec fn differ_only_in_your_order(a: Game, b: Game) -> Bool {
  a.board == b.board and a.deal.counter == b.deal.counter and a.deal.computers == b.deal.computers
}

// Until you fill your order, the computer sees just the same whatever that order is.
pub proof fn your_order_is_hidden(a: Game, b: Game) {
  require differ_only_in_your_order(a, b)
  require not have_you_filled_yours(a), not have_you_filled_yours(b)

  claim a.computer_view() == b.computer_view()
  claim a.is_over() == b.is_over()
}

// All that the screen is drawn from.
pub data YourView {
  board: Board,
  counter: List<Bundle>,
  own_order: Bundle,
  computers_order: Bundle?,
  your_coins: Int,
  computers_coins: Int,
  is_over: Bool,
}
  // No size pays more than the largest, so adding a move's coins can't overflow.
  where your_coins <= largest * board.sizes.size

pub fn Game.your_view(self) -> YourView {
  claim result.computers_order
    == if is_computers_order_secret(self) { none } else { @deal.computers }
  claim result.your_coins == earned(@deal, @board.sizes, :you)
  claim result.computers_coins == earned(@deal, @board.sizes, :computer)

  is_revealed = @is_over() or @board.has(@deal.computers)
  YourView {
    board: @board,
    counter: @deal.counter,
    own_order: @deal.yours,
    computers_order: if is_revealed { @deal.computers } else { none },
    your_coins: @coins(:you),
    computers_coins: @coins(:computer),
    is_over: @is_over(),
  }
}

pub spec fn differ_only_in_computers_order(a: Game, b: Game) -> Bool {
  a.board == b.board and a.deal.counter == b.deal.counter and a.deal.yours == b.deal.yours
}

pub spec fn is_computers_order_secret(game: Game) -> Bool {
  not game.is_over() and not game.board.has(game.deal.computers)
}

// Until it's made or the game ends, you see just the same whatever the computer's order is.
pub proof fn computers_order_is_hidden(a: Game, b: Game) {
  require differ_only_in_computers_order(a, b)
  require is_computers_order_secret(a), is_computers_order_secret(b)

  claim a.your_view() == b.your_view()

  // An order that nobody has made has no effect on your score.
  same_earnings(a.deal, b.deal, a.board.sizes, :you)

  // Nor does it on the computer's.
  same_earnings(a.deal, b.deal, a.board.sizes, :computer)
}

proof fn same_earnings(a: Deal, b: Deal, sizes: [Bundle], player: Player) {
  require every size in sizes { is_ordered(a, size) == is_ordered(b, size) }

  claim earned(a, sizes, player) == earned(b, sizes, player)

  if sizes.size > 1 { same_earnings(a, b, sizes[..sizes.size - 1], player) }
}

// While an order waits, some size on the board can have a strand added to it.
pub proof fn there_is_always_a_move(game: Game) {
  require not game.is_over()

  claim any size in game.board.sizes { size < largest and not game.board.has(size + 1) }
  claim any size: Bundle { game.board.can_make(size) }

  if game.deal.counter.first_where(order => not game.board.has(order)) is some(order) {
    there_is_a_gap(game.board, order)
  }
}

proof fn there_is_a_gap(board: Board, missing: Bundle) {
  require not board.has(missing)

  claim any size in board.sizes { size < largest and not board.has(size + 1) }
  claim any size: Bundle { board.can_make(size) }

  if board.has(missing - 1) {
    // Adding the single strand makes it.
    prove board.can_make(missing)
  } else {
    there_is_a_gap(board, missing - 1)
  }
}
