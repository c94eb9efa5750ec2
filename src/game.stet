// The rules of the duel: whose turn it is, who wins each order, and when the shop closes.
import random
import ./board { Board, Bundle, Recipe, largest }

pub type Player = you | computer

// The counter has one order from each run of five sizes, from 11 up.
const smallest_order = 11
const band_width = 5

pub const smallest_private_order = 31

// The orders of one game. The ones on the counter are public, and the other two are private.
pub data Deal { counter: List<Bundle>, yours: Bundle, computers: Bundle }
  where yours != computers, not counter.has(yours), not counter.has(computers)

pub fn Deal.draw(edit rng: random.Rng) -> Deal {
  var counter = List<Bundle>()
  for low in smallest_order..=largest by band_width { counter.push(low + rng.below(band_width)) }

  // The computer's order is drawn first, so that it doesn't depend on yours.
  computers = rng.choice(private_orders(counter)) else panic("the counter leaves most sizes free")
  others = private_orders(counter).filter(size => size != computers)
  yours = rng.choice(others) else panic("the counter leaves most sizes free")
  Deal { counter, yours, computers }
}

// Lists the sizes that a private order can have. Both players know this much.
pub fn private_orders(counter: [Bundle]) -> List<Bundle> {
  var sizes = List<Bundle>()
  for size in smallest_private_order..=largest {
    if not counter.has(size) { sizes.push(size) }
  }

  sizes
}

// The board begins with 1, which nobody made, and then you and the computer take turns.
pub fn maker_at(position: Int) -> Player? {
  if position == 0 { none } else if position % 2 == 1 { :you } else { :computer }
}

pub fn maker_of(board: Board, size: Bundle) -> Player? { maker_at(try board.sizes.find(size)) }

// Winners and coins are read off the board and never stored, so they can't disagree with it.
pub type Game { deal: Deal, pub readonly board: Board }

pub fn Game.new(take deal: Deal) -> Game {
  claim result.board.sizes == [1]
  claim result.coins(:you) == 0 and result.coins(:computer) == 0

  Game { deal, board: Board.new() }
}

pub fn Game.to_move(self) -> Player {
  if @board.sizes.size % 2 == 1 { :you } else { :computer }
}

pub fn Game.is_over(self) -> Bool {
  claim result == every order in @deal.counter { @board.sizes.has(order) }

  @deal.counter.all(order => @board.has(order))
}

pub fn Deal.has_order(self, size: Bundle) -> Bool {
  @counter.has(size) or size == @yours or size == @computers
}

spec fn is_ordered(deal: Deal, size: Int) -> Bool {
  size == deal.yours or size == deal.computers or any order in deal.counter { order == size }
}

spec fn earned(deal: Deal, sizes: [Bundle], player: Player) -> Int {
  if sizes.size <= 1 { return 0 }
  last = sizes[sizes.size - 1]
  is_theirs = (sizes.size % 2 == 0) == (player == :you)
  earned(deal, sizes[..sizes.size - 1], player)
    + if is_theirs and is_ordered(deal, last) { last } else { 0 }
}

// An order pays a coin a strand.
pub fn Game.coins(self, player: Player) -> Int {
  claim result == earned(@deal, @board.sizes, player)

  var coins = 0
  for at, size in @board.sizes {
    invariant coins == earned(@deal, @board.sizes[..at], player)

    if maker_at(at) == player and @deal.has_order(size) { coins += size }
  }

  coins
}

// Takes the next player's turn, and returns the new size. If it fails, it's still their turn.
pub fn Game.play(edit self, recipe: Recipe) -> Bundle {
  require not @is_over()

  spec sum = recipe.first + recipe.second
  claim @deal == old @deal
  claim succeeds
    == ((old @board).has(recipe.first)
      and (old @board).has(recipe.second)
      and sum <= largest
      and not (old @board).has(sum))
  claim if fails { identical(self, old self) }
  claim if succeeds {
    result == sum and @board.sizes == old @board.sizes + [result]
  }

  claim if succeeds { @to_move() != (old self).to_move() }

  // Only an order's exact number earns anything, and only for the player who makes it.
  claim every player: Player {
    @coins(player)
      == (old self).coins(player)
        + if succeeds and is_ordered(@deal, sum) and player == (old self).to_move() {
          sum
        } else {
          0
        }
  }

  @board.make(recipe)
}

// While an order waits, some size on the board can have a strand added to it.
pub proof fn there_is_always_a_move(game: Game) {
  require not game.is_over()

  claim any size in game.board.sizes { size < largest and not game.board.has(size + 1) }

  if game.deal.counter.first_where(order => not game.board.has(order)) is some(order) {
    there_is_a_gap(game.board, order)
  }
}

proof fn there_is_a_gap(board: Board, missing: Bundle) {
  require not board.has(missing)

  claim any size in board.sizes { size < largest and not board.has(size + 1) }

  if not board.has(missing - 1) { there_is_a_gap(board, missing - 1) }
}
