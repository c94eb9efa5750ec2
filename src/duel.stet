// One game against the computer, as a conversation: a line goes in, and a reply comes out.
part endings, promises, secrets, take_backs

import random
import ./board { Board, Bundle, Recipe, Refusal, largest }
import ./chains { Position, Sizes }
import ./commands { Move, Rewind }
import ./computer { Computer, Level }
import ./forecasts
import ./game { Deal, Game, is_one_round }
import ./guessing
import ./screen
import ./slips { Slip }
import ./worths { worth_of }

pub type Duel {
  game: Game,
  computer: Computer,
  past_computers: List<Computer> = [],  // as it was at the start of each round
  taken_back: Int = 0,                  // the rounds taken back since the program started
  pub readonly has_quit: Bool = false,
}
  claim @past_computers.size == @game.rounds_played()
  // Whenever you're asked for a move, it's your turn.
  claim @game.is_over() or @game.to_move() == :you
  // No order is too small for a plan to go around.
  claim @game.has_no_small_order()

pub fn Duel.new(seed: Int, level: Level) -> Duel {
  claim result.game.board.sizes == [1] and not result.game.is_over() and not result.has_quit

  // The computer starts out with nothing from the deal.
  claim identical(result.computer, Computer.new(level, random.stream(seed, 1)))
  claim never panics
  claim terminates

  // The computer has its own stream, so that its random numbers don't depend on the deal's.
  var dealer = random.stream(seed, 0)
  Duel {
    game: Game.new(Deal.draw(edit dealer)),
    computer: Computer.new(level, random.stream(seed, 1)),
  }
}

pub fn Duel.prompt(self) -> Text {
  claim never panics

  screen.prompt(@game.your_view())
}

pub fn Duel.status(self) -> Text {
  claim never panics except ["deep recursion"]
  claim terminates

  screen.status(@game.your_view())
}

// While the shop is open, there's a plan for every size, and it can be played to its end.
pub proof fn there_is_always_a_plan(duel: Duel, size: Bundle) {
  require not duel.game.is_over()

  spec view = duel.game.your_view()
  claim screen.way_to(view, size) is some(chain)
    and Position.of(duel.game.board.sizes).can_play(chain, size, Sizes.of(view.counter))
}

// After `retry` of the round that the look back names, its move is legal, and none is worth more.
pub proof fn the_look_back_offers_a_best_move(closed: Duel, slip: Slip, retried: Duel) {
  require slips.worst(closed.game.your_view()) == slip
  require has_taken_back(closed, :round(slip.round), retried)

  spec position = Position.of(retried.game.board.sizes)
  spec counter = Sizes.of(retried.game.your_view().counter)
  claim is_legal(:size(slip.best), retried.game)
  claim every size: Bundle {
    if is_legal(:size(size), retried.game) {
      worth_of(position, size, counter) <= worth_of(position, slip.best, counter)
    }
  }

  spec view = closed.game.your_view()
  prove retried.game.board.sizes == view.board.sizes[..2 * slip.round - 1]
  prove every size: Bundle {
    position.in_reach.holds(size) == retried.game.board.can_make(size)
  } by {
    chains.moves_in_reach_are_the_legal_ones(retried.game.board, size)
  }

  prove every size: Bundle {
    slips.gain(view, slip.round, size) <= slips.gain(view, slip.round, slip.best)
  }
}

// The look back warns you just when `try` of its move, after `retry`, would list your private
// order.
pub proof fn the_look_back_warns_as_try_would(closed: Duel, slip: Slip, retried: Duel) {
  require slips.worst(closed.game.your_view()) == slip
  require has_taken_back(closed, :round(slip.round), retried)

  spec view = retried.game.your_view()
  claim screen.needs_warning(closed.game.your_view(), slip)
    == (forecasts.of(view, slip.best).verdict is none
      and forecasts.exposed_orders(view, view.board.sizes, slip.best).has(view.own_order))
}

spec fn size_of(move: Move) -> Int {
  match move {
    :sum_of(recipe) => recipe.first + recipe.second
    :size(size) => size
  }
}

spec fn is_legal(move: Move, game: Game) -> Bool {
  if game.is_over() { return false }
  match move {
    :sum_of(recipe) => game.board.accepts(recipe)
    :size(size) => 1 <= size <= largest and game.board.can_make(size)
  }
}

// A round keeps the computer as it was, for a take-back.
spec fn has_remembered(before: Duel, after: Duel) -> Bool {
  identical(after.past_computers, before.past_computers + [before.computer])
    and after.taken_back == before.taken_back
    and after.has_quit == before.has_quit
}

spec fn round_named(rewind: Rewind, game: Game) -> Int? {
  match rewind {
    :last_round => game.rounds_played()
    :round(round) => round
    :huge_round(_) => none
  }
}

// A round that's in the history is taken back with all after it, and any other changes nothing.
spec fn has_taken_back(before: Duel, rewind: Rewind, after: Duel) -> Bool {
  if round_named(rewind, before.game) is some(round) and 1 <= round <= before.game.rounds_played() {
    game.is_start_of(round, before.game, after.game)
      and not after.game.is_over()
      and identical(after.computer, before.past_computers[round - 1])
      and identical(after.past_computers, before.past_computers[..round - 1])
      and after.taken_back == before.taken_back + before.game.rounds_played() - round + 1
      and after.has_quit == before.has_quit
  } else {
    identical(after, before)
  }
}

pub fn Duel.answer(edit self, line: [u8]) -> Text {
  proved require not @has_quit

  // Only a legal move, a take-back or `quit` changes anything, even the computer's luck.
  claim match commands.parse(line) {
    some(:make(move)) => if is_legal(move, old @game) {
      is_one_round(old @game, size_of(move), @game) and has_remembered(old self, self)
    } else {
      identical(self, old self)
    }
    some(:take_back(rewind)) => has_taken_back(old self, rewind, self)
    some(:quit) => identical(self, Duel { ..old self, has_quit: true })
    else => identical(self, old self)
  }

  // The proofs in secrets.stet rest on this.
  claim if commands.parse(line) is some(:make(move)) and is_legal(move, old @game) {
    has_replied(old self, move, self, result)
  }

  // The proof in promises.stet rests on this.
  claim if commands.parse(line) is some(:preview(move)) and is_legal(move, old @game) {
    result == screen.preview(@game.your_view(), size_of(move))
  }

  // The searches recurse once for each size that they make, so they're never deep.
  claim never panics except ["deep recursion", count_is_full]
  claim terminates

  parsed = commands.parse(line)
  if @game.is_over() and parsed is not some(:take_back(_) | :history | :help | :quit) {
    return screen.shop_is_closed
  }

  command = parsed else return screen.not_understood
  match command {
    :make(move) => @play_round(move) catch reason { screen.refusal(reason) }
    :preview(move) => @preview(move) catch reason { screen.refusal(reason) }
    :plan(target) => @plan(target) catch reason { screen.refusal(reason) }
    :show_board => @status()
    :history => screen.rounds_so_far(@game.your_view())
    :take_back(rewind) => @take_back(rewind)
    :help => screen.help
    :quit => {
      @has_quit = true
      screen.farewell
    }
  }
}

// Tries the move on a copy of the board, and not of the game, which would show whether it's the
// computer's private order.
fn Duel.preview(self, move: Move) -> Text {
  var board = copy @game.board
  size = board.make(recipe_of(move, board))
  screen.preview(@game.your_view(), size)
}

fn Duel.plan(self, target: Int?) -> Text {
  size = if target is some(number) { bundle_of(number) } else { none }
  screen.plan(@game.your_view(), size)
}

// Takes your turn and then the computer's, or fails with a Refusal.
fn Duel.play_round(edit self, move: Move) -> Text {
  proved require not @game.is_over()
  claim succeeds == is_legal(move, old @game)
  claim if succeeds { is_one_round(old @game, size_of(move), @game) }
  claim if succeeds { has_remembered(old self, self) }
  claim if succeeds { has_replied(old self, move, self, result) }
  claim if fails { identical(self, old self) }

  yours = recipe_of(move, @game.board)
  _ = @game.play(yours)
  @past_computers.push(@computer)

  var computers: Recipe? = none
  if not @game.is_over() {
    proof game.there_is_always_a_move(@game)
    recipe = @computer.choose_recipe(@game.computer_view())
    _ = @game.play(recipe) catch _ { panic("the computer's move was refused") }
    computers = recipe
  }

  hunch = if @game.is_over() { none } else { @computer.new_hunch(@game.computer_view()) }
  screen.round(@game.your_view(), screen.Round { yours, computers, hunch }, @taken_back)
}

fn Duel.take_back(edit self, rewind: Rewind) -> Text {
  claim has_taken_back(old self, rewind, self)

  played = @game.rounds_played()
  round = match rewind {
    :last_round => if played > 0 { played } else { return screen.nothing_to_take_back }
    :round(round) => if 1 <= round <= played { round } else { return screen.not_played("{round}") }
    :huge_round(digits) => return screen.not_played(digits)
  }

  @taken_back = @taken_back.checked_add(played - round + 1) else count_is_full()
  @game.go_back_to(round)
  @computer = @past_computers[round - 1]
  @past_computers.truncate(round - 1)
  screen.back_to(@game.your_view(), round)
}

fn count_is_full() -> never { panic("nobody lives to take back 2^63 rounds") }

fn recipe_of(move: Move, board: Board) -> Recipe {
  match move {
    :sum_of(recipe) => recipe
    :size(number) => {
      size = bundle_of(number)
      if board.has(size) { fail Refusal.already_made(size) }
      board.recipe_for(size) else fail Refusal.out_of_reach(size)
    }
  }
}

// Fails with a Refusal for a number that no bundle can have.
fn bundle_of(number: Int) -> Bundle {
  if number > largest { fail Refusal.too_large(number) }
  Bundle.of(number) else fail Refusal.out_of_reach(number)
}
