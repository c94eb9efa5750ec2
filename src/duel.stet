// One game against the computer, as a conversation: a line goes in, and a reply comes out.
// `Duel.play_round` plays a round, and duel_spec.stet says what the claims here mean by one.
part duel_spec
part duel_proofs/forecasts, duel_proofs/last_order, duel_proofs/look_back, duel_proofs/plans
part duel_proofs/private_orders, duel_proofs/take_backs

import random
import ./board { Board, Bundle, Recipe, Refusal, largest }
import ./chains { Position, Sizes }
import ./commands { Move, Rewind }
import ./computer { Computer, Level }
import ./forecasts
import ./game { Deal, Game, is_one_round }
import ./guessing
import ./plans
import ./screen
import ./slips { Slip }
import ./worths { worth_of }

pub type Duel {
  game: Game,
  computer: Computer,
  past_computers: List<Computer> = [],  // as it was at the start of each round
  taken_back: Int = 0,                  // the rounds taken back since the program started
  pub readonly has_quit: Bool = false,
}
  claim @past_computers.size == @game.rounds_played()
  // Whenever you're asked for a move, it's your turn.
  claim @game.is_over() or @game.to_move() == :you
  // No order is too small for a plan to go around.
  claim @game.has_no_small_order()

pub fn Duel.new(seed: Int, level: Level) -> Duel {
  claim result.game.board.sizes == [1] and not result.game.is_over() and not result.has_quit

  // The computer starts out with nothing from the deal.
  claim identical(result.computer, Computer.new(level, random.stream(seed, 1)))
  claim never panics
  claim terminates

  // The computer has its own stream, so that its random numbers don't depend on the deal's.
  var dealer = random.stream(seed, 0)
  Duel {
    game: Game.new(Deal.draw(edit dealer)),
    computer: Computer.new(level, random.stream(seed, 1)),
  }
}

pub fn Duel.prompt(self) -> Text {
  claim never panics

  screen.prompt(@game.your_view())
}

pub fn Duel.status(self) -> Text {
  claim never panics except ["deep recursion"]
  claim terminates

  screen.status(@game.your_view())
}

pub fn Duel.answer(edit self, line: [u8]) -> Text {
  proved require not @has_quit

  // Only a legal move, a take-back or `quit` changes anything, even the computer's luck.
  claim match commands.parse(line) {
    some(:make(move)) => if is_legal(move, old @game) {
      is_one_round(old @game, size_of(move), @game) and has_remembered(old self, self)
    } else {
      identical(self, old self)
    }
    some(:take_back(rewind)) => has_taken_back(old self, rewind, self)
    some(:quit) => identical(self, Duel { ..old self, has_quit: true })
    else => identical(self, old self)
  }

  // A round goes as `has_replied` tells it. The proofs about the last order, the private orders and
  // take-backs all rest on this.
  claim if commands.parse(line) is some(:make(move)) and is_legal(move, old @game) {
    has_replied(old self, move, self, result)
  }

  // The proof about `try` rests on this.
  claim if commands.parse(line) is some(:forecast(move)) and is_legal(move, old @game) {
    result == screen.forecast(@game.your_view(), size_of(move))
  }

  // The searches recurse once for each size that they make, so they're never deep.
  claim never panics except ["deep recursion", count_is_full]
  claim terminates

  parsed = commands.parse(line)
  if @game.is_over() and parsed is not some(:take_back(_) | :history | :help | :quit) {
    return screen.shop_is_closed
  }

  command = parsed else return screen.not_understood
  match command {
    :make(move) => @play_round(move) catch reason { screen.refusal(reason) }
    :forecast(move) => @forecast(move) catch reason { screen.refusal(reason) }
    :plan(target) => @plan(target) catch reason { screen.refusal(reason) }
    :show_board => @status()
    :history => screen.rounds_so_far(@game.your_view())
    :take_back(rewind) => @take_back(rewind)
    :help => screen.help
    :quit => {
      @has_quit = true
      screen.farewell
    }
  }
}

// A round is your move and then, while the shop is open, the computer's move and its hunch. This
// fails with a Refusal if your move isn't legal.
fn Duel.play_round(edit self, move: Move) -> Text {
  proved require not @game.is_over()
  claim succeeds == is_legal(move, old @game)
  claim if succeeds { is_one_round(old @game, size_of(move), @game) }
  claim if succeeds { has_remembered(old self, self) }
  claim if succeeds { has_replied(old self, move, self, result) }
  claim if fails { identical(self, old self) }

  yours = recipe_of(move, @game.board)
  _ = @game.play(yours)
  @past_computers.push(@computer)

  var computers: Recipe? = none
  if not @game.is_over() {
    proof game.there_is_always_a_move(@game)
    recipe = @computer.choose_recipe(@game.computer_view())
    _ = @game.play(recipe) catch _ { panic("the computer's move was refused") }
    computers = recipe
  }

  hunch = if @game.is_over() { none } else { @computer.new_hunch(@game.computer_view()) }
  screen.announce(@game.your_view(), screen.Announcement { yours, computers, hunch }, @taken_back)
}

fn Duel.take_back(edit self, rewind: Rewind) -> Text {
  claim has_taken_back(old self, rewind, self)

  played = @game.rounds_played()
  round = match rewind {
    :last_round => if played > 0 { played } else { return screen.nothing_to_take_back }
    :round(round) => if 1 <= round <= played { round } else { return screen.not_played("{round}") }
    :huge_round(digits) => return screen.not_played(digits)
  }

  @taken_back = @taken_back.checked_add(played - round + 1) else count_is_full()
  @game.go_back_to(round)
  @computer = @past_computers[round - 1]
  @past_computers.truncate(round - 1)
  screen.back_to(@game.your_view(), round)
}

fn count_is_full() -> never { panic("nobody lives to take back 2^63 rounds") }

// Tries the move on a copy of the board, and not of the game, which would show whether it's the
// computer's private order.
fn Duel.forecast(self, move: Move) -> Text {
  var board = copy @game.board
  size = board.make(recipe_of(move, board))
  screen.forecast(@game.your_view(), size)
}

fn Duel.plan(self, target: Int?) -> Text {
  size = if target is some(number) { bundle_of(number) } else { none }
  screen.plan(@game.your_view(), size)
}

fn recipe_of(move: Move, board: Board) -> Recipe {
  match move {
    :sum_of(recipe) => recipe
    :size(number) => {
      size = bundle_of(number)
      if board.has(size) { fail Refusal.already_made(size) }
      board.recipe_for(size) else fail Refusal.out_of_reach(size)
    }
  }
}

// Fails with a Refusal for a number that no bundle can have.
fn bundle_of(number: Int) -> Bundle {
  if number > largest { fail Refusal.too_large(number) }
  Bundle.of(number) else fail Refusal.out_of_reach(number)
}
