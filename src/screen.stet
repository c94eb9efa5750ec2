// Everything that the game says. It works from YourView, so it can't give away the computer's
// order.
import unicode
import ./board { Bundle, Recipe, Refusal, largest }
import ./chains { Position }
import ./forecasts
import ./game { Player, Verdict, YourView, verdict_for }
import ./history { Turn }
import ./plans
import ./slips

pub const help = """
  You and the computer take turns to add a bundle of noodles to a shared board.
  Pull a size to double it, or fold two together to add them. No size is made
  twice, and none goes over {largest}.

  Whoever makes an order's exact number earns a coin a strand, so mind what you
  bring within your rival's reach. You each have a private order too, which the
  other can take by guessing it. When the public orders are all served, the
  richer noodle maker wins.

    4+2, fold 4 2   add two sizes
    4+4, pull 4     double a size
    6               make a size from any two that add up to it
    try 6           see which orders a move would leave within reach
    plan, plan 23   find a shortest way to your private order, or to any size
    board           show the board: [4] is made, 6 is in reach, a dot is neither
    history         list the rounds so far
    undo, retry 4   take back the last round, or go back to the start of round 4
    help, quit
  """

pub const not_understood = "Type a sum such as 1+1, a size such as 2, or help."
pub const nothing_to_take_back = "There's nothing to take back."
pub const shop_is_closed = "The shop is closed."
pub const farewell = "You hang up your apron. Come again!"

const sizes_per_row = 10

pub fn prompt(view: YourView) -> Text {
  if view.is_over { "Undo, retry N, history or quit?" } else { "Your move?" }
}

pub fn status(view: YourView) -> Text {
  position = Position.of(view.board.sizes)
  "{grid(position)}\n{waiting_orders(view)}{score(view)}"
}

// Shows a size in brackets if it's made, bare if it's within reach, and otherwise as a dot.
fn grid(position: Position) -> Text {
  var text = ""
  for first in 1..=largest by sizes_per_row {
    var row = ""
    for size in first..first + sizes_per_row { row.add(cell(position, size).pad_start(5)) }
    text.add("{row.trim_end()}\n")
  }

  text
}

fn cell(position: Position, size: Bundle) -> Text {
  if position.made.includes(size) { return "[{size}]" }
  if position.in_reach.includes(size) { "{size} " } else { ". " }
}

fn waiting_orders(view: YourView) -> Text {
  var orders: List<Text> = ["Orders"], steps: List<Text> = ["Steps away"]
  for order in view.counter + [view.own_order] {
    if view.board.has(order) { continue }
    orders.push(label(view, order))
    steps.push(if plans.way_to(view, order) is some(sizes) { "{sizes.size}" } else { "-" })
  }

  alignments = List.filled_by(orders.size, at => if at == 0 { unicode.Align.left } else { :right })
  unicode.format_table([orders, steps], alignments)
}

fn score(view: YourView) -> Text {
  "Coins       you {view.your_coins}, computer {view.computers_coins}"
}

// What there is to tell just after your move: how each size was made, and what the computer said.
pub data Announcement { yours: Recipe, computers: Recipe?, hunch: Bundle? }

// Announces a round, given the view after it and the total of rounds that were taken back. It's
// inline so that the proof that it can't overflow sees that both recipes were played.
pub inline fn announce(view: YourView, news: Announcement, taken_back: Int) -> Text {
  var text = turn(view, :you, news.yours)
  if news.computers is some(recipe) { text.add("\n{turn(view, :computer, recipe)}") }
  if news.hunch is some(order) { text.add("\n{hunch(order)}") }
  if not view.is_over { return "{text}\n\n{status(view)}" }

  count = if taken_back > 0 { "Rounds taken back: {taken_back}.\n" } else { "" }
  "{text}\n\n{closing(view)}\n{count}{look_back(view)}"
}

fn turn(view: YourView, maker: Player, recipe: Recipe) -> Text {
  size = recipe.first + recipe.second
  is_double = recipe.first == recipe.second
  parts = if is_double { "{recipe.first}" } else { "{recipe.first} and {recipe.second}" }
  "{action(maker, is_double)} {parts} into {size}.{reward(view, maker, size)}"
}

table action(maker: Player, is_double: Bool) -> Str {
  :you      | true  => "You pull"
  :you      | false => "You fold"
  :computer | true  => "The computer pulls"
  :computer | false => "The computer folds"
}

fn reward(view: YourView, maker: Player, size: Bundle) -> Text {
  coins = match maker {
    :you => "{size} coins to you."
    :computer => "{size} coins to the computer."
  }

  if view.counter.has(size) { return " Served! {coins}" }
  if size == view.own_order {
    return match maker {
      :you => "\nThat's your private order! {coins}"
      :computer => "\nThat was your private order! {coins} It isn't told."
    }
  }

  if size == view.computers_order { "\nThat's the computer's private order! {coins}" } else { "" }
}

fn hunch(order: Bundle) -> Text { "It eyes your bundles. \"Building toward {order}, are we?\"" }

// Says what making `size` would earn you, if anything, and what could follow.
pub fn forecast(view: YourView, size: Bundle) -> Text {
  foreseen = forecasts.of(view, size)
  outlook = if foreseen.verdict is some(verdict) {
    "After {size}, the shop would close, and {result_for_you(verdict)}."
  } else {
    exposure(view, size)
  }

  if foreseen.coins == 0 { return outlook }

  "{size} would earn you {foreseen.coins} coins: you {foreseen.your_coins},"
    + " computer {foreseen.computers_coins}.\n{outlook}"
}

table result_for_you(verdict: Verdict) -> Str {
  :win  => "you would win"
  :loss => "you would lose"
  :draw => "it would be a draw"
}

// Says which of the orders that you know about the computer could make after you make `size`.
fn exposure(view: YourView, size: Bundle) -> Text {
  exposed = forecasts.exposed_orders(view, view.board.sizes, size)
  if exposed.is_empty() {
    return "After {size}, no order that you know of is within reach."
  }

  "After {size}, the computer could make {exposed.map(order => label(view, order)).join(" or ")}."
}

fn label(view: YourView, order: Bundle) -> Text {
  if order == view.own_order { "private {order}" } else { "{order}" }
}

// With no target, this plans for your private order.
pub fn plan(view: YourView, target: Bundle?) -> Text {
  size = target else view.own_order
  chain = plans.way_to(view, size) else return "The shop would close before {size} could be made."
  if chain.is_empty() { return refusal(:already_made(size)) }
  "{size} takes {chain.size.with_noun("step", "steps")}: {chain.map(step => "{step}").join(", ")}."
}

pub fn rounds_so_far(view: YourView) -> Text {
  var lines = List<Text>()
  for at, played in history.rounds(view) {
    reply = if played.computers is some(computers) { ", computer {entry(computers)}" } else { "" }
    lines.push("Round {at + 1}: you {entry(played.yours)}{reply}")
  }

  if lines.is_empty() { "No rounds yet." } else { lines.join("\n") }
}

fn entry(made: Turn) -> Text {
  if made.coins > 0 { "{made.size} (+{made.coins})" } else { "{made.size}" }
}

pub fn back_to(view: YourView, number: Int) -> Text { "Back to round {number}.\n\n{status(view)}" }

pub fn not_played(number: Str) -> Text { "You haven't played round {number}." }

pub fn refusal(reason: Refusal) -> Text {
  match reason {
    :not_on_board(size) => "{size} isn't on the board."
    :already_made(size) => "{size} has been made already."
    :too_large(size) => "{size} is too thick to lift. The largest bundle is {largest}."
    :out_of_reach(size) => "No two sizes on the board add up to {size}."
  }
}

fn closing(view: YourView) -> Text {
  var lines: List<Text> = ["The last order is served, and the shop closes."]
  if view.computers_order is some(order) and not view.board.has(order) {
    lines.push("The computer never filled its private order, which was {order}.")
  }

  (yours, theirs) = (view.your_coins, view.computers_coins)
  lines.push(match verdict_for(yours, theirs) {
    :win => "You win, by {yours} coins to {theirs}!"
    :loss => "The computer wins, by {theirs} coins to {yours}."
    :draw => "It's a draw, at {yours} coins each."
  })

  lines.join("\n")
}

fn look_back(view: YourView) -> Text {
  slip = slips.worst(view) else return "You made no slip at the counter."
  advice = "Look at round {slip.round}: {slip.best} was worth {slip.margin} more at the counter"
    + " than {slip.made}."
  if not slips.needs_warning(view, slip) { return advice }

  "{advice}\nBut after {slip.best}, the computer could make {label(view, view.own_order)}."
}
