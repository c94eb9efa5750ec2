// Ways to set up a duel, type into it and look inside it. The tests are in duel_tests/, by topic.
import ./helpers { game_after }

pub fn duel_with(deal: Deal, level: Level) -> Duel {
  Duel { game: Game.new(deal), computer: Computer.new(level, random.new(1)) }
}

// The cook takes over a game in which these sizes have been made.
pub fn duel_after(deal: Deal, sizes: [Bundle]) -> Duel {
  game = game_after(deal, sizes)
  computer = Computer.new(:cook, random.new(1))
  Duel { game, computer, past_computers: List.filled(game.rounds_played(), computer) }
}

// The same duel, with `game` in place of its own.
pub fn with_game(duel: Duel, game: Game) -> Duel { Duel { ..duel, game } }

pub fn game_of(duel: Duel) -> read Game { duel.game }
pub fn last_hunch_of(duel: Duel) -> Bundle? { duel.computer.last_hunch }

// Makes each of these moves, and returns the last reply.
pub fn make_moves(edit duel: Duel, moves: Str) -> Text {
  var reply = ""
  for move in moves.words() { reply = duel.answer(move) }
  reply
}

// Types each line in turn, and checks its reply as far as the board that follows a move.
pub fn expect_replies(edit duel: Duel, exchanges: [(Str, Str)]) {
  for (line, reply) in exchanges { expect duel.answer(line).cut_text("\n\n").0 == reply }
}

// The lines from the verdict on.
pub fn ending(reply: Str) -> List<Text> {
  verdicts = ["You win, ", "The computer wins, ", "It's a draw, "]
  lines = reply.lines().map(line => "{line}")
  at = lines.find_where(line => verdicts.any(verdict => line.starts_with(verdict)))
    else panic("there's no verdict")
  copy lines[at..]
}
