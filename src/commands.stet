// Reads what the player types.
import ./board { Recipe }

// A move names either the two sizes to add, or just their sum.
pub type Move = sum_of(Recipe) | size(Int)

// The round to go back to. A number that's too long for an Int is kept as it was typed.
pub type Rewind = last_round | round(Int) | huge_round(Text)

pub type Command =
  | make(Move)
  | forecast(Move)
  | plan(Int?)
  | show_board
  | history
  | take_back(Rewind)
  | help
  | quit

// Returns none for a line that isn't a command. Whether a number is allowed is left to the game.
pub fn parse(line: [u8]) -> Command? {
  text = (try line.utf8()).lower_ascii().replace("+", " + ")
  parse_words(text.words().list())
}

fn parse_words(words: [Str]) -> Command? {
  // Nothing that begins with another word is taken for a move, so it can't use up your turn.
  claim if result is some(:make(_)) {
    words[0] == "pull" or words[0] == "fold" or words[0].to_int() is not none
  }

  claim (result is some(:quit)) == (words.size == 1 and (words[0] == "quit" or words[0] == "q"))

  match words {
    [] | ["board"] => :show_board
    ["history"] => :history
    ["undo"] => :take_back(:last_round)
    ["retry", round] => :take_back(try parse_round(round))
    ["help"] | ["?"] => :help
    ["quit"] | ["q"] => :quit
    ["plan"] => :plan(none)
    ["plan", size] => :plan(try size.to_int())
    ["try", ..] => :forecast(try parse_move(words[1..]))
    else => :make(try parse_move(words))
  }
}

fn parse_round(word: Str) -> Rewind? {
  round = word.parse_int() catch e {
    return if e is :malformed { none } else { :huge_round(word) }
  }

  :round(round)
}

fn parse_move(words: [Str]) -> Move? {
  match words {
    [size] => :size(try size.to_int())
    ["pull", size] => sum_of(size, size)
    ["fold", first, second] | [first, "+", second] => sum_of(first, second)
    else => none
  }
}

fn sum_of(first: Str, second: Str) -> Move? {
  :sum_of(Recipe { first: try first.to_int(), second: try second.to_int() })
}

// A stray space either falls between two words, and changes none, or breaks one in two. Then a move
// isn't understood, with `try` or without, so it can't be taken for another.
pub proof fn a_move_with_a_broken_word_is_not_understood(meant: [Str], typed: [Str], at: Int) {
  require 0 <= at < meant.size, typed.size == meant.size + 1
  require every before in 0..at { typed[before] == meant[before] }
  require typed[at] != "",
    typed[at + 1] != "",
    typed[at].bytes + typed[at + 1].bytes == meant[at].bytes
  require every after in at + 1..meant.size { typed[after + 1] == meant[after] }

  claim if parse_words(meant) is some(:make(_) | :forecast(_)) { parse_words(typed) is none }
}
