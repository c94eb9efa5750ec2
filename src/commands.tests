test "a sum can be written in several ways" {
  expect parse(each("4+2", " 4 + 2 ", "fold 4 2", "FOLD\t4  2"))
    == :make(:sum_of(Recipe { first: 4, second: 2 }))
  expect parse("pull 4") == :make(:sum_of(Recipe { first: 4, second: 4 }))
  expect parse("6") == :make(:size(6))
}

test "the other commands" {
  expect parse(each("", "  ", "board")) == :show_board
  expect parse("try 4+2") == :forecast(:sum_of(Recipe { first: 4, second: 2 }))
  expect parse("plan") == :plan(none)
  expect parse("plan 23") == :plan(23)
  expect parse("plan 0") == :plan(0) and parse("plan 51") == :plan(51)
  expect parse("history") == :history
  expect parse(each("help", "?")) == :help
  expect parse(each("quit", "Q")) == :quit
}

test "a take-back names the last round, or any whole number" {
  expect parse(each("undo", " UNDO ")) == :take_back(:last_round)
  round = each(-1, 0, 4, 51)
  expect parse("retry {round}") == :take_back(:round(round))
  expect parse("retry 99999999999999999999") == :take_back(:huge_round("99999999999999999999"))
  expect parse(each("retry", "undo 2", "retry 1 2", "re try 4", "retry 2.5", "try undo")) is none
  expect parse("retry 99999999999999999999x") is none
}

test "anything else isn't a command" {
  expect parse(each("4+", "+4", "1+2+3", "fold 4", "pull", "2.5", "six", "9999999999999999999"))
    is none
  expect parse(each("try", "try quit", "plan five", "plan 2 3")) is none
  expect parse([0xff, '1']) is none
}

test "a move is read as the numbers that were typed" {
  for first in -1..=101 {
    expect parse("{first}") == :make(:size(first))
    expect parse("pull {first}") == :make(:sum_of(Recipe { first, second: first }))
    for second in -1..=101 {
      for line in ["{first}+{second}", "{first} + {second}", "fold {first} {second}"] {
        expect parse(line) == :make(:sum_of(Recipe { first, second }))
        expect parse("try {line}") == :forecast(:sum_of(Recipe { first, second }))
      }

      expect parse("{first} {second}") is none and parse("try {first} {second}") is none
    }
  }
}

test "of all the lines of up to four words, only four shapes are moves" {
  words = [
    "3", "+", "pull", "fold", "try", "plan", "board", "undo", "retry", "help", "quit", "noodle",
  ]
  var lines: List<Text> = [""], moves = List<Text>()
  for _ in 0..4 {
    lines = lines.flat_map(line => words.map(word => "{line} {word}"))
    moves.append(lines.filter(line => parse(line) is some(:make(_))))
  }

  expect moves == [" 3", " pull 3", " 3 + 3", " fold 3 3"]
}

// Every way to type a move whose numbers are from `numbers`.
fn moves_with(numbers: [Int]) -> List<Text> {
  numbers.flat_map(first => {
    ["{first}", "pull {first}"] + numbers.flat_map(second => {
      ["{first}+{second}", "{first} + {second}", "fold {first} {second}"]
    })
  })
}

test "a stray space anywhere in a move leaves it the same, or not understood" {
  (prefix, blank) = (each("", "try "), each(" ", "\t"))
  for move in moves_with(List.filled_by(board.largest, at => at + 1) + [-13, 0, 113]) {
    line = "{prefix}{move}"
    meant = parse(line) else panic("{line} is a move")
    for at in 0..=line.size {
      if parse("{line[..at]}{blank}{line[at..]}") is some(command) { expect command == meant }
    }
  }
}
