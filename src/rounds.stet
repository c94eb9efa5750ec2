// Where each round lies on the board. After the 1 that nobody made, a round is your move and the
// computer's reply, if any. Rounds count from 1.
//
// Both code and spec functions rely on these, so each has a claim that pins its answer down.
part of board

pub fn Board.rounds_played(self) -> Int {
  claim 2 * result <= @sizes.size <= 2 * result + 1

  @sizes.size / 2
}

// The sizes that were on the board at the start of `round`.
pub fn Board.before_round(self, round: Int) -> [Bundle] {
  proved require 1 <= round <= @rounds_played()
  claim result == @sizes[..2 * round - 1]

  @sizes[..start_of(round)]
}

pub fn Board.your_move_in(self, round: Int) -> Bundle {
  proved require 1 <= round <= @rounds_played()
  claim result == @sizes[2 * round - 1]

  @sizes[start_of(round)]
}

// Returns none if the computer hasn't replied, as when you closed the shop.
pub fn Board.computers_move_in(self, round: Int) -> Bundle? {
  proved require 1 <= round <= @rounds_played()
  claim result == if 2 * round < @sizes.size { @sizes[2 * round] } else { none }

  @sizes.get(start_of(round) + 1)
}

fn start_of(round: Int) -> Int { 2 * round - 1 }
