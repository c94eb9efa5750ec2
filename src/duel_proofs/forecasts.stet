// The proof that what `try` forecasts comes true. The game calls none of this.
part of duel

// You try a legal move, and then make it. The two lines needn't spell it the same way.
pub fn try_forecasts_truly(
  edit duel: Duel,
  size: Bundle,
  try_line: [u8],
  move_line: [u8],
) -> ProofOnly<Bool> {
  proved require not duel.has_quit
  proved require commands.parse(try_line) is some(:forecast(tried))
    and makes(tried, size, duel.game)
  proved require commands.parse(move_line) is some(:make(made)) and makes(made, size, duel.game)
  claim result

  view = duel.game.your_view()
  reply = duel.answer(try_line)
  _ = duel.answer(move_line)
  proof forecasts.a_forecast_comes_true(old duel.game, size, duel.game)
  proof_only(
    reply == screen.forecast(view, size) and forecasts.has_come_true(old duel.game, size, duel.game)
  )
}

spec fn makes(move: Move, size: Bundle, game: Game) -> Bool {
  is_legal(move, game) and size_of(move) == size
}
