// Saving a game, and counting a player's.
part of state

// Saves a pair's game, or removes it if it's none. The notes on a dispute go when it ends, but a
// denial is kept.
pub fn State.set_game(edit self, pair: Pair, game: Game?) {
  @keep_open_denial(pair)
  if game is some(saved) { @games.put(pair, saved) } else { @games.remove(pair) }
  if game?.stage is not some(:disputed(_, _)) {
    @notes.remove((pair.odd, pair.even))
    @notes.remove((pair.even, pair.odd))
  }
}

// This counts challenges and unconfirmed games too.
pub fn State.game_count(self, id: Str) -> Size {
  @games.count_by(it => it.odd, id) + @games.count_by(it => it.even, id)
}
