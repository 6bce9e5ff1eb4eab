// Who may see and do what. Queries and mutations get their rows from these functions, and don't
// test the user themselves.
import calls
import server/backend { Staff, Tx, User }
import server/private_rows
import ../share/game { Game, LawnGame }
import ../share/street { Side, side_of }
import ./pair { Pair }
import ./roles { Role }
import ./state { NoteText, Player, State }

pub fn is_host(user: User) -> Bool { user.role >= Role.host.rank() }

// Anyone can make an account, so one isn't enough to see who is playing.
pub fn may_see_roster(db: State, user: User) -> Bool { db.players.has(user.id) or is_host(user) }

pub fn roster(db: State, user: User) -> List<(Text, Player)> {
  if not may_see_roster(db, user) { return [] }
  db.players.all().to_list()
}

// Returns none if they aren't on the roster, or if the user may not see who is.
pub fn player(db: State, user: User, id: Str) -> Player? {
  if may_see_roster(db, user) { db.players.get(id) } else { none }
}

pub fn existing_player(db: State, id: Str) -> Player {
  db.players.get(id) else fail calls.not_found("That neighbor isn't on the roster.")
}

pub fn own_player(db: State, id: Str) -> Player {
  db.players.get(id) else fail calls.forbidden("Join a side first, with your house number.")
}

pub fn check_looks_after(db: State, user_id: Str, id: Str) {
  if db.guardian_of(id) != user_id { fail calls.forbidden("You don't look after that player.") }
}

// The id of the player that a call is for. That's the user, unless they name one of their wards.
pub fn playing_as(db: State, user_id: Str, ward_id: Text?) -> Text {
  claim succeeds == db.may_play_as(user_id, ward_id)
  claim if succeeds { result == (ward_id else user_id) }

  id = ward_id else return user_id
  check_looks_after(db, user_id, id)
  id
}

pub fn player_to_change(db: State, user: User, id: Str) -> Player {
  if not db.acts_for(user.id, id) and not is_host(user) {
    fail calls.forbidden(
      "Only a host, or whoever looks after them, can change someone else's details."
    )
  }

  existing_player(db, id)
}

// A host who gave up their own ward could then rule on that ward's games.
pub fn check_may_hand_on(_host: Staff, tx: Tx, player: Player) {
  if player.guardian_id == tx.user_id {
    fail calls.forbidden("You can't give up someone you look after. Ask another host.")
  }
}

// The player that a call is for, and someone from across the street. `side` is the player's.
pub data Meeting { player_id: Text, pair: Pair, side: Side, game: Game? }

// This is a player's only way to an open game, so they can only reach their household's.
pub fn meeting(db: State, user_id: Str, ward_id: Text?, opponent_id: Str) -> Meeting {
  // Any two players from opposite sides may meet, and no others.
  spec me = ward_id else user_id
  claim succeeds
    == (db.may_play_as(user_id, ward_id)
      and db.side_of(me) is some(mine)
      and db.side_of(opponent_id) == some(mine.other()))
  claim if succeeds {
    result.player_id == me and result.pair.player(result.side) == me
  }

  player_id = playing_as(db, user_id, ward_id)
  side = side_of(own_player(db, player_id).house)
  if side_of(existing_player(db, opponent_id).house) == side {
    fail calls.invalid("You're on the same side. Only games across the street count.")
  }

  pair = Pair(side, player_id, opponent_id)
  Meeting { player_id, pair, side, game: db.games.get(pair) }
}

// After the final whistle, only a game that has already been reported can move on.
pub fn check_in_time(db: State, current: Game?) {
  if db.is_over and current?.stage is none | some(:challenged(_)) {
    fail calls.invalid("The final whistle has gone, so it's too late for a new game.")
  }
}

pub fn own_games(db: State, user: User, id: Text) -> List<Game> {
  proved require db.acts_for(user.id, id)
  claim every game in result {
    any pair: Pair {
      db.games.row(pair) == game and (pair.odd == id or pair.even == id)
    }
  }

  // None is left out or listed twice.
  spec own = db.rows_of(id, :odd) + db.rows_of(id, :even)
  claim is_permutation(result, own.map(((_, game)) => game))

  rows = rows_by_index(db, id, :odd) + rows_by_index(db, id, :even)
  rows.map(((_, game)) => copy game)
}

fn rows_by_index(db: State, id: Text, side: Side) -> List<(Pair, Game)> {
  claim is_permutation(result, db.rows_of(id, side))

  rows = match side {
    :odd => db.games.all_with_key(it => it.odd, id).to_list()
    :even => db.games.all_with_key(it => it.even, id).to_list()
  }

  // The two lists have the same rows, and each has them once.
  spec saved = db.rows_of(id, side)
  prove every row in rows { saved.has(row) }
  prove every row in saved { rows.map(it => it.0).has(row.0) }
  prove every row in saved { rows.has(row) }
  prove every row: (Pair, Game) { rows.count_of(row) <= 1 }
  prove every row: (Pair, Game) { saved.count_of(row) <= 1 }
  rows
}

// This doesn't hold the Game, whose loser's claim would show that there was a dispute.
pub data Result { winner_id: Text, loser_id: Text, lawn_game: LawnGame, at: Moment }

// Whoever may see the roster may see the games that have been confirmed.
pub fn results(db: State, user: User) -> List<Result> {
  if not may_see_roster(db, user) { return [] }
  db.games.all().to_list().filter_map(((pair, game)) => {
    side = try game.winner()
    Result {
      winner_id: pair.player(side),
      loser_id: pair.player(side.other()),
      lawn_game: game.lawn_game,
      at: game.changed_at,
    }
  })
}

// Even a visitor may count these, since a Game doesn't say who played it.
pub fn games_to_count(db: State) -> List<Game> { db.games.all().values() }

pub fn every_game(db: State, _host: Staff) -> List<(Pair, Game)> { db.games.all().to_list() }

// Whether the loser has denied a report from the winner's household. Only hosts are told.
pub fn was_denied_before(db: State, _host: Staff, pair: Pair, winner: Side) -> Bool {
  db.household_was_denied(pair.player(winner), pair.player(winner.other()))
}

pub fn may_rule(db: State, host_id: Str, pair: Pair) -> Bool {
  not db.acts_for(host_id, pair.odd) and not db.acts_for(host_id, pair.even)
}

// Whether the host played in this game themselves.
pub fn is_own_game(host_id: Str, pair: Pair) -> Bool { host_id == pair.odd or host_id == pair.even }

pub fn games_to_referee(db: State, user: User) -> List<Game> {
  if not is_host(user) { return [] }
  db.games.all()
    .to_list()
    .filter(((pair, _)) => may_rule(db, user.id, pair))
    .map(((_, game)) => copy game)
}

pub fn game_to_rule(db: State, _host: Staff, tx: Tx, pair: Pair) -> Game? {
  if not may_rule(db, tx.user_id, pair) {
    whose = if is_own_game(tx.user_id, pair) { "own" } else { "household's" }
    fail calls.forbidden("You can't rule on your {whose} game. Ask another host.")
  }

  db.games.get(pair)
}

// What the user or their ward has told the hosts about a dispute with this opponent, or "".
pub fn own_note(db: State, user: User, player_id: Str, opponent_id: Str) -> NoteText {
  claim if result != "" {
    db.acts_for(user.id, player_id) and db.notes.row((player_id, opponent_id))?.owner == player_id
  }

  if not db.acts_for(user.id, player_id) { return "" }
  stored = db.notes.get((player_id, opponent_id)) else return ""
  stored.read(private_rows.read_as(player_id))?.text else ""
}

// What the player on `side` has told the hosts, or "". A host gets nothing from their own
// household's games.
pub fn note_for_host(db: State, host: Staff, pair: Pair, side: Side) -> NoteText {
  claim if result != "" {
    not db.acts_for(host.id, pair.odd) and not db.acts_for(host.id, pair.even)
  }

  if not may_rule(db, host.id, pair) { return "" }
  stored = db.notes.get((pair.player(side), pair.player(side.other()))) else return ""
  stored.read(private_rows.read_as(stored.owner))?.text else ""
}
