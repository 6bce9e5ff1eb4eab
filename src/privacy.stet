// Proves what people can't learn, such as other households' open games. Each `pub fn` here compares
// the replies to some queries, with and without a change to the secret. Nothing calls them. Add
// each new query that a resident can use to `Query`, which `strangers_see_nobody` covers, and to
// one of the others.
import server/backend { Staff, User }
import server/private_rows { Private }
import ../share/game { Game }
import ../share/street { Side, side_of }
import ./access
import ./afternoon { saved_waiting_count }
import ./games { Opponent }
import ./household
import ./pair { Pair }
import ./players
import ./referee
import ./roles { Role }
import ./standings
import ./state { Note, State }

// A refusal could give something away too.
type Reply<T, E> = sent(T) | refused(E)

fn reply<T, E>(query: fn() -> T fails E) -> Reply<T, E> {
  :sent(query() catch refusal { return :refused(refusal) })
}

// Each query about the party that a resident can use, apart from the scoreboard.
pub type Query =
  | details(id: Text)
  | dispute_count
  | me
  | members
  | mine(ward_id: Text?)
  | opponent(id: Text, ward_id: Text?)
  | roster
  | standings
  | waiting_count

// Whether the user gets the same reply to this query in two parties.
fn same_reply(first: State, second: State, user: User, query: Query) -> ProofOnly<Bool> {
  match query {
    :details(id) => agree(first, second, db => players.details(user, db, id))
    :dispute_count => agree(first, second, db => afternoon.dispute_count(user, db))
    :me => agree(first, second, db => players.me(user, db))
    :members => agree(first, second, db => household.members(user, db))
    :mine(ward_id) => agree(first, second, db => afternoon.mine(user, db, ward_id))
    :opponent(id, ward_id) => agree(first, second, db => games.opponent(user, db, id, ward_id))
    :roster => agree(first, second, db => players.roster(user, db))
    :standings => agree(first, second, db => standings.all(user, db))
    :waiting_count => agree(first, second, db => afternoon.waiting_count(user, db))
  }
}

fn agree<T, E>(first: State, second: State, ask: fn(State) -> T fails E) -> ProofOnly<Bool> {
  (here, there) = (reply(() => ask(first)), reply(() => ask(second)))
  proof_only(identical(here, there))
}

// These two don't use access.stet or `acts_for`, so that a mistake there can't change what's
// proved.
fn is_in_household(db: State, user_id: Str, id: Str) -> Bool {
  id == user_id or db.players.get(id)?.guardian_id == user_id
}

fn is_hidden_from(db: State, user: User, pair: Pair, game: Game?) -> Bool {
  user.role < Role.host.rank()
    and not is_in_household(db, user.id, pair.odd)
    and not is_in_household(db, user.id, pair.even)
    and game?.stage is not some(:won(_, _))
}

// Starts, changes or removes an open game. Returns false, and does nothing, if the user may know.
fn change_secretly(edit db: State, user: User, pair: Pair, other: Game?) -> Bool {
  if not is_hidden_from(db, user, pair, db.games.get(pair))
      or not is_hidden_from(db, user, pair, other) {
    return false
  }

  if other is some(game) { db.games.put(pair, game) } else { db.games.remove(pair) }
  true
}

// Someone who isn't a host or on the roster gets the same replies in any two parties where that's
// so, as long as they have the same name in both.
pub fn strangers_see_nobody(db: State, other: State, user: User, query: Query) -> ProofOnly<Bool>
    fails nothing {
  proved require db.is_valid() and other.is_valid()
  claim result

  if user.role >= Role.host.rank()
      or db.players.has(user.id)
      or other.players.has(user.id)
      or db.names.get(user.id) != other.names.get(user.id) {
    return proof_only(true)
  }

  proof { cases query }  // Together, the queries are too much for one search.
  same_reply(db, other, user, query)
}

// These don't even show whether two other people have an open game.
pub fn lookups_hide_open_games(
  edit db: State,
  user: User,
  query: Query,
  pair: Pair,
  other: Game?,
) -> ProofOnly<Bool> fails nothing {
  claim result

  if query is not :details(_) | :dispute_count | :me | :opponent(_, _) | :roster {
    return proof_only(true)
  }

  was = copy db
  if not change_secretly(edit db, user, pair, other) { return proof_only(true) }
  same_reply(was, db, user, query)
}

// Nor do the standings.
pub fn standings_hide_open_games(
  edit db: State,
  user: User,
  pair: Pair,
  other: Game?,
) -> ProofOnly<Bool> fails nothing {
  claim result

  was = copy db
  if not change_secretly(edit db, user, pair, other) { return proof_only(true) }
  prove identical(
    db.games.entries().filter(((_, game)) => game.winner() is not none),
    was.games.entries().filter(((_, game)) => game.winner() is not none),
  )
  prove identical(access.results(db, user), access.results(was, user))
  same_reply(was, db, user, :standings)
}

// Nor do the counts of what's waiting for the user's household.
pub fn waiting_count_hides_open_games(
  edit db: State,
  user: User,
  pair: Pair,
  other: Game?,
) -> ProofOnly<Bool> fails nothing {
  claim result

  was = copy db
  if not change_secretly(edit db, user, pair, other) { return proof_only(true) }
  prove every id: Text {
    every side: Side {
      if db.acts_for(user.id, id) { identical(db.rows_of(id, side), was.rows_of(id, side)) }
    }
  }

  spec ids = db.household_of(user.id)
  prove identical(ids, was.household_of(user.id))
  prove every id in ids { saved_waiting_count(db, id) == saved_waiting_count(was, id) }
  prove ids.sum(id => saved_waiting_count(db, id)) == ids.sum(id => saved_waiting_count(was, id))
  prove afternoon.waiting_count(user, db) == afternoon.waiting_count(user, was)
  prove identical(household.members(user, db), household.members(user, was))
  total = same_reply(was, db, user, :waiting_count)
  by_member = same_reply(was, db, user, :members)
  proof_only(total and by_member)
}

// The steps that the next two share. They follow `afternoon.mine` from its opponents to its
// suggestions, in two parties that agree on all that it reads.
proof fn same_afternoon(db: State, was: State, user: User, ward_id: Text?) {
  spec my_id = ward_id else user.id
  spec may_play = db.may_play_as(user.id, ward_id) and access.may_see_roster(db, user)

  require identical(db.players, was.players) and identical(db.names, was.names)
  require every id: Text {
    if db.game_count(id) returns now and was.game_count(id) returns earlier { now == earlier }
  }

  require every pair: Pair {
    if may_play and (pair.odd == my_id or pair.even == my_id) {
      identical(db.games.row(pair), was.games.row(pair))
    }
  }

  require every id: Text {
    identical(access.own_note(db, user, my_id, id), access.own_note(was, user, my_id, id))
  }

  claim every id: Text {
    if may_play and db.are_opposite(my_id, id) {
      identical(Opponent(db, user, ward_id, id), Opponent(was, user, ward_id, id))
    }
  }

  claim identical(players.roster(user, db), players.roster(user, was))
  claim every side: Side {
    if may_play and db.side_of(my_id) == side {
      identical(
        afternoon.opponents_of(db, user, ward_id, side),
        afternoon.opponents_of(was, user, ward_id, side),
      )
    }
  }

  claim if may_play and db.players.row(my_id) is some(me) {
    opponents = afternoon.opponents_of(db, user, ward_id, side_of(me.house))
    identical(
      afternoon.suggest(db, my_id, me.house, opponents),
      afternoon.suggest(was, my_id, me.house, opponents),
    )
  }
}

// Suggestions say how many games each neighbor has begun, so here the game is there both times.
// They don't show what's being played, who says that they won, or whether it's in dispute.
pub fn suggestions_hide_how_games_stand(
  edit db: State,
  user: User,
  ward_id: Text?,
  pair: Pair,
  other: Game,
) -> ProofOnly<Bool> fails nothing {
  claim result

  if not db.games.has(pair) { return proof_only(true) }
  was = copy db
  if not change_secretly(edit db, user, pair, other) { return proof_only(true) }
  prove every id: Text { db.game_count(id) == was.game_count(id) }
  proof same_afternoon(db, was, user, ward_id)
  same_reply(was, db, user, :mine(ward_id))
}

// What one player tells the hosts makes no difference to another household's own screens.
pub fn players_see_only_own_notes(
  edit db: State,
  user: User,
  ward_id: Text?,
  id: Text,
  key: (Text, Text),
  note: Private<Note>,
) -> ProofOnly<Bool> fails nothing {
  claim result

  if is_in_household(db, user.id, key.0) { return proof_only(true) }
  was = copy db
  db.notes.put(key, note)
  proof same_afternoon(db, was, user, ward_id)
  one_game = same_reply(was, db, user, :opponent(id, ward_id))
  every_game = same_reply(was, db, user, :mine(ward_id))
  proof_only(one_game and every_game)
}

// Nor does it to the desk of a host who is their opponent, or looks after their opponent.
pub fn desk_hides_opponents_note(
  edit db: State,
  host: Staff,
  author_id: Text,
  opponent_id: Text,
  note: Private<Note>,
) -> ProofOnly<Bool> fails nothing {
  claim result

  if not is_in_household(db, host.id, opponent_id) { return proof_only(true) }
  was = copy db
  db.notes.put((author_id, opponent_id), note)
  prove every pair: Pair {
    every side: Side {
      identical(
        access.note_for_host(db, host, pair, side),
        access.note_for_host(was, host, pair, side),
      )
    }
  }

  agree(was, db, it => referee.matches(host, it))
}
