// What's true of any party that keeps the rules, and the words that the exports' claims are
// written in. None of this runs.
part of state

pub spec fn State.is_valid(self) -> Bool {
  @games_cross_street() and @notes_have_disputes() and @households_are_whole()
}

pub spec fn State.games_cross_street(self) -> Bool {
  every pair: Pair {
    if @games.row(pair) is not none {
      @players.row(pair.odd) is some(odd)
        and odd.house % 2 == 1
        and @players.row(pair.even) is some(even)
        and even.house % 2 == 0
    }
  }
}

spec fn State.notes_have_disputes(self) -> Bool {
  every key: (Text, Text) {
    if @notes.row(key) is not none { @are_in_dispute(key.0, key.1) }
  }
}

spec fn State.households_are_whole(self) -> Bool {
  every id: Text {
    if @players.row(id) is some(ward) and ward.guardian_id is some(guardian_id) {
      @players.row(guardian_id) is some(guardian)
        and guardian.house == ward.house
        and guardian.has_account
        and not ward.has_account
    }
  }
}

pub proof fn new_state_is_valid() { claim State {}.is_valid() }

pub proof fn two_neighbors_make_at_most_one_point(db: State, first: Text, second: Text) {
  require db.is_valid()
  claim db.points_between(first, second) <= 1
  claim if db.side_of(first) == db.side_of(second) { db.points_between(first, second) == 0 }
}

// The points that two people have made between them, looking under both orders of their ids.
spec fn State.points_between(self, first: Text, second: Text) -> Int {
  points_from(@games.row(Pair { odd: first, even: second }))
    + points_from(@games.row(Pair { odd: second, even: first }))
}

spec fn points_from(game: Game?) -> Int {
  if game?.stage is some(:won(_, _)) { 1 } else { 0 }
}

pub proof fn nobody_plays_for_both_sides(db: State, user_id: Text, first: Text, second: Text) {
  require db.is_valid() and db.acts_for(user_id, first) and db.acts_for(user_id, second)
  claim db.players.row(first)?.house == db.players.row(second)?.house
  claim db.side_of(first) == db.side_of(second)
}

// ## Words for claims

pub spec fn State.is_listed_as(self, id: Text, name: Str, house: HouseNumber) -> Bool {
  @players.row(id)?.house == house
    and @names.row(id) is some(saved)
    and name_key(saved) == name_key(name)
}

pub spec fn State.has_own_name(self, id: Text) -> Bool {
  player = @players.row(id) else return true
  name = @names.row(id) else return true
  every other: Text { other == id or not @is_listed_as(other, name, player.house) }
}

// Whether a call names no ward, or one of the user's.
pub spec fn State.may_play_as(self, user_id: Text, ward_id: Text?) -> Bool {
  id = ward_id else return true
  @players.row(id)?.guardian_id == user_id
}

pub spec fn State.are_opposite(self, first: Text, second: Text) -> Bool {
  @players.row(first) is some(one)
    and @players.row(second) is some(other)
    and one.house % 2 != other.house % 2
}

// The saved games that have this player on that side.
pub spec fn State.rows_of(self, id: Text, side: Side) -> [(Pair, Game)] {
  @games.entries().filter(((pair, _)) => pair.player(side) == id)
}

// The game between two people from opposite sides.
pub spec fn State.game_between(self, first: Text, second: Text) -> Game? {
  if @side_of(first) == :odd {
    @games.row(Pair { odd: first, even: second })
  } else {
    @games.row(Pair { odd: second, even: first })
  }
}

// Which of those two has the point, if either does.
pub spec fn State.winner_between(self, first: Text, second: Text) -> Text? {
  some(:won(side, _)) = @game_between(first, second)?.stage else return none
  if @side_of(first) == side { first } else { second }
}
