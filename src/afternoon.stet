// One player's afternoon: how they stand with everyone across the street, and whom to play next.
import server/backend { User }
import ../share/street { HouseNumber, Side, side_of }
import ./access
import ./games { Opponent }
import ./pair { Pair }
import ./players { Neighbor }
import ./state { State }
import ./suggestions { Candidate }

pub data Suggestion { neighbor: Neighbor, game_count: Size }

// This is empty for someone who hasn't joined a side.
pub data Afternoon {
  player: Neighbor? = none,
  opponents: List<Opponent> = [],
  suggestions: List<Suggestion> = [],
}

// The user's afternoon, or that of someone whom they look after.
export query mine(user: User, db: State, ward_id: Text? = none) -> Afternoon {
  spec my_id = ward_id else user.id
  claim succeeds == db.may_play_as(user.id, ward_id)
  claim fails or every it in result.opponents { is_up_to_date(db, my_id, it) }
  claim fails or every it in result.suggestions { is_free_to_meet(db, my_id, it.neighbor.id) }

  // The list is only short if there's nobody else to meet.
  claim if succeeds and db.is_valid() {
    result.suggestions.size
      == min(3, db.players.entries().count(((id, _)) => is_free_to_meet(db, my_id, id)))
  }

  // Nobody is suggested twice.
  claim fails or every id: Text { result.suggestions.count(it => it.neighbor.id == id) <= 1 }

  player_id = access.playing_as(db, user.id, ward_id)
  me = access.player(db, user, player_id) else return Afternoon {}
  opponents = opponents_of(db, user, ward_id, side_of(me.house))
  Afternoon {
    player: Neighbor(db, player_id, me),
    opponents,
    suggestions: suggest(db, player_id, me.house, opponents),
  }
}

pub fn opponents_of(db: State, user: User, ward_id: Text?, side: Side) -> List<Opponent> {
  spec my_id = ward_id else user.id
  proved require db.may_play_as(user.id, ward_id) and db.side_of(my_id) == side
  proved require access.may_see_roster(db, user)
  claim succeeds and every it in result { is_up_to_date(db, my_id, it) }
  claim succeeds
    and result.count(it => is_free_to_meet(db, my_id, it.neighbor.id))
      == db.players.entries().count(((id, _)) => is_free_to_meet(db, my_id, id))
  claim succeeds and every id: Text { result.count(it => it.neighbor.id == id) <= 1 }

  everyone = players.roster(user, db)
  across = everyone.filter(neighbor => neighbor.side != side)
  opponents = across.map(neighbor => Opponent(db, user, ward_id, neighbor.id))

  // The counts in the claims are followed from one list to the next.
  spec free_count = db.players.entries().count(((id, _)) => is_free_to_meet(db, my_id, id))
  prove everyone.count(it => is_free_to_meet(db, my_id, it.id)) == free_count
  prove across.count(it => is_free_to_meet(db, my_id, it.id)) == free_count
  prove opponents.map(it => it.neighbor) == across
  prove every id: Text {
    across.count(it => it.id == id) <= everyone.count(it => it.id == id)
  }

  prove every id: Text {
    opponents.count(it => it.neighbor.id == id) == across.count(it => it.id == id)
  }

  opponents
}

// Whether this is a player from across the street, with the game that's saved between them and me.
spec fn is_up_to_date(db: State, my_id: Text, opponent: Opponent) -> Bool {
  me = db.players.row(my_id) else return false
  other = db.players.row(opponent.neighbor.id) else return false
  opponent.neighbor == Neighbor(db, opponent.neighbor.id, other)
    and me.house % 2 != other.house % 2
    and opponent.game == db.games.row(Pair(side_of(me.house), my_id, opponent.neighbor.id))
}

pub fn suggest(
  db: State,
  my_id: Text,
  my_house: HouseNumber,
  opponents: [Opponent],
) -> List<Suggestion> {
  proved require db.players.row(my_id)?.house == my_house
  proved require every it in opponents { is_up_to_date(db, my_id, it) }
  claim succeeds and every it in result { is_free_to_meet(db, my_id, it.neighbor.id) }
  claim succeeds
    and result.size == min(3, opponents.count(it => is_free_to_meet(db, my_id, it.neighbor.id)))
  claim succeeds and every id: Text {
    result.count(it => it.neighbor.id == id) <= opponents.count(it => it.neighbor.id == id)
  }

  available = opponents.filter(opponent => not opponent.neighbor.is_on_break)
  candidates = available.map(opponent => candidate(db, opponent))
  picks = suggestions.choose(my_house, candidates)
  suggested = picks.map(pick => suggestion(db, pick))

  // Each count is carried from one list to the next.
  prove available.count(it => it.game is none)
    == opponents.count(it => is_free_to_meet(db, my_id, it.neighbor.id))
  prove picks.size == min(3, candidates.count(it => not it.has_met))
  prove suggested.map(it => it.neighbor.id) == picks.map(it => it.id)
  prove every id: Text {
    candidates.count(it => it.id == id) == available.count(it => it.neighbor.id == id)
  }

  suggested
}

// Whether the other is across the street, isn't on a break, and has no game or challenge with me.
spec fn is_free_to_meet(db: State, my_id: Text, other_id: Text) -> Bool {
  me = db.players.row(my_id) else return false
  other = db.players.row(other_id) else return false
  pair = if me.house % 2 == 1 {
    Pair { odd: my_id, even: other_id }
  } else {
    Pair { odd: other_id, even: my_id }
  }

  me.house % 2 != other.house % 2 and not other.is_on_break and db.games.row(pair) is none
}

// How many challenges and reports are waiting on the user's whole household.
export query waiting_count(user: User, db: State) -> Int {
  claim succeeds and result == db.household_of(user.id).sum(id => saved_waiting_count(db, id))

  db.household_of(user.id).sum(id => waiting_on(db, user, id))
}

pub spec fn saved_waiting_count(db: State, id: Text) -> Int {
  (db.rows_of(id, :odd) + db.rows_of(id, :even)).count(((_, game)) => {
    game.stage is :challenged(by) | :reported(by) and db.side_of(id) == by.other()
  })
}

pub fn waiting_on(db: State, user: User, id: Text) -> Int {
  proved require db.acts_for(user.id, id)
  claim result == saved_waiting_count(db, id)

  side = db.side_of(id) else return 0
  access.own_games(db, user, id)
    .count(game => game.stage is :challenged(by) | :reported(by) and by != side)
}

// How many disputes this user could settle, which is none unless they're a host.
export query dispute_count(user: User, db: State) -> Size {
  access.games_to_referee(db, user).count(game => game.stage is :disputed(_, _))
}

fn candidate(db: State, opponent: Opponent) -> Candidate {
  Neighbor { id, house, .. } = opponent.neighbor
  Candidate { id, house, game_count: db.game_count(id), has_met: opponent.game is not none }
}

fn suggestion(db: State, pick: Candidate) -> Suggestion {
  Suggestion { neighbor: players.neighbor(db, pick.id), game_count: pick.game_count }
}
