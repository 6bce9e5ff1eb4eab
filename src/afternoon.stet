// One player's afternoon: how they stand with everyone across the street, and whom to play next.
import server/backend { User }
import ../share/street { side_of }
import ./access
import ./games { Opponent }
import ./players { Neighbor }
import ./state { State }
import ./suggestions { Candidate }

pub data Suggestion { neighbor: Neighbor, game_count: Size }

// Both lists are empty for someone who hasn't joined a side.
pub data Afternoon { opponents: List<Opponent> = [], suggestions: List<Suggestion> = [] }

export query mine(user: User, db: State) -> Afternoon {
  me = access.player(db, user, user.id) else return Afternoon {}
  opponents = players.roster(user, db)
    .filter(neighbor => neighbor.side != side_of(me.house))
    .map(neighbor => Opponent(db, user, neighbor.id))

  available = opponents.filter(opponent => not opponent.neighbor.is_on_break)
  picks = suggestions.choose(me.house, available.map(opponent => candidate(db, opponent)))
  Afternoon { opponents, suggestions: picks.map(pick => suggestion(db, pick)) }
}

// How many challenges and reports are waiting on this player.
export query waiting_count(user: User, db: State) -> Size {
  side = db.side_of(user.id) else return 0
  access.own_games(db, user)
    .count(game => game.stage is :challenged(by) | :reported(by) and by != side)
}

// How many disputes this user could settle, which is none unless they're a host.
export query dispute_count(user: User, db: State) -> Size {
  access.games_to_referee(db, user).count(game => game.stage is :disputed(_, _))
}

fn candidate(db: State, opponent: Opponent) -> Candidate {
  Neighbor { id, house, .. } = opponent.neighbor
  Candidate { id, house, game_count: db.game_count(id), has_met: opponent.game is not none }
}

fn suggestion(db: State, pick: Candidate) -> Suggestion {
  Suggestion { neighbor: players.neighbor(db, pick.id), game_count: pick.game_count }
}
