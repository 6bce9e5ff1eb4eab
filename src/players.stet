// The roster: who is playing, and where they live.
import calls
import server/backend { User }
import ../share/street { HouseNumber, Side, side_of }
import ./access
import ./account
import ./state { Player, State }

pub type LookFor = state.LookFor

// A player, as their neighbors see them.
pub data Neighbor { key id: Text, name: Text, house: HouseNumber, side: Side, look_for: Text }

// `player` is none until they've given their house number, which a host needn't do.
pub data Me { name: Text, is_host: Bool, player: Neighbor? }

pub fn Neighbor.new(db: State, id: Str, player: Player) -> Neighbor {
  Neighbor {
    id,
    name: account.name_of(db, id),
    house: player.house,
    side: side_of(player.house),
    look_for: player.look_for,
  }
}

pub fn neighbor(db: State, id: Str) -> Neighbor { Neighbor(db, id, access.existing_player(db, id)) }

export query me(user: User, db: State) -> Me {
  Me {
    name: account.name_of(db, user.id),
    is_host: access.is_host(user),
    player: access.player(db, user, user.id).map(player => Neighbor(db, user.id, player)),
  }
}

// Everyone who is playing, in the order of their houses.
export query roster(user: User, db: State) -> List<Neighbor> {
  access.roster(db, user)
    .map(((id, player)) => Neighbor(db, id, player))
    .sorted_by(listed => (listed.house, listed.name[..]))
}

export mutation join(user: User, edit db: State, house: HouseNumber, look_for: LookFor) {
  if access.player(db, user, user.id) is some(player) {
    fail calls.invalid("You've already joined, from number {player.house}.")
  }

  db.players.insert(user.id, Player { house, look_for })
}
