// The roster: who is playing, and where they live.
import calls { Edit }
import json { Json }
import server/backend { Tx, User }
import ../share/street { HouseNumber, Side, side_of }
import ./access
import ./account { UserName }
import ./household
import ./state { Player, State }

pub type LookFor = state.LookFor

// A player, as their neighbors see them.
pub data Neighbor {
  key id: Text,
  name: Text,
  house: HouseNumber,
  side: Side,
  look_for: Text,
  is_on_break: Bool,
  has_account: Bool,
  guardian: Named?,
}

// That's the name that replies have always had.
pub Neighbor is Json { has_account as "has_phone" }

pub data Named { id: Text, name: Text }

pub fn Named.new(db: State, id: Str) -> Named { Named { id, name: account.name_of(db, id) } }

// What a player says about themselves.
pub data Details { name: UserName, house: HouseNumber, look_for: LookFor }

// `player` is none until they've given their house number, which a host needn't do.
pub data Me { name: Text, is_host: Bool, may_see_roster: Bool, player: Neighbor? }

pub fn Neighbor.new(db: State, id: Str, player: Player) -> Neighbor {
  Neighbor {
    id,
    name: account.name_of(db, id),
    house: player.house,
    side: side_of(player.house),
    look_for: player.look_for,
    is_on_break: player.is_on_break,
    has_account: player.has_account,
    guardian: player.guardian_id.map(guardian_id => Named(db, guardian_id)),
  }
}

pub fn neighbor(db: State, id: Str) -> Neighbor { Neighbor(db, id, access.existing_player(db, id)) }

export query me(user: User, db: State) -> Me {
  Me {
    name: account.name_of(db, user.id),
    is_host: access.is_host(user),
    may_see_roster: access.may_see_roster(db, user),
    player: access.player(db, user, user.id).map(player => Neighbor(db, user.id, player)),
  }
}

// Everyone who is playing, in the order of their houses. It's empty if the user may not see them.
export query roster(user: User, db: State) -> List<Neighbor> {
  claim succeeds
    and if db.players.has(user.id) or access.is_host(user) {
      is_permutation(result, db.players.entries().map(((id, player)) => Neighbor(db, id, player)))
    }

  claim succeeds and every id: Text { result.count(it => it.id == id) <= 1 }

  access.roster(db, user)
    .map(((id, player)) => Neighbor(db, id, player))
    .sorted_by(listed => (listed.house, listed.name[..]))
}

// Saves a player under this name and house, whether they're new or have changed either one. Their
// wards move with them, and each takes on the denials that were left with their new name and house.
fn put_on_roster(edit db: State, id: Text, name: UserName, player: Player) {
  saved = db.players.get(id)
  if saved is some(listed) { check_may_cross(db, id, listed, player.house) }
  if db.namesake(id, name, player.house) is some(theirs) {
    fail calls.invalid(
      "There's already a {theirs} at number {player.house}. If that's the same person, they should "
        + "carry on under that entry, and can ask a host about it. If it's someone else, add "
        + "something to the name, such as \"Jr\".",
      field: "name",
    )
  }

  if saved is none and player.guardian_id is some(guardian_id) {
    household.check_has_room(db, guardian_id)
  }

  db.names.put(id, name)
  db.players.put(id, player)
  if saved is some(listed) and listed.house != player.house {
    move_wards(edit db, id, player.house)
    db.take_on_denials(db.household_of(id))
  } else {
    db.take_on_denials([id])
  }
}

pub fn add_without_account(edit db: State, edit tx: Tx, details: Details, guardian_id: Text?) {
  Details { name, house, look_for } = details
  id = tx.new_id()

  // The proofs don't know that a new id is unused, and without that this could replace a player.
  if db.names.has(id) or db.players.has(id) { panic("a new id is nobody's") }
  put_on_roster(edit db, id, name, Player { house, look_for, has_account: false, guardian_id })
}

export mutation join(user: User, edit db: State, details: Details) {
  // A server that let nobody join would keep the rule about names too.
  claim succeeds
    == (old db.players.row(user.id) is none
      and every id: Text { not (old db).is_listed_as(id, details.name, details.house) })

  if access.player(db, user, user.id) is some(player) {
    fail calls.invalid("You've already joined, from number {player.house}.")
  }

  Details { name, house, look_for } = details
  put_on_roster(edit db, user.id, name, Player { house, look_for })
}

export query details(user: User, db: State, id: Text) -> Details {
  saved_details(db, id, access.player_to_change(db, user, id))
}

fn saved_details(db: State, id: Str, player: Player) -> Details {
  name = db.names.get(id) else panic("a name is saved with each player")
  Details { name, house: player.house, look_for: player.look_for }
}

export mutation update(user: User, edit db: State, id: Text, change: Edit<Details>) -> Details {
  player = access.player_to_change(db, user, id)
  saved = saved_details(db, id, player)
  edited = change.over(saved)
  if edited.house != saved.house and player.guardian_id is some(guardian_id) {
    fail calls.invalid(
      "{saved.name} lives with {account.name_of(db, guardian_id)}, and can't be moved alone.",
      field: "house",
    )
  }

  updated = Player { ..player, house: edited.house, look_for: edited.look_for }
  if edited.name != saved.name or edited.house != saved.house {
    put_on_roster(edit db, id, edited.name, updated)
  } else {
    // An earlier release may have saved two namesakes, who can still change their other details.
    db.players.put(id, updated)
  }

  edited
}

fn check_may_cross(db: State, id: Str, player: Player, house: HouseNumber) {
  if side_of(house) == side_of(player.house) or db.game_count(id) == 0 { return }
  var reason =
    "That's across the street, and nobody changes sides once they have a game or a challenge."
  is_in_household = player.guardian_id is not none or db.ward_count(id) > 0
  if is_in_household { reason.add(" {account.name_of(db, id)} has one.") }
  fail calls.invalid(reason, field: "house")
}

// A refusal undoes the whole mutation, so either all of a household moves or none of it does.
fn move_wards(edit db: State, guardian_id: Str, house: HouseNumber) {
  // These are what the store's rules need to know. The loop's invariants say so of the wards so
  // far.
  claim fails or every id: Text {
    db.players.row(id) == (old db).players.row(id)
      .map(it => if it.guardian_id == guardian_id { Player { ..it, house } } else { it })
  }

  claim fails or every id: Text {
    db.side_of(id) == old db.side_of(id)
      or (db.games.count_by(it => it.odd, id) == 0 and db.games.count_by(it => it.even, id) == 0)
  }

  claim fails or every id: Text {
    if old db.guardian_of(id) == guardian_id { db.has_own_name(id) }
  }

  claim if succeeds and (old db).has_own_name(guardian_id) { db.has_own_name(guardian_id) }
  claim if succeeds and (old db).games_cross_street() { db.games_cross_street() }

  wards = db.wards_of(guardian_id)
  spec was = db.players
  for done, id in wards {
    invariant every other: Text {
      db.players.row(other)
        == if wards[..done].has(other) {
          was.row(other).map(it => Player { ..it, house })
        } else {
          was.row(other)
        }
    }

    invariant if (old db).games_cross_street() { db.games_cross_street() }
    invariant every other in wards[..done] { db.has_own_name(other) }
    invariant if (old db).has_own_name(guardian_id) { db.has_own_name(guardian_id) }

    ward = access.existing_player(db, id)
    name = saved_details(db, id, ward).name
    check_may_cross(db, id, ward, house)
    if db.namesake(id, name, house) is some(theirs) {
      fail calls.invalid(
        "There's already a {theirs} at number {house}. A household moves together, so first add "
          + "something to {name}'s name, such as \"Jr\".",
        field: "house",
      )
    }

    db.players.put(id, Player { ..ward, house })
  }
}

export mutation set_on_break(user: User, edit db: State, id: Text, is_on_break: Bool) {
  db.players.put(id, Player { ..access.player_to_change(db, user, id), is_on_break })
}
