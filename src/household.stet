// The players whom the caller looks after. Their details are edited with the calls in players.stet.
import calls
import server/backend { Tx, User }
import ./access
import ./account { UserName }
import ./afternoon
import ./players { Details, LookFor, Neighbor }
import ./state { Player, State }

pub data Member { player: Neighbor, waiting_count: Int }

// The user and then their wards, or nobody if they haven't joined a side.
export query members(user: User, db: State) -> List<Member> {
  spec ids = db.household_of(user.id)
  claim succeeds and result.size == if db.players.has(user.id) { ids.size } else { 0 }
  claim succeeds and every i in 0..result.size {
    db.players.row(ids[i]) is some(player)
      and result[i].player == Neighbor(db, ids[i], player)
      and result[i].waiting_count == afternoon.saved_waiting_count(db, ids[i])
  }

  if access.player(db, user, user.id) is none { return [] }
  db.household_of(user.id).map(id => Member {
    player: players.neighbor(db, id),
    waiting_count: afternoon.waiting_on(db, user, id),
  })
}

export mutation add(edit db: State, edit tx: Tx, name: UserName, look_for: LookFor) {
  Player { house, has_account, .. } = access.own_player(db, tx.user_id)

  // Only a player with an account may be a guardian. Whoever is calling has one, but the proof of
  // that rule can't know that the roster says so.
  if not has_account {
    panic("the roster lists a signed-in player as having no account")
  }

  players.add_without_account(edit db, edit tx, Details { name, house, look_for }, tx.user_id)
}

pub fn check_has_room(db: State, guardian_id: Str) {
  if db.ward_count(guardian_id) >= state.max_wards {
    fail calls.invalid("One player can look after eight others at most.")
  }
}

export mutation remove(edit db: State, edit tx: Tx, id: Text) {
  access.check_looks_after(db, tx.user_id, id)
  if db.game_count(id) > 0 {
    fail calls.invalid("{account.name_of(db, id)} has a game or a challenge, so can't be removed.")
  }

  db.remove_player(id)
}
