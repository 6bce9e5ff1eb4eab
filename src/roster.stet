// What only hosts do to the roster. They edit a player's details with the calls in players.stet.
import calls { Edit }
import server/backend { Staff, Tx }
import ./access
import ./household
import ./players { Details }
import ./state { State }

// Adds someone who has no account, such as a child. Until they have a guardian, hosts confirm their
// losses for them.
export mutation add(_: Staff, edit db: State, edit tx: Tx, details: Details) {
  players.add_without_account(edit db, edit tx, details, guardian_id: none)
}

pub data Care { guardian_id: Text? }

export mutation set_guardian(
  host: Staff,
  edit db: State,
  edit tx: Tx,
  id: Text,
  change: Edit<Care>,
) -> Care {
  // Their games and notes stay with them.
  claim identical(db.games, old db.games) and identical(db.notes, old db.notes)

  player = access.existing_player(db, id)
  care = change.over(Care { guardian_id: player.guardian_id })
  if care.guardian_id == player.guardian_id { return care }
  access.check_may_hand_on(host, tx, player)
  if care.guardian_id is some(guardian_id) {
    if player.has_account {
      fail calls.invalid("They have an account, so they play for themselves.")
    }

    guardian = access.existing_player(db, guardian_id)
    if not guardian.has_account or guardian.house != player.house {
      fail calls.invalid("Choose a player at number {player.house} who has an account.")
    }

    household.check_has_room(db, guardian_id)
  }

  db.set_guardian(id, care.guardian_id)
  care
}

// Someone who has an account keeps it, and can join again unless it's disabled.
export mutation remove(_: Staff, edit db: State, id: Text) {
  _ = access.existing_player(db, id)
  if db.ward_count(id) > 0 {
    fail calls.invalid(
      "They look after another player. Choose someone else for that first, or nobody."
    )
  }

  if db.game_count(id) > 0 {
    fail calls.invalid("They have a game or a challenge. Throw that out first, under All games.")
  }

  db.remove_player(id)
}
