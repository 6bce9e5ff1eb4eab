// What only hosts do to the roster. They edit a player's details with the calls in players.stet.
import calls
import server/backend { Staff, Tx }
import ./access
import ./players { Details }
import ./state { Player, State }

// Adds someone who has no account, such as a child. Hosts confirm their losses for them.
export mutation add(_: Staff, edit db: State, edit tx: Tx, details: Details) {
  id = tx.new_id()
  players.check_no_namesake(db, id, details)
  db.names.put(id, details.name)
  db.players.insert(id, Player {
    house: details.house,
    look_for: details.look_for,
    has_phone: false,
  })
}

// Someone who has an account keeps it, and can join again unless it's disabled.
export mutation remove(_: Staff, edit db: State, id: Text) {
  _ = access.existing_player(db, id)
  if db.ward_count(id) > 0 {
    fail calls.invalid(
      "They look after another player. Choose someone else for that first, or nobody."
    )
  }

  if db.game_count(id) > 0 {
    fail calls.invalid("They have a game or a challenge. Throw that out first, under All games.")
  }

  db.remove_player(id)
}
