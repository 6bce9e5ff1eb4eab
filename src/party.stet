// The party's name, and its final whistle.
import calls { Edit }
import server/backend { Staff }
import ./state { State }

pub type PartyName = state.PartyName

export mutation rename(_: Staff, edit db: State, name: Edit<PartyName>) -> PartyName {
  db.party_name = name.over(db.party_name)
  db.party_name
}

export mutation blow_whistle(_: Staff, edit db: State) {
  db.is_over = true
  for pair in db.games.all().keys() {
    if db.games.get(pair) is some(game) and game.is_challenge() { db.games.remove(pair) }
  }
}

export mutation resume(_: Staff, edit db: State) { db.is_over = false }
