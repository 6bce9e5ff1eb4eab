// A party that was saved by the first release, which let two players share a name and a house.
import calls { Edit }
import server/members
import server/rules
import server/saved_state
import server/scenarios
import server/store
import ./account { signed_in }
import ./games { beat }
import ./main
import ./players { Details, Resident }
import ./referee { score }
import ./state { Player, UserName }

// The roster's tables with none of State's rules, to save what today's server wouldn't.
type OlderState {
  names: store.Table<Text, UserName> = store.Table(),
  players: store.Table<Text, Player> = store.Table(),
}

OlderState is store.Tables

OlderState is saved_state.Stored {
  keeps_members = true

  fn rules(_before: OlderState, _after: OlderState, edit _tx: saved_state.Tx) {}
}

fn save_older_party() {
  database = saved_state.Database<OlderState>.new()
  with saved_state.Store = database.open(state.store_options) {
    password = members.hash_password("a-password", database)
    for (login, name, house) in [("ann", "Ann", 1), ("bo1", "Bo", 2), ("bo2", "Bo", 2)] {
      database.change(rules.no_caller(), (db, tx) => {
        member = members.add_account(edit tx, "{login}@example.com", password, database)
        db.names.put(member.id, name)
        db.players.put(member.id, Player { house })
      })
    }

    database.close()
  }
}

fn serve_older_party() -> u8 {
  save_older_party() catch e { panic("it couldn't be saved: {e}") }
  main.main()
}

fn player(login: Str) -> Resident {
  client = signed_in(login)
  listed = client.send(Server.players.me()).player else panic("they're on the roster")
  Resident { id: listed.id, client }
}

fn change_details(who: Resident, change: fn(edit Details)) {
  saved = who.client.send(Server.players.details(who.id))
  var edited = copy saved
  change(edit edited)
  _ = who.client.send(Server.players.update(who.id, Edit.of(saved, edited)))
}

test "a party with two players called Bo at 2 still opens, and they can carry on" with scenarios {
  login = each("bo1", "bo2")
  scenarios.run(serve_older_party, () => {
    (ann, bo) = (player("ann"), player(login))
    expect ann.client.send(Server.players.roster()).map(it => "{it.name} {it.house}")
      == ["Ann 1", "Bo 2", "Bo 2"]
    beat(bo, ann)
    expect score() == (0, 1)

    change_details(bo, details => { details.look_for = "Red hat" })
    bo.client.send(Server.players.set_on_break(bo.id, true))
    expect change_details(bo, details => { details.name = "BO" }) fails e and e.kind is :invalid
    change_details(bo, details => { details.name = "Bo Jr" })
    expect change_details(bo, details => { details.name = "Bo" }) fails e
      and e.message.starts_with("There's already a Bo at number 2.")
    saved = bo.client.send(Server.players.me()).player else panic("he's still on the roster")
    expect saved.name == "Bo Jr" and saved.look_for == "Red hat" and saved.is_on_break
  })
}
