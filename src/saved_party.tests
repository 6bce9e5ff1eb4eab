// A party as it's saved today. Its types are written out here, so that they stay as they are
// whatever happens to the server's. older_party.tests has the parties of earlier releases.
import test_tabs { css }
import server/members
import server/rules
import server/saved_state
import server/scenarios
import server/store
import ../share/game { LawnGame, Stage }
import ../share/street { HouseNumber }
import ./helpers/accounts { signed_in }
import ./helpers/neighbors { resident, returning }
import ./helpers/playing { report_game, ruling }
import ./helpers/screens { denied_before, evens_corners }
import ./main { play_on }
import ./pair { Pair }
import ./players
import ./state { Denial, LookFor, UserName }

data Player {
  house: HouseNumber,
  look_for: LookFor = "",
  is_on_break: Bool = false,
  has_phone: Bool = true,
  guardian_id: Text? = none,
}

data Game {
  lawn_game: LawnGame,
  stage: Stage,
  changed_at: Moment,
  losers_lawn_game: LawnGame? = none,
}

type SavedState {
  names: store.Table<Text, UserName> = store.Table(),
  players: store.Table<Text, Player> = store.Table(),
  games: store.Table<Pair, Game> = store.Table(),
  past_denials: store.Table<(Text, Text), Denial> = store.Table(),
}

SavedState is store.Tables

SavedState is saved_state.Stored {
  keeps_members = true

  fn rules(_before: SavedState, _after: SavedState, edit _tx: saved_state.Tx) {}
}

// Bo denied a report of Kit's, and Ann took it back and removed Kit. Cy claimed Kubb and Di claimed
// Bocce, and a host gave Di the point. Bo still looks after Max.
fn save_party() {
  database = saved_state.Database<SavedState>.new()
  with saved_state.Store = database.open(state.store_options) {
    password = members.hash_password("a-password", database)
    database.change(rules.no_caller(), (db, tx) => {
      var ids = List<Text>()
      for (name, house) in [("Ann", 1), ("Bo", 2), ("Cy", 3), ("Di", 4)] {
        member =
          members.add_account(edit tx, "{name.lower_ascii()}@example.com", password, database)
        db.names.put(member.id, name)
        db.players.put(member.id, Player { house })
        ids.push(member.id)
      }

      [ann, bo, cy, di] = ids else panic("four have joined")
      db.names.put("max", "Max")
      db.players.put("max", Player { house: 2, has_phone: false, guardian_id: bo })
      for reporter in ["kit", "1 kit", copy ann] { db.past_denials.put((reporter, bo), Denial {}) }
      db.games.put(
        Pair { odd: cy, even: di },
        Game {
          lawn_game: "Bocce",
          stage: :won(:even, :host),
          changed_at: Moment.epoch(),
          losers_lawn_game: "Kubb",
        },
      )
    })

    database.close()
  }
}

fn serve_saved_party() -> u8 {
  save_party() catch e { panic("it couldn't be saved: {e}") }
  main.main()
}

test "a saved party keeps its households, a removed player's denial and a loser's claim"
    with scenarios, test_tabs {
  play_on(serve_saved_party, () => {
    (admin, bo) = (signed_in("admin"), returning("bo"))
    expect admin.send(Server.players.roster())
        .filter(it => not it.has_account)
        .map(it => it.guardian?.name)
      == [some("Bo")]
    report_game(resident("Kit", 1), bo, :won)
    expect evens_corners() == [denied_before]

    tab = bo.client.open_tab("/scores")
    expect tab.texts(css(".latest p")) == ["Di beat Cy at Bocce"]
    admin.send(ruling(returning("cy"), returning("di"), :point_to(:odd)))
    tab.reload()
    expect tab.texts(css(".latest p")) == ["Cy beat Di at Kubb"]
  })
}
